// Allergens that a cook adds after the list has closed.
import test_tabs { BrowserTab, css }
import server/scenarios
import ./curry_swap { open_curry_swap }
import ./main { play }

// The tab has to be showing the dishes.
fn add_by_form(tab: BrowserTab, allergen: Str) {
  tab.click("Add an allergen")
  tab.click(allergen)
  tab.click("Add")
  tab.click("Add for good")
}

test "a cook who finds peanuts after closing can put them on her labels" with scenarios, test_tabs {
  play(() => {
    swap = open_curry_swap()
    swap.close()
    ann = swap.page_for(swap.ann, "dishes")
    add_by_form(ann, "peanuts")
    ann.click("Labels")
    expect ann.texts(css(".labels b")) == ["Vegan · Contains peanuts", "Vegan · Contains peanuts"]
  })
}
