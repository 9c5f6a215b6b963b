// The example in README.md, press by press. If this has to change, so does that.
import test_tabs { BrowserTab, css, open_tab }
import server/scenarios
import ./account { join_by_form, sign_in_by_form }
import ./main { play }

fn add_dish(tab: BrowserTab, name: Str, portions: Int) {
  tab.type("Dish", name)
  tab.type("Portions", "{portions}")
  tab.type("Diet", "Vegan")
  tab.click("Add my dish")
}

fn sign_out(tab: BrowserTab) {
  for target in ["Account menu", "Sign out"] { tab.click(target) }
}

fn open_swap_as(tab: BrowserTab, name: Str) {
  sign_out(tab)
  sign_in_by_form(tab, name, "a-password")
  tab.click(css(".swap-card"))
}

fn show(tab: BrowserTab, pane: Str) { tab.click(css("[role=tab]", showing: pane)) }

fn packing_list_of(tab: BrowserTab, name: Str) -> List<Text> {
  open_swap_as(tab, name)
  show(tab, "Your box")
  tab.texts(css(".box-summary, .pile b"))
}

test "the example in README.md runs as shown" with scenarios, test_tabs {
  play(() => {
    tab = open_tab("/")
    join_by_form(tab, "Ann")
    tab.click("Host a swap")
    tab.type("Name of the swap", "Winter stock-up")
    tab.type("Day", "2027-03-06")
    tab.click("Start the swap")
    link = tab.value("Invitation link")
    code = link.cut_text("/join/").1 else panic("a link ends in its code")
    tab.click("Add your own dish")
    add_dish(tab, "Chili", 4)

    for (cook, dish) in [("Bo", "Dal"), ("Cy", "Pie")] {
      sign_out(tab)
      tab.visit("/join/{code}")
      join_by_form(tab, cook)
      add_dish(tab, dish, 3)
      tab.click("We'd eat Chili from Ann (dish 1)")
    }

    tab.click("We'd eat Dal from Bo (dish 2)")
    open_swap_as(tab, "Ann")
    show(tab, "Dishes")
    for dish in ["Dal from Bo (dish 2)", "Pie from Cy (dish 3)"] { tab.click("We'd eat {dish}") }
    for target in ["Host", "Close the list", "Close it", "Deal the boxes"] { tab.click(target) }

    expect packing_list_of(tab, "Bo") == [
      "You brought 3, and take home 2 portions of 1 dish. The dishes that you ticked ran out.",
      "2 × Chili",
    ]
    expect packing_list_of(tab, "Cy")
      == ["You brought 3, and take home 3 portions of 2 dishes.", "2 × Chili", "1 × Dal"]
    expect packing_list_of(tab, "Ann")
      == ["You brought 4, and take home 4 portions of 2 dishes.", "2 × Dal", "2 × Pie"]
    show(tab, "Spare table")
    expect tab.texts(css(".pile b")) == ["1 × Pie"]

    for target in [
      "Host", "Take the deal back", "Take it back", "Fullest boxes", "Deal the boxes",
    ] {
      tab.click(target)
    }

    expect tab.texts(css(".takes")) == ["4 of 4", "3 of 3", "3 of 3"]
  })
}
