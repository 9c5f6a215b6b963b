// The host moves the swap on while a cook is in the middle of a form.
import test_tabs { BrowserTab, css }
import server/scenarios { becomes_true, wait }
import ../share/food { Allergen }
import ./boxes { all_portions, as_dealt }
import ./main { play }
import ./sample_swap { Sample, closed_sample, dish_named }

fn allergens_of(sample: Sample, dish: Str) -> List<Allergen> {
  dish_named(sample.hal, sample.id, dish).batch.recipe.allergens
}

// Waits for the tab to hear what the host has done, and for its controls to settle.
fn wait_for_stage(tab: BrowserTab, stage: Str) {
  expect becomes_true(15s, () => tab.texts(css(".stages [aria-current]")) == [stage])
  wait(1s)
}

// ## Adding an allergen

test "Ann goes on adding peanuts while Hal deals, takes it back and deals again"
    with scenarios, test_tabs {
  play(() => {
    sample = closed_sample()
    ann = sample.ann.open_tab("/")
    for target in [css(".swap-card"), "Add an allergen", "peanuts"] { ann.click(target) }
    sample.deal()
    wait_for_stage(ann, "Boxes dealt")
    expect ann.is_visible("peanuts") and ann.is_checked("peanuts")

    ann.click("Add")
    sample.take_back()
    wait_for_stage(ann, "List closed")
    sample.deal()
    wait_for_stage(ann, "Boxes dealt")
    ann.click("Add for good")
    expect allergens_of(sample, "Chili") == [:peanuts] and all_portions(sample) == as_dealt
    expect ann.has_text(css(".reminder"), "write “peanuts” on the lids")
  })
}
