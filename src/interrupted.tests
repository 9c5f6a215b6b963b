// The host moves the swap on while a cook is in the middle of a form.
import test_tabs { BrowserTab, css }
import server/scenarios { TestClient, becomes_true, wait }
import ../share/food { Allergen }
import ./boxes { all_portions, as_dealt }
import ./invitations { bring }
import ./main { play }
import ./sample_swap { Sample, closed_sample, dish_named, open_sample }
import ./swaps
import ./dishes

fn allergens_of(sample: Sample, dish: Str) -> List<Allergen> {
  dish_named(sample.hal, sample.id, dish).batch.recipe.allergens
}

// Waits for the tab to hear what the host has done, and for its controls to settle.
fn wait_for_stage(tab: BrowserTab, stage: Str) {
  expect becomes_true(15s, () => tab.texts(css(".stages [aria-current]")) == [stage])
  wait(1s)
}

// Closes an open list, deals a closed one or takes a deal back, and returns the stage's new name.
fn move_on(sample: Sample) -> Str {
  match sample.hal.send(Server.swaps.one(sample.id)).stage {
    :open => sample.close()
    :closed => {
      sample.deal()
      return "Boxes dealt"
    }
    :dealt => sample.take_back()
  }

  "List closed"
}

// The host moves on once or several times, in quick succession.
fn interrupt(sample: Sample, tab: BrowserTab, moves: Int) {
  for _ in 1..moves { _ = move_on(sample) }
  wait_for_stage(tab, move_on(sample))
}

// An address may ask for a part that the swap doesn't have yet, and gets it when the stage changes.
const queries: List<Text> = [
  "", "?show=host", "?show=box", "?show=spare", "?show=dishes", "?show=labels",
]

// Pressing the tab changes the address, so that's only done if the dishes aren't showing.
fn open_dishes(sample: Sample, cook: TestClient, query: Str) -> BrowserTab {
  tab = cook.open_tab("/swaps/{sample.id}{query}")
  if tab.count(css(".dish")) == 0 { tab.click(css("[role=tab]", text: "Dishes")) }
  tab
}

type Moves = Int where 1 <= it <= 3

// ## Adding an allergen

test "Ann goes on adding peanuts while Hal deals, takes it back and deals again"
    with scenarios, test_tabs {
  play(() => {
    sample = closed_sample()
    ann = sample.ann.open_tab("/")
    for target in [css(".swap-card"), "Add an allergen", "peanuts"] { ann.click(target) }
    sample.deal()
    wait_for_stage(ann, "Boxes dealt")
    expect ann.is_visible("peanuts") and ann.is_checked("peanuts")

    ann.click("Add")
    sample.take_back()
    wait_for_stage(ann, "List closed")
    sample.deal()
    wait_for_stage(ann, "Boxes dealt")
    ann.click("Add for good")
    expect allergens_of(sample, "Chili") == [:peanuts] and all_portions(sample) == as_dealt
    expect ann.has_text(css(".reminder"), "write “peanuts” on the lids")
  })
}

test "whatever the host does meanwhile, a cook's checked allergens are there to add" (
  checked: [Allergen; 2],
  moves: [Moves; 3],
  is_host: Bool,
  starts_dealt: Bool,
) with scenarios, test_tabs {
  set_time_limit(5m)
  play(() => {
    sample = open_sample()
    bring(sample.hal, sample.link, "Soup", 2)
    sample.close()
    if starts_dealt { sample.deal() }
    (cook, dish) = if is_host { (sample.hal, "Soup") } else { (sample.ann, "Chili") }
    tab = open_dishes(sample, cook, each(queries))

    tab.click("Add an allergen")
    interrupt(sample, tab, moves[0])
    wanted = Allergen.all.filter(it => checked.has(it))
    for allergen in wanted { tab.click(allergen.label) }
    interrupt(sample, tab, moves[1])
    expect Allergen.all.filter(it => tab.is_checked(it.label)) == wanted

    tab.click("Add")
    interrupt(sample, tab, moves[2])
    expect allergens_of(sample, dish) == []
    tab.click("Add for good")
    expect allergens_of(sample, dish) == wanted
    expect tab.count(css("dialog")) == 0 and tab.is_visible(css(".reminder"))
  })
}

// ## Editing a dish

fn notices_on(tab: BrowserTab) -> List<Text> { tab.texts(css(".lost-edit p")) }

const not_saved = "Your edit wasn't saved, because the host has closed the list."

fn how_to_add(names: Str) -> Text {
  "You had checked {names}, which your dish doesn't list. To put that right, press “Add an allergen” on your dish, under Dishes."
}

test "Ann is told that closing lost her peanuts, and nothing is added until she adds them"
    with scenarios, test_tabs {
  play(() => {
    sample = open_sample()
    ann = sample.page_for(sample.ann)
    for target in ["Edit your dish", "peanuts"] { ann.click(target) }
    sample.close()
    wait_for_stage(ann, "List closed")
    sample.deal()
    wait(1m)
    expect notices_on(ann) == [Text(not_saved), how_to_add("peanuts")]

    for target in ["Dishes", "Add an allergen", "peanuts", "Add"] { ann.click(target) }
    expect allergens_of(sample, "Chili") == []
    expect not sample.bo.send(Server.swaps.one(sample.id)).has_allergen_warning
    ann.click("Add for good")
    expect allergens_of(sample, "Chili") == [:peanuts] and notices_on(ann) == [not_saved]
    ann.click("Dismiss the notice about your edit")
    expect notices_on(ann) == []
  })
}

test "closing tells each cook who had changed their form, and nobody else"
    with scenarios, test_tabs {
  play(() => {
    sample = open_sample()
    before = sample.hal.send(Server.dishes.list(sample.id))
    (ann, bo, cy) =
      (sample.page_for(sample.ann), sample.page_for(sample.bo), sample.page_for(sample.cy))
    for tab in [ann, bo, cy] { tab.click("Edit your dish") }
    ann.type("What's in it", "Beans and satay sauce")
    ann.click("peanuts")
    bo.type("Diet", "Meat")

    sample.close()
    for tab in [ann, bo, cy] { wait_for_stage(tab, "List closed") }
    expect notices_on(ann) == [Text(not_saved), how_to_add("peanuts")]
    expect ann.has_text(css("body"), "Beans and satay sauce")  // Stet quotes what she typed.
    expect notices_on(bo) == [not_saved]
    expect cy.count(css("dialog, .lost-edit, #notices > *")) == 0
    expect sample.hal.send(Server.dishes.list(sample.id)) == before
  })
}
