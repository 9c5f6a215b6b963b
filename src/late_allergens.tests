// Allergens that a cook adds after the list has closed.
import test_tabs { BrowserTab, css }
import server/scenarios
import ../share/food { Allergen }
import ./curry_swap { CurrySwap, open_curry_swap }
import ./main { play }
import ./sample_swap { tick }

// The tab has to be showing the dishes.
fn add_by_form(tab: BrowserTab, allergen: Str) {
  tab.click("Add an allergen")
  tab.click(allergen)
  tab.click("Add")
  tab.click("Add for good")
}

test "a cook who finds peanuts after closing can put them on her labels" with scenarios, test_tabs {
  play(() => {
    swap = open_curry_swap()
    swap.close()
    ann = swap.page_for(swap.ann, "dishes")
    add_by_form(ann, "peanuts")
    ann.click("Labels")
    expect ann.texts(css(".labels b")) == ["Vegan · Contains peanuts", "Vegan · Contains peanuts"]
  })
}

test "every place shows all the allergens that the cook has given, whenever she gave them" (
  entered: Set<Allergen>,
  picks: [u8; 2],
  deals_first: Bool,
) with scenarios, test_tabs {
  set_time_limit(5m)
  play(() => {
    swap = open_curry_swap()
    var given = Allergen.all.filter(it => entered.has(it))
    swap.edit_curry(given)
    tick(swap.bob, swap.id, ["Curry"])
    swap.close()
    swap.count_a_third_curry()

    // One is added while there's a deal, and one before it or after it's taken back.
    for turn, pick in picks {
      is_dealt = deals_first == (turn == 0)
      if is_dealt { swap.deal() }
      missing = Allergen.all.filter(it => not given.has(it))
      if not missing.is_empty() {
        found = missing[Int(pick) % missing.size]
        add_by_form(swap.page_for(swap.ann, "dishes"), found.label)
        given.push(found)
      }

      if not is_dealt { swap.deal() }
      for line in allergen_lines(swap) { expect allergens_in(line) == Set.of(given) }
      swap.take_back()
    }
  })
}

// What's said of the curry on its card, its labels, Bob's packing list and the spare table.
fn allergen_lines(swap: CurrySwap) -> List<Text> {
  bob = swap.page_for(swap.bob, "dishes")
  var lines = bob.texts(css(".dish:first-child .contents"))
  for pane in ["Your box", "Spare table"] {
    bob.click(pane)
    lines += bob.texts(css(".pile small"))
  }

  lines += swap.page_for(swap.ann, "labels").texts(css(".labels b"))
  expect lines.size == 6
  lines
}

// The space keeps "shellfish" from counting as fish.
fn allergens_in(line: Str) -> Set<Allergen> {
  Set.of(Allergen.all.filter(it => line.contains(" {it.label}")))
}
