// Where a dish's allergens are shown, and how everyone is warned of the late ones.
import test_tabs { BrowserTab, css }
import server/scenarios { TestClient, becomes_true, kill, start, wait }
import ../share/food { Allergen }
import ./account { joined }
import ./curry_swap { CurrySwap, open_curry_swap }
import ./main { play }
import ./sample_swap { all_portions, as_dealt, dealt_sample, open_sample }
import ./swap_steps { Hosted, add_late_allergens, bring, dish_named, edit_allergens, tick }

// ## Cards, labels, packing lists and the spare table

// What's said of the chili's allergens on Ann's labels, and then on Bo's packing list.
fn chili_lines(ann: BrowserTab, bo: BrowserTab) -> List<Text> {
  ann.click("Labels")
  bo.reload()
  expect bo.texts(css(".pile b"))[0] == "3 × Chili"
  ann.texts(css(".labels b")) + bo.texts(css(".piles li:first-child :is(small, .late)"))
}

test "Ann's chili says that it has mustard, and then celery too" with scenarios, test_tabs {
  play(() => {
    sample = open_sample()
    ann = sample.page_for(sample.ann)
    for target in ["Edit your dish", "mustard", "Save"] { ann.click(target) }
    for cook in [sample.bo, sample.cy] {
      expect dish_named(cook, sample.id, "Chili").my_tick is :lapsed
      tick(cook, sample.id, ["Chili"])
    }

    sample.close()
    sample.deal()
    expect all_portions(sample) == as_dealt
    ann.reload()
    bo = sample.page_for(sample.bo)
    expect chili_lines(ann, bo)
      == List<Text>.filled(5, "Vegan · Contains mustard") + ["From ann · Contains mustard"]

    for target in ["Dishes", "Add an allergen", "celery", "Add", "Add for good"] {
      ann.click(target)
    }

    expect chili_lines(ann, bo)
      == List<Text>.filled(5, "Vegan · Contains celery and mustard")
        + ["From ann · Contains celery and mustard", "Added after closing: celery"]
  })
}

// The tab has to be showing the dishes.
fn add_by_form(tab: BrowserTab, allergen: Str) {
  tab.click("Add an allergen")
  tab.click(allergen)
  tab.click("Add")
  tab.click("Add for good")
}

test "a cook who finds peanuts after closing can put them on her labels" with scenarios, test_tabs {
  play(() => {
    swap = open_curry_swap()
    swap.close()
    ann = swap.page_for(swap.ann, "dishes")
    expect ann.count(css(".reminder")) == 0
    add_by_form(ann, "peanuts")
    expect ann.texts(css(".reminder")) == [
      "Print your labels again, or write “peanuts” on the lids. Tell the group too, since the app sends no mail about this.",
    ]
    ann.click("Labels")
    expect ann.texts(css(".labels b")) == ["Vegan · Contains peanuts", "Vegan · Contains peanuts"]
  })
}

test "every place shows all the allergens that the cook has given, whenever she gave them" (
  entered: Set<Allergen>,
  picks: [u8; 2],
  deals_first: Bool,
) with scenarios, test_tabs {
  set_time_limit(5m)
  play(() => {
    swap = open_curry_swap()
    var given = Allergen.all.filter(it => entered.has(it))
    edit_allergens(swap.ann, swap.id, given)
    tick(swap.bob, swap.id, ["Curry"])
    swap.close()
    swap.correct("Curry", 3)  // so that one is spare

    // One is added while there's a deal, and one before it or after it's taken back.
    for turn, pick in picks {
      is_dealt = deals_first == (turn == 0)
      if is_dealt { swap.deal() }
      missing = Allergen.all.filter(it => not given.has(it))
      if not missing.is_empty() {
        found = missing[Int(pick) % missing.size]
        add_by_form(swap.page_for(swap.ann, "dishes"), found.label)
        given.push(found)
      }

      if not is_dealt { swap.deal() }
      for line in allergen_lines(swap) { expect allergens_in(line) == Set.of(given) }
      swap.take_back()
    }
  })
}

// What's said of the curry on its card, its labels, Bob's packing list and the spare table.
fn allergen_lines(swap: CurrySwap) -> List<Text> {
  bob = swap.page_for(swap.bob, "dishes")
  var lines = bob.texts(css(".dish:first-child .contents"))
  for pane in ["Your box", "Spare table"] {
    bob.click(pane)
    lines += bob.texts(css(".pile small"))
  }

  lines += swap.page_for(swap.ann, "labels").texts(css(".labels b"))
  expect lines.size == 6
  lines
}

// The space keeps "shellfish" from counting as fish.
fn allergens_in(line: Str) -> Set<Allergen> {
  Set.of(Allergen.all.filter(it => line.contains(" {it.label}")))
}

// ## Saying which were added late

// Every line about each pile, on a packing list or the spare table.
fn pile_lines_on(tab: BrowserTab) -> List<Text> { tab.texts(css(".pile-text > *")) }

test "every card and Bob's packing list say what's late, and the deal is as it would have been"
    with scenarios, test_tabs {
  play(() => {
    swap = open_curry_swap()
    swap.close()
    add_late_allergens(swap.ann, swap.id, [:peanuts])
    for person in swap.everyone() {
      tab = swap.page_for(person, "dishes")
      expect tab.texts(css(".dish:first-child .late")) == ["Added after closing: peanuts"]
      expect tab.count(css(".late")) == 1
    }

    swap.deal()
    expect [swap.ann, swap.bob, swap.cat].map(cook => pile_lines_on(swap.page_for(cook, "box")))
      == [
        ["2 × Soup", "From Cat · No allergens listed"],
        ["2 × Curry", "From Ann · Contains peanuts", "Added after closing: peanuts"],
        ["2 × Chili", "From Bob · Contains dairy"],
      ]
  })
}

test "late allergens leave a packed box alone, and outlast a new deal and a restart"
    with scenarios, test_tabs {
  play(() => {
    swap = open_curry_swap()
    swap.close()
    swap.deal()
    bob = swap.page_for(swap.bob, "box")
    bob.click("Packed Curry from Ann (dish 1)")
    add_late_allergens(swap.ann, swap.id, [:peanuts])
    add_late_allergens(swap.ann, swap.id, [:sesame])

    with_both: List<Text> = [
      "2 × Curry",
      "From Ann · Contains peanuts and sesame",
      "Added after closing: peanuts and sesame",
    ]

    bob.reload()
    expect pile_lines_on(bob) == with_both and bob.is_checked("Packed Curry from Ann (dish 1)")
    warning = "Curry from Ann (dish 1) contains peanuts and sesame."
    expect warnings_on(bob) == [warning]

    swap.take_back()
    expect warnings_to(swap.everyone(), swap) == [warning]
    swap.deal()
    kill()
    start([])
    bob.reload()
    expect pile_lines_on(bob) == with_both
  })
}

test "the spare table says what's late, even to someone who didn't tick the dish"
    with scenarios, test_tabs {
  play(() => {
    swap = open_curry_swap()
    swap.close()
    swap.correct("Curry", 3)  // so that one is spare
    swap.deal()
    add_late_allergens(swap.ann, swap.id, [:peanuts])
    expect pile_lines_on(swap.page_for(swap.cat, "spare"))
      == ["1 × Curry", "From Ann · Contains peanuts", "Added after closing: peanuts"]
  })
}

test "an allergen that's already listed doesn't become a late one" with scenarios, test_tabs {
  play(() => {
    swap = open_curry_swap()
    swap.close()
    chili = dish_named(swap.cat, swap.id, "Chili")
    add_late_allergens(swap.bob, swap.id, [:dairy])
    expect dish_named(swap.cat, swap.id, "Chili") == chili
      and warnings_to(swap.everyone(), swap) == []

    add_late_allergens(swap.bob, swap.id, if each(false, true) { [:dairy, :soy] } else { [:soy] })
    cat = swap.page_for(swap.cat, "dishes")
    expect cat.is_visible("Contains dairy and soy")
    expect cat.texts(css(".late")) == ["Added after closing: soy"]
    expect warnings_on(cat) == ["Chili from Bob (dish 2) contains soy."]
  })
}

test "an allergen that's added while the list is open loses the dish its ticks, and isn't late"
    with scenarios, test_tabs {
  play(() => {
    swap = open_curry_swap()
    edit_allergens(swap.ann, swap.id, [:peanuts])
    expect dish_named(swap.bob, swap.id, "Curry").my_tick is :lapsed
    swap.close()
    bob = swap.page_for(swap.bob, "dishes")
    expect bob.is_visible("Contains peanuts") and bob.count(css(".late")) == 0
    expect warnings_to(swap.everyone(), swap) == []

    add_late_allergens(swap.ann, swap.id, [:sesame])
    expect warnings_to(swap.everyone(), swap) == ["Curry from Ann (dish 1) contains sesame."]
  })
}

// ## Warnings

fn warnings_on(tab: BrowserTab) -> List<Text> {
  tab.texts(css(".allergen-warning")).map(text => {
    Text(text.strip_prefix("Allergen added after closing: ") else panic("each begins that way"))
  })
}

// Everyone has to have the same warnings, and the badge in "Your swaps" just if there are any.
fn warnings_to(everyone: [TestClient], swap: any Hosted) -> List<Text> {
  seen = everyone.map(person => {
    tab = swap.page_for(person)
    warnings = warnings_on(tab)
    tab.click(css("[role=tab]", text: "Dishes"))
    expect warnings_on(tab) == warnings
    tab.visit("/")
    expect tab.is_visible("Allergen added") == not warnings.is_empty()
    tab.close()
    warnings
  })

  expect seen.all(warnings => warnings == seen[0])
  copy seen[0]
}

test "everyone is warned, in every part of the swap" with scenarios, test_tabs {
  play(() => {
    swap = open_curry_swap()
    swap.close()
    (hal, bob) = (swap.page_for(swap.hal, "host"), swap.page_for(swap.bob, "labels"))
    add_late_allergens(swap.ann, swap.id, [:peanuts])
    warning = "Curry from Ann (dish 1) contains peanuts."
    expect becomes_true(15s, () => warnings_on(hal) == [warning] and warnings_on(bob) == [warning])
    expect warnings_to(swap.everyone(), swap) == [warning]

    hal.click("Deal the boxes")
    bob.reload()
    for pane in ["Your box", "Spare table", "Dishes", "Labels"] {
      bob.click(pane)
      expect warnings_on(bob) == [warning]
    }

    for tab in [hal, bob] { tab.close() }  // An open tab would run a week's timers.
    wait(24h * 7)
    expect warnings_on(swap.page_for(swap.bob, "box")) == [warning]
    expect swap.bob.open_tab("/").texts(css(".past .badge")) == ["Boxes dealt", "Allergen added"]
  })
}

test "each dish with a late allergen has its own warning, in the list's order"
    with scenarios, test_tabs {
  play(() => {
    swap = open_curry_swap()
    bring(swap.hal, swap.link, "Pie", 2)
    swap.close()
    add_late_allergens(swap.hal, swap.id, [:gluten])
    add_late_allergens(swap.cat, swap.id, [:fish])
    expect warnings_to(swap.everyone(), swap)
      == ["Soup from Cat (dish 3) contains fish.", "Pie from Hal (dish 4) contains gluten."]
  })
}

test "Bo, who may have taken a spare stew, is warned like everyone else in the swap"
    with scenarios, test_tabs {
  play(() => {
    sample = dealt_sample()
    add_late_allergens(sample.di, sample.id, [:peanuts])
    expect all_portions(sample) == as_dealt
    outsider = joined("ed")
    for is_taken_back in [false, true] {
      if is_taken_back { sample.take_back() }
      expect warnings_to(sample.everyone(), sample) == ["Stew from di (dish 4) contains peanuts."]
      for address in ["/", "/join/{sample.link}", "/swaps/{sample.id}"] {
        screen = outsider.open_tab(address).screen()
        expect ["Allergen", "peanuts", "Stew"].all(word => not screen.contains(word))
      }
    }
  })
}
