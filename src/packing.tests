// A cook's packing list and the spare table, as the page shows them.
import calls { Edit }
import test_tabs { BrowserTab, css }
import server/scenarios { becomes_true, wait }
import ../share/ways { Way }
import ./dishes
import ./interruptions { wait_for_stage }
import ./main { play }
import ./sample_swap { all_portions, closed_sample, dealt_sample, di_has_room_for, open_sample }
import ./swap_steps { Hosted, dish_named, set_room, tick }

test "a packing list appears when the host deals, and remembers what's packed"
    with scenarios, test_tabs {
  play(() => {
    sample = closed_sample()
    tab = sample.page_for(sample.ann)
    expect not tab.is_visible("Your box")
    sample.deal()
    expect becomes_true(
      15s,
      () => tab.is_visible("You brought 5, and take home 5 portions of 2 dishes."),
    )
    expect tab.texts(css(".pile b")) == ["2 × Pie", "3 × Stew"]
    expect tab.texts(css(".pile small"))
      == ["From cy · No allergens listed", "From di · No allergens listed"]
    expect tab.texts(css(".tubs text")) == ["4", "3", "4", "3", "4"] and tab.count(css(".gap")) == 0

    tab.click("Packed Stew from di (dish 4)")
    tab.reload()
    expect tab.is_visible("3 of 5 packed") and tab.is_checked("Packed Stew from di (dish 4)")
    tab.click("Packed Pie from cy (dish 3)")
    expect tab.is_visible("All packed. Straight to the freezer!")
    tab.click("Packed Stew from di (dish 4)")
    expect tab.is_visible("2 of 5 packed")
    expect sample.page_for(sample.bo).is_visible("0 of 4 packed")
  })
}

test "a short box says why, and everyone sees the spare table" with scenarios, test_tabs {
  play(() => {
    sample = dealt_sample()
    (di, hal) = (sample.page_for(sample.di), sample.page_for(sample.hal))
    expect di.is_visible(
      "You brought 6, and take home 3 portions of 1 dish. The dishes that you ticked ran out."
    )
    expect di.count(css(".tubs .tub")) == 3 and di.count(css(".gap")) == 3
    expect not hal.is_visible("Your box")
    for tab in [di, hal] {
      tab.click("Spare table")
      expect tab.texts(css(".pile b")) == ["3 × Stew"]
      expect tab.has_text(css("main"), "3 portions couldn't be dealt.")
    }
  })
}

test "a box goes by the corrected count, even if that's none" with scenarios, test_tabs {
  play(() => {
    sample = closed_sample()
    for (dish, count) in [("Chili", 3), ("Dal", 0), ("Stew", 0)] { sample.correct(dish, count) }
    sample.deal()
    expect sample.page_for(sample.ann)
      .is_visible("You brought 3, and take home 3 portions of 1 dish.")
    bo = sample.page_for(sample.bo)
    expect bo.is_visible("The host counted no portions from you, so you have no box this time.")
    bo.click("Spare table")
    expect bo.is_visible("Nothing is spare")
  })
}

test "Cy's labels follow the count, and with none counted he has nothing to print"
    with scenarios, test_tabs {
  play(() => {
    sample = closed_sample()
    cy = sample.page_for(sample.cy, "labels")
    sample.correct("Pie", 1)
    expect becomes_true(15s, () => cy.count(css(".labels li")) == 1)
    expect cy.is_enabled("Print 1 label")
    sample.correct("Pie", 0)
    expect becomes_true(15s, () => cy.count(css(".labels li")) == 0)
    expect cy.is_disabled("Print 0 labels")

    sample.deal()
    expect all_portions(sample) == ["1 Dal, 4 Stew", "4 Chili", "", "3 Dal", "1 Chili, 2 Stew"]
    box = sample.page_for(sample.cy)
    expect box.is_visible("The host counted no portions from you, so you have no box this time.")
    expect not box.is_visible("Print") and sample.page_for(sample.ann).is_visible("Print")
  })
}

test "the spare table goes when the deal is taken back, and returns by itself with the next"
    with scenarios, test_tabs {
  play(() => {
    sample = dealt_sample()
    ann = sample.page_for(sample.ann)
    ann.click("Spare table")
    sample.take_back()
    wait_for_stage(ann, "List closed")
    expect ann.texts(css("[role=tab]")) == ["Dishes", "Labels"]
    expect ann.texts(css("[aria-selected=true]")) == ["Dishes"] and ann.count(css(".dish")) == 4

    sample.deal()
    wait_for_stage(ann, "Boxes dealt")
    expect ann.texts(css("[aria-selected=true]")) == ["Spare table"]
    expect ann.texts(css(".pile b")) == ["3 × Stew"]
  })
}

test "a swap that's dealt after its day still has what each cook wrote" with scenarios, test_tabs {
  play(() => {
    sample = open_sample()
    plain = dish_named(sample.bo, sample.id, "Dal").batch
    var described = copy plain
    described.recipe.ingredients = "Lentils and ghee"
    described.recipe.allergens = [:dairy]
    described.reheating = "Simmer it."
    _ = sample.bo.send(Server.dishes.update(sample.id, Edit.of(plain, described)))

    wait(24h * 6)
    tick(sample.di, sample.id, ["Dal"])
    sample.close()
    sample.deal()
    tab = sample.page_for(sample.di)
    expect tab.texts(css(".pile-text > *")) == ["4 × Dal", "From bo · Contains dairy", "Simmer it."]
    tab.click("Dishes")
    expect tab.is_visible("Lentils and ghee")
  })
}

// ## When a cook has a number

// What a packing list says at its top, and how many gaps its picture has.
fn box_on(tab: BrowserTab) -> (Text, Int) {
  (tab.texts(css(".box-summary")).join(" "), tab.count(css(".gap")))
}

test "with room for 2, Di's box is full, and she has labels for all 6" with scenarios, test_tabs {
  play(() => {
    sample = di_has_room_for(2)
    sample.close()
    sample.deal()
    di = sample.page_for(sample.di)
    expect box_on(di)
      == ("You brought 6, and have room for 2. You take home 2 portions of 1 dish.", 0)
    di.click("Labels")
    expect di.count(css(".labels li")) == 6
    expect box_on(sample.page_for(sample.ann))
      == ("You brought 5, and take home 5 portions of 3 dishes.", 0)
  })
}

test "with room for 1, Ann's field and her packing list speak of one portion"
    with scenarios, test_tabs {
  play(() => {
    sample = open_sample()
    set_room(sample.ann, sample.id, 1)
    expect sample.page_for(sample.ann).texts(css("#room + span")) == ["portion"]
    sample.close()
    sample.deal()
    expect all_portions(sample)
      == ["1 Stew", "2 Chili, 2 Pie", "2 Chili, 1 Dal", "3 Dal", "1 Chili, 1 Pie, 5 Stew"]
    expect sample.trades() == [(0, 0), (0, 0), (0, 0), (0, 0)]
    expect box_on(sample.page_for(sample.ann))
      == ("You brought 5, and have room for 1. You take home 1 portion of 1 dish.", 0)
  })
}

test "with room for 5, Di's packing list is short of 5 and not of 6" with scenarios, test_tabs {
  play(() => {
    sample = di_has_room_for(5)
    sample.close()
    (way, count, gaps) = each((Way.varied, 3, 2), (Way.fullest, 4, 1))
    sample.deal_by(way)
    taken = "You take home {count} portions of 1 dish. The dishes that you ticked ran out."
    expect box_on(sample.page_for(sample.di))
      == ("You brought 6, and have room for 5. {taken}", gaps)
  })
}

test "a box that a low count made small isn't short, and an empty one still gives her number"
    with scenarios, test_tabs {
  play(() => {
    (dal, stew, said) = each(
      (4, 1, "You take home 1 portion of 1 dish."),
      (4, 0, "The host counted no portions from you, so you have no box this time."),
      (0, 6, "Your box is empty, since there was nothing to deal that you'd ticked."),
    )

    sample = di_has_room_for(2)
    sample.close()
    sample.correct("Dal", dal)
    sample.correct("Stew", stew)
    sample.deal()
    expect box_on(sample.page_for(sample.di))
      == ("You brought {stew}, and have room for 2. {said}", 0)
  })
}
