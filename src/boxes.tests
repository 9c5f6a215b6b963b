import calls { Edit }
import test_tabs { css }
import server/scenarios { TestClient, becomes_true, kill, start, wait }
import ./hosting
import ./main { play }
import ./sample_swap {
  all_portions, as_dealt, closed_sample, dealt_sample, open_sample, outcome_for,
}
import ./swap_steps { Hosted, dish_named, tick }

test "the boxes are those worked out by hand, even after a restart" with scenarios {
  play(() => {
    sample = dealt_sample()
    kill()
    start([])
    expect all_portions(sample) == as_dealt
    expect outcome_for(sample, sample.hal).packing_list is none
  })
}

test "a deal is saved once, even if the server crashes or its disk fails" with scenarios {
  play(() => {
    sample = closed_sample()
    (host, dealing) = (
      sample.hal.with_header("idempotency-key", "deal"),
      Server.hosting.deal(sample.id, sample.as_seen()),
    )
    _ = simulate(() => host.post_call(dealing))
    host.send(dealing)
    expect all_portions(sample) == as_dealt
  })
}

test "an open list isn't dealt, and nor are counts that the host hasn't seen" with scenarios {
  play(() => {
    sample = open_sample()
    dealing = Server.hosting.deal(sample.id, sample.as_seen())
    expect sample.hal.send(dealing) fails e and e.message == "Close the list first."
    expect sample.take_back() fails e and e.message == "There's no deal to take back."
    sample.close()
    sample.correct("Pie", 1)
    expect sample.hal.send(dealing) fails e and e.code == "changed_elsewhere"
    expect sample.ann.send(Server.boxes.outcome(sample.id)) is none
  })
}

test "to mend a count after dealing, the host takes the deal back" with scenarios {
  play(() => {
    sample = dealt_sample()
    packing =
      Server.boxes.set_packed(dish_named(sample.ann, sample.id, "Stew").cook_id, sample.id, 3, true)
    sample.ann.send(packing)
    expect sample.bo.send(packing) fails e and e.message.contains("isn't on your packing list")
    expect sample.correct("Dal", 0) fails e and e.message == "The boxes have already been dealt."

    sample.take_back()
    expect sample.ann.send(packing) fails e and e.message.contains("isn't on your packing list")
    sample.correct("Dal", 0)
    sample.correct("Stew", 2)
    sample.deal()
    expect all_portions(sample) == ["3 Pie, 2 Stew", "", "3 Chili", "", "2 Chili"]
    expect sample.ann.send(packing) fails e and e.message.contains("isn't on your packing list")
    expect outcome_for(sample, sample.ann).packing_list?.packed.size == 0
  })
}

// ## Through the page

test "a packing list appears when the host deals, and remembers what's packed"
    with scenarios, test_tabs {
  play(() => {
    sample = closed_sample()
    tab = sample.page_for(sample.ann)
    expect not tab.is_visible("Your box")
    sample.deal()
    expect becomes_true(
      15s,
      () => tab.is_visible("You brought 5, and take home 5 portions of 2 dishes."),
    )
    expect tab.texts(css(".pile b")) == ["2 × Pie", "3 × Stew"]
    expect tab.texts(css(".pile small"))
      == ["From cy · No allergens listed", "From di · No allergens listed"]
    expect tab.texts(css(".tubs text")) == ["4", "3", "4", "3", "4"] and tab.count(css(".gap")) == 0

    tab.click("Packed Stew from di (dish 4)")
    tab.reload()
    expect tab.is_visible("3 of 5 packed") and tab.is_checked("Packed Stew from di (dish 4)")
    tab.click("Packed Pie from cy (dish 3)")
    expect tab.is_visible("All packed. Straight to the freezer!")
    tab.click("Packed Stew from di (dish 4)")
    expect tab.is_visible("2 of 5 packed")
    expect sample.page_for(sample.bo).is_visible("0 of 4 packed")
  })
}

test "a short box says why, and everyone sees the spare table" with scenarios, test_tabs {
  play(() => {
    sample = dealt_sample()
    (di, hal) = (sample.page_for(sample.di), sample.page_for(sample.hal))
    expect di.is_visible(
      "You brought 6, and take home 3 portions of 1 dish. The dishes that you ticked ran out."
    )
    expect di.count(css(".tubs .tub")) == 3 and di.count(css(".gap")) == 3
    expect not hal.is_visible("Your box")
    for tab in [di, hal] {
      tab.click("Spare table")
      expect tab.texts(css(".pile b")) == ["3 × Stew"]
      expect tab.has_text(css("main"), "3 portions couldn't be dealt.")
    }
  })
}

test "a box goes by the corrected count, even if that's none" with scenarios, test_tabs {
  play(() => {
    sample = closed_sample()
    for (dish, count) in [("Chili", 3), ("Dal", 0), ("Stew", 0)] { sample.correct(dish, count) }
    sample.deal()
    expect sample.page_for(sample.ann)
      .is_visible("You brought 3, and take home 3 portions of 1 dish.")
    bo = sample.page_for(sample.bo)
    expect bo.is_visible("The host counted no portions from you, so you have no box this time.")
    bo.click("Spare table")
    expect bo.is_visible("Nothing is spare")
  })
}

test "a swap that's dealt after its day still has what each cook wrote" with scenarios, test_tabs {
  play(() => {
    sample = open_sample()
    plain = dish_named(sample.bo, sample.id, "Dal").batch
    var described = copy plain
    described.recipe.ingredients = "Lentils and ghee"
    described.recipe.allergens = [:dairy]
    described.reheating = "Simmer it."
    _ = sample.bo.send(Server.dishes.update(sample.id, Edit.of(plain, described)))

    wait(24h * 6)
    tick(sample.di, sample.id, ["Dal"])
    sample.close()
    sample.deal()
    tab = sample.page_for(sample.di)
    expect tab.texts(css(".pile-text > *")) == ["4 × Dal", "From bo · Contains dairy", "Simmer it."]
    tab.click("Dishes")
    expect tab.is_visible("Lentils and ghee")
  })
}
