import tasks
import test_tabs { css, open_tab }
import server/scenarios { becomes_true, wait }
import ./account { join_by_form, joined }
import ./hosting
import ./main { play }
import ./sample_swap { Sample, di_has_room_for, open_sample }
import ./swap_steps { Hosted, batch_of, bring, dish_named, hosted_by, room_of, set_room, tick }

test "a newcomer follows the host's link, makes an account and adds a dish"
    with scenarios, test_tabs {
  play(() => {
    ann = joined("ann")
    swap = hosted_by(ann)
    (link, host) = (swap.link, swap.page_for(ann))
    expect host.value("Invitation link").starts_with("http")
    expect host.value("Invitation link").ends_with("/join/{link}")
    host.click("Dishes")
    bring(ann, link, "Dal", 1)

    tab = open_tab("/join/{link}", browser: "bo's phone")
    join_by_form(tab, "bo")
    expect tab.is_visible("On the list: Dal") and tab.is_visible("Hosted by ann")
    tab.type("Dish", "Fish pie")
    tab.type("Portions", "0")
    tab.type("Diet", "Fish")
    tab.click("fish")
    tab.click("dairy")
    tab.click("Add my dish")
    expect tab.is_visible("Bring from 1 to 99 portions.")
    tab.type("Portions", "8")
    tab.click("Add my dish")

    expect tab.texts(css(".dish h3")) == ["Dal", "Fish pie"]
    expect tab.texts(css(".byline")) == ["1 portion from ann", "8 portions from you"]
    expect tab.texts(css(".contents span"))
      == ["Vegan", "No allergens listed", "Fish", "Contains dairy and fish"]
    expect becomes_true(15s, () => host.is_visible("8 portions from bo"))
  })
}

test "a cook ticks and unticks, and is told when that can't fill their box"
    with scenarios, test_tabs {
  play(() => {
    sample = open_sample()
    tab = sample.page_for(sample.di)
    summary = css(".tick-summary")
    expect tab.texts(summary)
      == ["You've ticked 1 of 3 dishes. That's only 4 portions, and your box holds 6."]
    tab.click("We'd eat Dal from bo (dish 2)")
    expect tab.texts(summary)
      == ["You've ticked 0 of 3 dishes. Without a tick, your box will be empty."]
    tab.click("We'd eat Chili from ann (dish 1)")
    tab.click("We'd eat Pie from cy (dish 3)")
    tab.reload()
    expect tab.texts(summary) == [
      "You've ticked 2 of 3 dishes. Your ticks aren't shown to the other cooks, but the host can work them out.",
    ]
    expect tab.is_checked("We'd eat Pie from cy (dish 3)")
      and not tab.is_checked("We'd eat Dal from bo (dish 2)")
  })
}

test "ticks that add up to exactly a box get no warning" with scenarios, test_tabs {
  play(() => {
    sample = open_sample()
    _ = sample.di.send(
      Server.dishes.update(sample.id, Edit.of(batch_of("Stew", 6), batch_of("Stew", 4)))
    )
    expect sample.page_for(sample.di).texts(css(".tick-summary")) == [
      "You've ticked 1 of 3 dishes. Your ticks aren't shown to the other cooks, but the host can work them out.",
    ]
  })
}

test "a cook is told that the host can work out their ticks" with scenarios, test_tabs {
  play(() => {
    sample = open_sample()
    bring(sample.hal, sample.link, "Soup", 4)

    // Hal is a cook too, and his trial deal shows that Cy has ticked the chili and the dal.
    trial_box = copy sample.as_seen().value.cooks[2].box
    expect trial_box.map(count => count > 0) == [true, true, false, false, false]
    expect sample.page_for(sample.cy).has_text(css(".tick-summary"), "the host can work them out")
  })
}

test "a tick that can't be saved goes back" with scenarios, test_tabs {
  play(() => {
    sample = open_sample()
    tab = sample.page_for(sample.di)
    tab.set_network(:offline)
    tab.click("We'd eat Pie from cy (dish 3)")
    expect tab.is_checked("We'd eat Pie from cy (dish 3)")
    wait(1m)
    expect not tab.is_checked("We'd eat Pie from cy (dish 3)")
  })
}

test "nobody ticks their own dish, and a host without one doesn't tick" with scenarios, test_tabs {
  play(() => {
    sample = open_sample()
    expect not sample.page_for(sample.di).is_visible("We'd eat Stew from di (dish 4)")
    expect tick(sample.di, sample.id, ["Stew"]) fails e
      and e.message == "You can't tick your own dish."
    expect sample.page_for(sample.hal).count(css(".tick")) == 0
    expect tick(sample.hal, sample.id, ["Stew"]) fails e
      and e.message == "You haven't got a dish in this swap."
  })
}

test "adding an allergen unticks a dish, and tells those who had ticked it"
    with scenarios, test_tabs {
  play(() => {
    sample = open_sample()
    (bo, di) = (sample.page_for(sample.bo), sample.page_for(sample.di))
    bo.click("Edit your dish")
    expect bo.count(css("dialog .alert")) == 0
    bo.click("peanuts")
    expect bo.is_visible("Anyone who has ticked your dish will have to tick it again.")
    bo.click("Save")

    notice = "This has changed since you ticked it, so it's no longer ticked."
    expect becomes_true(15s, () => di.is_visible(notice))
      and not di.is_checked("We'd eat Dal from bo (dish 2)")
    di.click("We'd eat Dal from bo (dish 2)")
    expect di.is_checked("We'd eat Dal from bo (dish 2)") and not di.is_visible(notice)

    cy = sample.page_for(sample.cy)
    cy.click("Leave Dal from bo (dish 2) unticked")
    expect not cy.is_checked("We'd eat Dal from bo (dish 2)") and not cy.is_visible(notice)
  })
}

// Has Bo edit his dish, which Di has just ticked, and returns what becomes of her tick.
fn tick_after(sample: Sample, make_edit: fn(edit Batch)) -> Tick {
  was = copy sample.di.send(Server.dishes.list(sample.id))[1].batch
  tick(sample.di, sample.id, [was.recipe.name])
  var now = copy was
  make_edit(edit now)
  _ = sample.bo.send(Server.dishes.update(sample.id, Edit.of(was, now)))
  sample.di.send(Server.dishes.list(sample.id))[1].my_tick
}

test "a tick lasts through any edit but one to the food itself" with scenarios {
  play(() => {
    sample = open_sample()
    expect tick_after(sample, it => { it.portions = 9 }) is :ticked
    expect tick_after(sample, it => { it.reheating = "Simmer it." }) is :ticked
    expect tick_after(sample, it => { it.recipe.name = "Korma" }) is :lapsed
    expect tick_after(sample, it => { it.recipe.diet = :meat }) is :lapsed
    expect tick_after(sample, it => { it.recipe.ingredients = "Lamb" }) is :lapsed
    expect tick_after(sample, it => { it.recipe.allergens = [:soy, :dairy] }) is :lapsed
    expect tick_after(sample, it => { it.recipe.allergens = [:dairy, :soy] }) is :ticked
  })
}

test "a tick that a change to the dish overtakes is refused" with scenarios, test_tabs {
  play(() => {
    sample = open_sample()
    (tab, pie) = (sample.page_for(sample.di), copy dish_named(sample.cy, sample.id, "Pie").batch)
    tab.set_network(:late_request(2s))
    tab.click("We'd eat Pie from cy (dish 3)")
    _ = sample.cy.send(Server.dishes.update(sample.id, Edit.of(pie, batch_of("Satay", 3))))
    refusal = "That dish has just been changed or withdrawn. Have another look."
    expect becomes_true(15s, () => tab.has_text(css("body"), refusal))
    expect dish_named(sample.di, sample.id, "Satay").my_tick is :unticked
  })
}

test "a cook withdraws, and old ticks don't count if they come back" with scenarios, test_tabs {
  play(() => {
    sample = open_sample()
    tab = sample.page_for(sample.bo)
    tab.click("Withdraw")
    tab.click("Withdraw my dish")
    expect tab.is_visible("No swaps coming up")

    // It has moved to Dal's seat.
    expect dish_named(sample.di, sample.id, "Pie").my_tick is :unticked

    bring(sample.bo, sample.link, "Dal", 4)
    expect dish_named(sample.di, sample.id, "Dal").my_tick is :lapsed
    expect dish_named(sample.bo, sample.id, "Pie").my_tick is :unticked
  })
}

test "once the list is closed, a cook has a label for each portion" with scenarios, test_tabs {
  play(() => {
    sample = open_sample()
    tab = sample.page_for(sample.bo)
    tab.click("Edit your dish")
    tab.click("sesame")
    tab.type("How to reheat it", "Simmer for ten minutes.")
    tab.click("Save")
    expect not tab.is_visible("Labels")

    sample.close()
    sample.correct("Dal", 3)
    tab.reload()
    tab.click("Labels")
    expect tab.texts(css(".labels h3")) == ["Dal", "Dal", "Dal"]
    expect tab.texts(css(".labels text")) == ["2", "2", "2"]
    expect tab.texts(css(".labels li:first-child p"))
      == ["From bo · swapped Mar 6, 2027", "Vegan · Contains sesame", "Simmer for ten minutes."]
  })
}

// ## A cook's number

test "a number is whole, and from 1 up to what's promised" with scenarios {
  play(() => {
    sample = di_has_room_for(2)
    for (number, is_accepted) in [
      ("0", false), ("7", false), ("2.5", false), ("-1", false), ("6", true),
    ] {
      expect room_of(sample.di, sample.id) == 2
      reply = sample.di.post(
        "/_calls/dishes/set_room",
        `{"id":"` + sample.id + `","change":{"was":2,"now":` + number + "}}",
      )
      expect reply.status() / 100 == if is_accepted { 2 } else { 4 }
    }

    expect room_of(sample.di, sample.id) == 6
  })
}

test "the host can't change her number, and nor can she once the list is closed" with scenarios {
  play(() => {
    sample = di_has_room_for(2)
    expect sample.hal.send(Server.dishes.set_room(sample.id, Edit.of(2, 3))) fails e
      and e.message == "You haven't got a dish in this swap."
    sample.close()
    for is_dealt in [false, true] {
      if is_dealt { sample.deal() }
      for room in [some(Room(3)), none] {
        expect set_room(sample.di, sample.id, room) fails e
          and e.message == "The host has closed the list, so what you have room for can't change."
      }
    }

    expect room_of(sample.di, sample.id) == 2
  })
}

test "her number lasts through edits to her dish, but not through leaving" with scenarios {
  play(() => {
    sample = di_has_room_for(5)
    (stew, soup) = (batch_of("Stew", 6), batch_of("Soup", 5))
    expect sample.di.send(
      Server.dishes.update(sample.id, Edit.of(stew, batch_of("Soup", 4)))
    ) fails e and e.message.starts_with("You've said that you have room for 5.")
    _ = sample.di.send(Server.dishes.update(sample.id, Edit.of(stew, soup)))
    expect room_of(sample.di, sample.id) == 5

    sample.di.send(Server.dishes.withdraw(sample.id))
    bring(sample.di, sample.link, "Stew", 6)
    expect room_of(sample.di, sample.id) is none
  })
}

test "when she gives a number as the host closes, or as she brings fewer, just one succeeds"
    with scenarios {
  play(() => {
    sample = open_sample()
    (id, seen, is_closing) = (sample.id, sample.as_seen(), each(true, false))
    fewer = Edit.of(batch_of("Stew", 6), batch_of("Stew", 4))
    simulate(only: [], () => {
      statuses = tasks.map_index(2, i => {
        if i == 0 {
          sample.di.post_call(Server.dishes.set_room(id, Edit.of(none, 5))).status() / 100
        } else if is_closing {
          sample.hal.post_call(Server.hosting.close(id, seen)).status() / 100
        } else {
          sample.di.post_call(Server.dishes.update(id, fewer)).status() / 100
        }
      })

      expect statuses.sorted() == [2, 4]
      expect (room_of(sample.di, id) == 5) == (statuses[0] == 2)
    })
  })
}
