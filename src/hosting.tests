import calls { Edit }
import random
import tasks
import test_tabs { BrowserTab, css }
import server/scenarios { becomes_true, wait }
import ./account { joined }
import ./dishes
import ./main { play }
import ./sample_swap { all_portions, closed_sample, di_has_room_for, open_sample }
import ./swap_steps { Hosted, batch_of, bring, dish_named, hosted_by }
import ./swaps

const closed_message = "The host has closed the list, so dishes and ticks can't change."

test "once the list is closed, no choice can change" with scenarios {
  play(() => {
    sample = closed_sample()
    (id, di) = (sample.id, sample.di)
    for call in [
      Server.dishes.set_tick(dish_named(di, id, "Pie").version, id, true),
      Server.dishes.set_tick(dish_named(di, id, "Dal").version, id, false),
      Server.dishes.withdraw(id),
    ] {
      expect di.send(call) fails e and e.message == closed_message
    }

    more_stew = Edit.of(batch_of("Stew", 6), batch_of("Stew", 7))
    expect di.send(Server.dishes.update(id, more_stew)) fails e and e.message == closed_message
    removing = Server.hosting.remove_cook(id, dish_named(di, id, "Stew").cook_id)
    expect sample.hal.send(removing) fails e and e.message == closed_message
    expect bring(sample.hal, sample.link, "Soup", 2) fails e
      and e.message == "The host has closed the list, so it's too late to join."
  })
}

test "a list needs two cooks to close" with scenarios {
  play(() => {
    ann = joined("ann")
    swap = hosted_by(ann)
    bring(ann, swap.link, "Dal", 4)
    expect swap.close() fails e and e.message == "It takes at least two cooks to swap."
  })
}

test "when a cook ticks as the host closes, just one of them succeeds" with scenarios {
  play(() => {
    sample = open_sample()
    pie = dish_named(sample.di, sample.id, "Pie")
    racers = [
      (sample.hal, Server.hosting.close(sample.id, sample.as_seen())),
      (sample.di, Server.dishes.set_tick(pie.version, sample.id, true)),
    ]

    simulate(only: [], () => {
      won = tasks.map_index(2, i => not (racers[i].0.send(racers[i].1) fails _))
      expect won[0] != won[1]
      expect won[0] == (sample.di.send(Server.swaps.one(sample.id)).stage is :closed)
      expect won[1] == (dish_named(sample.di, sample.id, "Pie").my_tick is :ticked)
    })
  })
}

test "a count is corrected only after closing, and only for a cook" with scenarios {
  play(() => {
    sample = open_sample()
    expect sample.correct("Pie", 2) fails e and e.message == "Close the list first."
    sample.close()
    sample.correct("Pie", 2)
    expect sample.cy.send(Server.dishes.list(sample.id)).map(dish => dish.brought) == [5, 4, 2, 6]
    expect sample.hal.send(Server.hosting.set_count("nobody", sample.id, Seen.of(3), 2)) fails e
      and e.kind is :not_found
  })
}

// ## Through the page

fn column(tab: BrowserTab, number: Int) -> List<Text> {
  tab.texts(css("tbody td:nth-child({number})"))
}

test "a swap with no cook, or just one, says so and can't be closed" with scenarios, test_tabs {
  play(() => {
    (hal, ann) = (joined("hal"), joined("ann"))
    swap = hosted_by(hal)
    (desk, too_few) = (swap.page_for(hal), "It takes at least two cooks to swap.")
    expect desk.is_visible("Nobody has added a dish yet.")
    expect desk.is_visible(too_few) and desk.is_disabled("Close the list")
    expect swap.page_for(hal, "dishes")
      .is_visible("There are no dishes yet. They'll appear here as cooks join.")

    bring(ann, swap.link, "Chili", 5)
    expect swap.page_for(ann).is_visible(
      "You're the first cook. Come back to tick the others' dishes once they've joined."
    )
    expect becomes_true(15s, () => desk.texts(css(".cook b")) == ["ann"])
    expect desk.is_visible(too_few) and desk.is_disabled("Close the list")
  })
}

test "the host adds a dish of his own, and still has the swap once he withdraws it"
    with scenarios, test_tabs {
  play(() => {
    sample = open_sample()
    desk = sample.page_for(sample.hal)
    desk.click("Add your own dish")
    for (field, text) in [("Dish", "Soup"), ("Portions", "2"), ("Diet", "Vegan")] {
      desk.type(field, text)
    }

    for target in ["Add my dish", "Host"] { desk.click(target) }
    expect desk.is_visible("Copy link") and not desk.is_visible("Add your own dish")
    expect column(desk, 5) == ["5 of 5", "4 of 4", "3 of 3", "3 of 6", "0 of 2"]

    for target in [css("[role=tab]", showing: "Dishes"), "Withdraw", "Withdraw my dish"] {
      desk.click(target)
    }

    expect desk.address() == "/swaps/{sample.id}?show=dishes"
    expect desk.texts(css(".dish h3")) == ["Chili", "Dal", "Pie", "Stew"]
    desk.click("Host")
    expect desk.is_visible("Add your own dish")
  })
}

test "the host sees who would go short, and closes the list" with scenarios, test_tabs {
  play(() => {
    sample = open_sample()
    (desk, di) = (sample.page_for(sample.hal), sample.page_for(sample.di))
    expect desk.texts(css(".cook b")) == ["ann", "bo", "cy", "di"]
    expect column(desk, 2) == ["5", "4", "3", "6"]
    expect column(desk, 3) == ["3 dishes", "2 dishes", "2 dishes", "1 dish"]
    expect column(desk, 4) == ["2 cooks", "3 cooks", "2 cooks", "1 cook"]
    expect column(desk, 5) == ["5 of 5", "4 of 4", "3 of 3", "3 of 6"]
    expect desk.is_visible(
      "As things stand, di will go home short, with 3 portions left on the spare table."
    )
    expect desk.is_visible("Host") and not di.is_visible("Host")

    desk.click("Close the list")
    desk.click("Close it")
    expect becomes_true(15s, () => di.is_visible("The list is closed"))
    expect di.is_disabled("We'd eat Pie from cy (dish 3)") and not di.is_visible("Edit your dish")
  })
}

test "a cook who joins while the host is deciding stops the list from closing"
    with scenarios, test_tabs {
  play(() => {
    sample = open_sample()
    desk = sample.page_for(sample.hal)
    desk.click("Close the list")
    bring(joined("ed"), sample.link, "Soup", 4)
    wait(15s)
    desk.click("Close it")
    expect desk.has_text(css("body"), "has changed since")
    expect sample.hal.send(Server.swaps.one(sample.id)).stage is :open
  })
}

test "the host counts on a slow network, and marks a cook who didn't come"
    with scenarios, test_tabs {
  play(() => {
    sample = closed_sample()
    desk = sample.page_for(sample.hal)
    desk.set_network(:late_request(2s))
    for button in [
      "One fewer from ann (dish 1)",
      "One fewer from ann (dish 1)",
      "One more from cy (dish 3)",
      "Mark di (dish 4) absent",
    ] {
      desk.click(button)
    }

    wait(30s)
    expect sample.page_for(sample.bo).texts(css(".byline"))
      == ["3 portions from ann", "4 portions from you", "4 portions from cy", "0 portions from di"]
    expect column(desk, 2) == ["5", "4", "3", "6"]
    expect column(desk, 4) == ["3 of 3", "4 of 4", "4 of 4", "0 of 0"]
    expect desk.is_visible("As things stand, every box will be full.")
    desk.click("Mark di (dish 4) present")
    expect desk.texts(css("output")) == ["3", "4", "4", "6"]
  })
}

test "a screen that's behind can't count an absent cook back in" with scenarios, test_tabs {
  play(() => {
    sample = closed_sample()
    desk = sample.page_for(sample.hal)
    desk.set_network(:offline)
    sample.correct("Stew", 0)  // on the host's other device
    desk.click("One fewer from di (dish 4)")
    desk.set_network(:ok)
    wait(15s)
    expect dish_named(sample.hal, sample.id, "Stew").brought == 0
    expect desk.has_text(css("body"), "That count has just been changed. Have another look.")
    expect desk.texts(css("output")) == ["5", "4", "3", "0"]
  })
}

test "a press changes a count just when the screen showed the saved one" (seed: u32)
    with scenarios, test_tabs {
  set_time_limit(5m)
  play(() => {
    var rng = random.new(seed), saved = [5, 4, 3, 6]
    sample = closed_sample()
    desk = sample.page_for(sample.hal)
    for _ in 0..4 {
      desk.set_network(:offline)
      changed = rng.below(4)
      saved[changed] = rng.below(7)
      sample.correct(["Chili", "Dal", "Pie", "Stew"][changed], saved[changed])

      for _ in 0..3 {
        seat = rng.below(4)
        (name, shown) = (["ann", "bo", "cy", "di"][seat], counts_on(desk)[seat])
        cook = "{name} (dish {seat + 1})"
        buttons: List<Text> = if shown == 0 {
          ["One more from {cook}", "Mark {cook} present"]
        } else {
          ["One more from {cook}", "One fewer from {cook}", "Mark {cook} absent"]
        }

        desk.click(buttons[rng.below(buttons.size)])
        if shown == saved[seat] { saved[seat] = counts_on(desk)[seat] }
      }

      desk.set_network(:ok)
      wait(15s)
      expect sample.ann.send(Server.dishes.list(sample.id)).map(dish => dish.brought) == saved
      expect counts_on(desk) == saved
    }
  })
}

fn counts_on(desk: BrowserTab) -> List<Int> {
  desk.texts(css("output")).map(text => text.to_int() else panic("a count is a number"))
}

test "the host deals once whatever the network does, and can take it back"
    with scenarios, test_tabs {
  play(() => {
    sample = closed_sample()
    desk = sample.page_for(sample.hal)
    desk.set_network(each(:ok, :lost_request(1), :lost_reply(1)))
    desk.click("Deal the boxes")
    wait(45s)
    expect desk.is_visible("18 portions arrived: 15 in boxes, and 3 on the spare table.")
    boxes =
      [1, 2, 3, 4].map(row => desk.texts(css("tbody tr:nth-child({row}) .piles span")).join(", "))
    expect boxes == ["2 × Pie, 3 × Stew", "3 × Chili, 1 × Pie", "2 × Chili, 1 × Dal", "3 × Dal"]
    expect column(desk, 3) == ["5 of 5", "4 of 4", "3 of 3", "3 of 6"]

    desk.click("Take the deal back")
    desk.click("Take it back")
    for _ in 0..3 { desk.click("One fewer from di (dish 4)") }
    desk.click("Deal the boxes")
    expect desk.has_text(css("main"), "15 portions arrived")
  })
}

test "a cook who is removed loses the swap, and can't come back by the old link"
    with scenarios, test_tabs {
  play(() => {
    sample = open_sample()
    (desk, bo) = (sample.page_for(sample.hal), sample.page_for(sample.bo))
    desk.click("Remove bo (dish 2)")
    desk.click(css("dialog button", text: "Remove"))
    expect desk.texts(css(".cook b")) == ["ann", "cy", "di"]
    expect column(desk, 3) == ["2 dishes", "1 dish", "0 dishes"]
    expect not desk.value("Invitation link").ends_with(sample.link)
    expect becomes_true(
      15s,
      () => bo.is_visible("You aren't in that swap, or it has been deleted."),
    )
    bo.visit("/join/{sample.link}")
    expect bo.is_visible("That link doesn't work any more. Ask the host for a new one.")
  })
}

// ## Cooks' numbers in the host's table

// What each row says that its cook has room for.
fn rooms_on(desk: BrowserTab) -> List<Text> {
  [1, 2, 3, 4].map(row => desk.texts(css("tbody tr:nth-child({row}) .room")).join(" "))
}

test "with room for 2, Di's box is full, and the host sees her number at every stage"
    with scenarios, test_tabs {
  play(() => {
    sample = di_has_room_for(2)
    desk = sample.page_for(sample.hal)
    expect desk.is_visible("As things stand, every box will be full.")
    steps: List<List<Text>> = [[], ["Close the list", "Close it"], ["Deal the boxes"]]
    for buttons in steps {
      for button in buttons { desk.click(button) }
      expect rooms_on(desk) == ["", "", "", "Has room for 2"]
      expect desk.texts(css(".takes.success")) == ["5 of 5", "4 of 4", "3 of 3", "2 of 2"]
      expect desk.count(css(".takes.warning")) == 0
    }

    expect desk.is_visible("18 portions arrived: 14 in boxes, and 4 on the spare table.")
  })
}

test "with room for 5, Di is short of 5 and not of 6" with scenarios, test_tabs {
  play(() => {
    sample = di_has_room_for(5)
    desk = sample.page_for(sample.hal)
    desk.click("Close the list")
    expect desk.has_text(css("dialog"), "As things stand, di will go home short,")
    desk.click("Close it")

    (way, count) = each((Way.varied, 3), (Way.fullest, 4))
    desk.click(way.label)
    desk.click("Deal the boxes")
    expect all_portions(sample)[3] == "{count} Dal" and sample.trades()[3] == (count - 3, 0)
    expect desk.texts(css(".takes.warning")) == ["{count} of 5"]
  })
}

test "the host's table goes by a count that's below her number, and still gives the number"
    with scenarios, test_tabs {
  play(() => {
    (dal, stew, takes) = each((4, 1, "1 of 1"), (4, 0, "0 of 0"), (0, 6, "0 of 2"))
    sample = di_has_room_for(2)
    sample.close()
    sample.correct("Dal", dal)
    sample.correct("Stew", stew)
    sample.deal()
    desk = sample.page_for(sample.hal)
    expect desk.texts(css(".takes"))[3] == takes and rooms_on(desk)[3] == "Has room for 2"
  })
}
