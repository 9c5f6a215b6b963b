import calls { Edit }
import tasks
import server/scenarios
import ./account { joined }
import ./invitations { batch_of, bring, hosted_by }
import ./main { play }
import ./sample_swap { closed_sample, dish_named, open_sample, tick }
import ./dishes
import ./swaps

const closed_message = "The host has closed the list, so dishes and ticks can't change."

test "once the list is closed, no choice can change" with scenarios {
  play(() => {
    sample = closed_sample()
    (id, di) = (sample.id, sample.di)
    for call in [
      Server.dishes.set_tick(dish_named(di, id, "Pie").version, id, true),
      Server.dishes.set_tick(dish_named(di, id, "Dal").version, id, false),
      Server.dishes.withdraw(id),
    ] {
      expect di.send(call) fails e and e.message == closed_message
    }

    more_stew = Edit.of(batch_of("Stew", 6), batch_of("Stew", 7))
    expect di.send(Server.dishes.update(id, more_stew)) fails e and e.message == closed_message
    expect bring(sample.hal, sample.link, "Soup", 2) fails e
      and e.message == "The host has closed the list, so it's too late to join."
  })
}

test "a list needs two cooks to close" with scenarios {
  play(() => {
    ann = joined("ann")
    (id, link) = hosted_by(ann)
    bring(ann, link, "Dal", 4)
    expect ann.send(
      Server.hosting.close(id, Seen.of(ann.send(Server.hosting.standings(id))))
    ) fails e and e.message == "It takes at least two cooks to swap."
  })
}

test "when a cook ticks as the host closes, just one of them succeeds" with scenarios {
  play(() => {
    sample = open_sample()
    pie = dish_named(sample.di, sample.id, "Pie")
    racers = [
      (sample.hal, Server.hosting.close(sample.id, sample.as_seen())),
      (sample.di, Server.dishes.set_tick(pie.version, sample.id, true)),
    ]

    simulate(only: [], () => {
      won = tasks.map_index(2, i => not (racers[i].0.send(racers[i].1) fails _))
      expect won[0] != won[1]
      expect won[0] == (sample.di.send(Server.swaps.one(sample.id)).stage is :closed)
      expect won[1] == (dish_named(sample.di, sample.id, "Pie").my_tick is :ticked)
    })
  })
}

test "a count is corrected only after closing, and only for a cook" with scenarios {
  play(() => {
    sample = open_sample()
    expect sample.correct("Pie", 2) fails e and e.message == "Close the list first."
    sample.hal.send(Server.hosting.close(sample.id, sample.as_seen()))
    sample.correct("Pie", 2)
    expect sample.cy.send(Server.dishes.list(sample.id)).map(dish => dish.brought) == [5, 4, 2, 6]
    expect sample.hal.send(Server.hosting.set_count("nobody", sample.id, 2)) fails e
      and e.kind is :not_found
  })
}
