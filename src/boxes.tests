// Dealing, and the boxes that the server then sends. packing.tests has what the page shows of them.
import server/scenarios { kill, start }
import ./hosting
import ./main { play }
import ./sample_swap {
  Sample, all_portions, as_dealt, closed_sample, dealt_sample, di_has_room_for, open_sample,
  outcome_for, sample_of,
}
import ./swap_steps { Hosted, dish_named, room_of, set_room }

test "the boxes are those worked out by hand, even after a restart" with scenarios {
  play(() => {
    sample = dealt_sample()
    kill()
    start([])
    expect all_portions(sample) == as_dealt
    expect outcome_for(sample, sample.hal).packing_list is none
  })
}

test "a deal is saved once, even if the server crashes or its disk fails" with scenarios {
  play(() => {
    sample = closed_sample()
    (host, dealing) = (
      sample.hal.with_header("idempotency-key", "deal"),
      Server.hosting.deal(sample.id, sample.as_seen()),
    )
    _ = simulate(() => host.post_call(dealing))
    host.send(dealing)
    expect all_portions(sample) == as_dealt
  })
}

test "an open list isn't dealt, and nor are counts that the host hasn't seen" with scenarios {
  play(() => {
    sample = open_sample()
    dealing = Server.hosting.deal(sample.id, sample.as_seen())
    expect sample.hal.send(dealing) fails e and e.message == "Close the list first."
    expect sample.take_back() fails e and e.message == "There's no deal to take back."
    sample.close()
    sample.correct("Pie", 1)
    expect sample.hal.send(dealing) fails e and e.code == "changed_elsewhere"
    expect sample.ann.send(Server.boxes.outcome(sample.id)) is none
  })
}

test "to mend a count after dealing, the host takes the deal back" with scenarios {
  play(() => {
    sample = dealt_sample()
    packing =
      Server.boxes.set_packed(dish_named(sample.ann, sample.id, "Stew").cook_id, sample.id, 3, true)
    sample.ann.send(packing)
    expect sample.bo.send(packing) fails e and e.message.contains("isn't on your packing list")
    expect sample.correct("Dal", 0) fails e and e.message == "The boxes have already been dealt."

    sample.take_back()
    expect sample.ann.send(packing) fails e and e.message.contains("isn't on your packing list")
    sample.correct("Dal", 0)
    sample.correct("Stew", 2)
    sample.deal()
    expect all_portions(sample) == ["3 Pie, 2 Stew", "", "3 Chili", "", "2 Chili"]
    expect sample.ann.send(packing) fails e and e.message.contains("isn't on your packing list")
    expect outcome_for(sample, sample.ann).packing_list?.packed.size == 0
  })
}

// ## When a cook has a number

fn forecasts(sample: Sample) -> List<Text> {
  sample.hal.send(Server.hosting.forecasts(sample.id))
    .map(it => "{it.boxed} boxed, {it.spare} spare, short: {it.short.join(" ")}")
}

const with_room_for_two: List<Text> = [
  "1 Dal, 1 Pie, 3 Stew",
  "2 Chili, 2 Pie",
  "2 Chili, 1 Dal",
  "2 Dal",
]

test "Di has room for 2, so the others get the dal that she'd have left" with scenarios {
  play(() => {
    sample = di_has_room_for(2)
    kill()
    start([])
    expect dish_named(sample.ann, sample.id, "Stew").my_tick is :ticked
    expect forecasts(sample) == List.filled(3, "14 boxed, 4 spare, short: ")
    sample.close()
    sample.deal_by(:varied)
    expect all_portions(sample) == with_room_for_two + ["1 Chili, 3 Stew"]
    expect sample.as_seen().value.cooks.map(it => it.room) == [none, none, none, 2]
    expect sample.ann.send(Server.dishes.list(sample.id)).all(dish => dish.my_room is none)
  })
}

test "a higher count doesn't make her box bigger, and nor does dealing again" with scenarios {
  play(() => {
    sample = di_has_room_for(2)
    sample.close()
    sample.correct("Stew", 8)
    for _ in 0..2 {
      sample.deal()
      expect all_portions(sample) == with_room_for_two + ["1 Chili, 5 Stew"]
      sample.take_back()
    }
  })
}

test "a count below her number is the size of her box, and her number stays" with scenarios {
  play(() => {
    sample = di_has_room_for(2)
    sample.close()
    for (count, box) in [(1, "1 Dal"), (0, ""), (6, "2 Dal")] {
      sample.correct("Stew", count)
      expect forecasts(sample).all(it => not it.contains("di"))
      sample.deal()
      expect all_portions(sample)[3] == box and room_of(sample.di, sample.id) == 2
      sample.take_back()
    }
  })
}

test "Ann has room for 2, and Fullest boxes leaves only Di short" with scenarios {
  play(() => {
    sample = open_sample()
    set_room(sample.ann, sample.id, 2)
    expect forecasts(sample)[2] == "13 boxed, 5 spare, short: di"
    sample.close()
    sample.deal_by(:fullest)
    expect all_portions(sample) == ["1 Pie, 1 Stew", "2 Chili, 2 Pie", "3 Chili", "4 Dal", "5 Stew"]
    expect sample.trades() == [(0, 0), (0, 0), (0, 1), (1, 0)]
  })
}

test "a helper's limit is half of their number" with scenarios {
  play(() => {
    sample = sample_of([3, 2, 2, 2], [["Pie", "Stew"], ["Pie"], ["Chili"], ["Dal"]])
    set_room(sample.ann, sample.id, 2)
    way = each(Way.rounds_only, Way.varied, Way.fullest)
    sample.close()
    sample.deal_by(way)
    if way is :fullest {
      expect all_portions(sample) == ["2 Stew", "2 Pie", "2 Chili", "2 Dal", "1 Chili"]
      expect sample.trades() == [(0, 1), (1, 0), (0, 0), (0, 0)]
    } else {
      expect all_portions(sample)
        == ["1 Pie, 1 Stew", "1 Pie", "2 Chili", "2 Dal", "1 Chili, 1 Stew"]
      expect sample.trades().all(it => it == (0, 0))
    }
  })
}
