// The host's choice of a way to deal, and what people see of the trades.
import tasks
import server/scenarios { kill, start }
import ../share/ways { Way }
import ./boxes { all_portions, outcome_for }
import ./dishes
import ./hosting
import ./main { play }
import ./sample_swap { Sample, closed_sample, dish_named, sample_of }

// Each way deals this swap differently.
fn open_pairs() -> Sample {
  sample_of([2, 2, 2, 2], [["Dal", "Stew"], ["Pie", "Stew"], ["Stew"], ["Chili", "Dal", "Pie"]])
}

fn closed_pairs() -> Sample {
  sample = open_pairs()
  sample.hal.send(Server.hosting.close(sample.id, sample.as_seen()))
  sample
}

fn pairs_dealt_by(way: Way) -> List<Text> {
  match way {
    :rounds_only => ["1 Dal", "1 Pie, 1 Stew", "1 Stew", "1 Chili, 1 Dal", "1 Chili, 1 Pie"]
    :varied => ["2 Dal", "1 Pie, 1 Stew", "1 Stew", "1 Chili, 1 Pie", "1 Chili"]
    :fullest => ["2 Dal", "2 Pie", "2 Stew", "2 Chili", ""]
  }
}

fn deal_by(sample: Sample, way: Way) {
  sample.hal.send(Server.hosting.set_way(sample.id, way))
  sample.hal.send(Server.hosting.deal(sample.id, sample.as_seen()))
}

fn chosen_way(sample: Sample) -> Way { sample.as_seen().value.way }

test "a new swap is on Varied boxes, and the host deals it each way in turn" with scenarios {
  play(() => {
    sample = closed_pairs()
    expect chosen_way(sample) == :varied
    for way in Way.all {
      deal_by(sample, way)
      kill()
      start([])
      expect all_portions(sample) == pairs_dealt_by(way)
      sample.hal.send(Server.hosting.take_back(sample.id, sample.as_seen()))
      expect chosen_way(sample) == way
    }
  })
}

test "once there's a deal, the way, the boxes and the check marks stay" with scenarios {
  play(() => {
    sample = closed_pairs()
    deal_by(sample, :fullest)
    pie = dish_named(sample.bo, sample.id, "Pie").cook_id
    sample.bo.send(Server.boxes.set_packed(pie, sample.id, 2, true))
    for way in Way.all {
      expect sample.hal.send(Server.hosting.set_way(sample.id, way)) fails e
        and e.message == "The boxes have already been dealt."
    }

    expect chosen_way(sample) == :fullest and all_portions(sample) == pairs_dealt_by(:fullest)
    expect outcome_for(sample, sample.bo).packing_list?.packed == [pie]
  })
}

test "a late allergen changes no trade" with scenarios {
  play(() => {
    sample = closed_sample()
    sample.di.send(Server.dishes.add_allergens(sample.id, [:peanuts]))
    deal_by(sample, :fullest)
    expect all_portions(sample) == ["1 Pie, 4 Stew", "2 Chili, 2 Pie", "3 Chili", "4 Dal", "2 Stew"]
    expect dish_named(sample.ann, sample.id, "Stew").warns_me
  })
}

test "a cook can't change the way, and a screen that showed another can't deal" with scenarios {
  play(() => {
    sample = closed_sample()
    picking = Server.hosting.set_way(sample.id, :rounds_only)
    expect sample.ann.send(picking) fails e and e.message == "Only the host can do that."

    laptop = sample.as_seen()
    sample.hal.send(picking)
    expect laptop.value.way == :varied and laptop.value.cooks == sample.as_seen().value.cooks
    expect sample.hal.send(Server.hosting.deal(sample.id, laptop)) fails e
      and e.code == "changed_elsewhere"
    expect sample.ann.send(Server.boxes.outcome(sample.id)) is none
  })
}

test "when the host deals on one device and picks a way on another, just one succeeds"
    with scenarios {
  play(() => {
    sample = closed_pairs()
    racers = [
      Server.hosting.deal(sample.id, sample.as_seen()),
      Server.hosting.set_way(sample.id, :fullest),
    ]

    simulate(only: [], () => {
      won = tasks.map_index(2, i => not (sample.hal.send(racers[i]) fails _))
      expect won[0] != won[1]
      expect chosen_way(sample) == if won[0] { Way.varied } else { Way.fullest }
      if won[0] { expect all_portions(sample) == pairs_dealt_by(:varied) }
    })
  })
}
