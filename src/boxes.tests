import server/scenarios { TestClient, kill, start }
import ./hosting
import ./main { play }
import ./sample_swap { Sample, closed_sample, dealt_sample, dish_named, open_sample }

fn outcome_for(sample: Sample, person: TestClient) -> Outcome {
  person.send(Server.boxes.outcome(sample.id)) else panic("it hasn't been dealt")
}

fn describe(piles: [Pile]) -> Text {
  piles.map(pile => "{pile.count} {pile.dish.batch.recipe.name}").join(", ")
}

// Ann's, Bo's, Cy's and Di's boxes, and then the spare table.
fn all_portions(sample: Sample) -> List<Text> {
  cooks = [sample.ann, sample.bo, sample.cy, sample.di]
  boxes = cooks.map(cook => describe(outcome_for(sample, cook).packing_list?.piles else []))
  boxes + [describe(outcome_for(sample, sample.hal).spare)]
}

const as_dealt: List<Text> = [
  "2 Pie, 3 Stew", "3 Chili, 1 Pie", "2 Chili, 1 Dal", "3 Dal", "3 Stew",
]

test "the boxes are those worked out by hand, even after a restart" with scenarios {
  play(() => {
    sample = dealt_sample()
    kill()
    start([])
    expect all_portions(sample) == as_dealt
    expect outcome_for(sample, sample.hal).packing_list is none
  })
}

test "a deal is saved once, even if the server crashes or its disk fails" with scenarios {
  play(() => {
    sample = closed_sample()
    (host, dealing) = (
      sample.hal.with_header("idempotency-key", "deal"),
      Server.hosting.deal(sample.id, sample.as_seen()),
    )
    _ = simulate(() => host.post_call(dealing))
    host.send(dealing)
    expect all_portions(sample) == as_dealt
  })
}

test "an open list isn't dealt, and nor are counts that the host hasn't seen" with scenarios {
  play(() => {
    sample = open_sample()
    dealing = Server.hosting.deal(sample.id, sample.as_seen())
    expect sample.hal.send(dealing) fails e and e.message == "Close the list first."
    expect sample.hal.send(Server.hosting.take_back(sample.id, sample.as_seen())) fails e
      and e.message == "There's no deal to take back."
    sample.hal.send(Server.hosting.close(sample.id, sample.as_seen()))
    sample.correct("Pie", 1)
    expect sample.hal.send(dealing) fails e and e.code == "changed_elsewhere"
    expect sample.ann.send(Server.boxes.outcome(sample.id)) is none
  })
}

test "to mend a count after dealing, the host takes the deal back" with scenarios {
  play(() => {
    sample = dealt_sample()
    packing =
      Server.boxes.set_packed(dish_named(sample.ann, sample.id, "Stew").cook_id, sample.id, 3, true)
    sample.ann.send(packing)
    expect sample.bo.send(packing) fails e and e.message.contains("isn't on your packing list")
    expect sample.correct("Dal", 0) fails e and e.message == "The boxes have already been dealt."

    sample.hal.send(Server.hosting.take_back(sample.id, sample.as_seen()))
    expect sample.ann.send(packing) fails e and e.message.contains("isn't on your packing list")
    sample.correct("Dal", 0)
    sample.correct("Stew", 2)
    sample.hal.send(Server.hosting.deal(sample.id, sample.as_seen()))
    expect all_portions(sample) == ["3 Pie, 2 Stew", "", "3 Chili", "", "2 Chili"]
    expect sample.ann.send(packing) fails e and e.message.contains("isn't on your packing list")
    expect outcome_for(sample, sample.ann).packing_list?.packed.size == 0
  })
}
