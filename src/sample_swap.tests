// The swap that most scenes begin from. Hal hosts it, and doesn't cook.
//
//   Cook  Dish   Portions  Ticks
//   Ann   Chili  5         Dal, Pie, Stew
//   Bo    Dal    4         Chili, Pie
//   Cy    Pie    3         Chili, Dal
//   Di    Stew   6         Dal
import server/scenarios { TestClient }
import ../share/food { Room }
import ./account { joined }
import ./boxes { Outcome, Pile }
import ./swap_steps { Hosted, NewSwap, bring, hosted_by, set_room, tick }

pub data Sample {
  id: Text,
  link: Text,
  hal: TestClient,
  ann: TestClient,
  bo: TestClient,
  cy: TestClient,
  di: TestClient,
}

pub Sample is Hosted {
  fn its_host(self) -> TestClient { @hal }
  fn its_id(self) -> Text { @id }
}

pub fn Sample.everyone(self) -> List<TestClient> { [@hal, @ann, @bo, @cy, @di] }

pub fn open_sample() -> Sample {
  sample_of([5, 4, 3, 6], [["Dal", "Pie", "Stew"], ["Chili", "Pie"], ["Chili", "Dal"], ["Dal"]])
}

// The same people and dishes, with other portions and ticks.
pub fn sample_of(portions: [Int], ticks: List<List<Text>>) -> Sample {
  hal = joined("hal")
  NewSwap { id, link, .. } = hosted_by(hal)
  (ann, bo, cy, di) = (joined("ann"), joined("bo"), joined("cy"), joined("di"))
  bring(ann, link, "Chili", portions[0])
  bring(bo, link, "Dal", portions[1])
  bring(cy, link, "Pie", portions[2])
  bring(di, link, "Stew", portions[3])
  for seat, cook in [ann, bo, cy, di] { tick(cook, id, ticks[seat].map(name => name[..])) }
  Sample { id, link, hal, ann, bo, cy, di }
}

pub fn di_has_room_for(room: Room) -> Sample {
  sample = open_sample()
  set_room(sample.di, sample.id, room)
  sample
}

pub fn closed_sample() -> Sample {
  sample = open_sample()
  sample.close()
  sample
}

// The sample's deal, by hand. Each round starts one cook further on.
//   1  Ann: Stew  Bo: Chili  Cy: Chili  Di: Dal
//   2  Bo: Pie    Cy: Dal    Di: Dal    Ann: Pie
//   3  Cy: Chili  Di: Dal    Ann: Stew  Bo: Chili
//   4  Ann: Pie   Bo: Chili
//   5  Ann: Stew
// Varied boxes allows no trade after that.
pub fn dealt_sample() -> Sample {
  sample = closed_sample()
  sample.deal()
  sample
}

pub const as_dealt: List<Text> = [
  "2 Pie, 3 Stew", "3 Chili, 1 Pie", "2 Chili, 1 Dal", "3 Dal", "3 Stew",
]

pub fn outcome_for(sample: Sample, person: TestClient) -> Outcome {
  person.send(Server.boxes.outcome(sample.id)) else panic("it hasn't been dealt")
}

fn describe(piles: [Pile]) -> Text {
  piles.map(pile => "{pile.count} {pile.dish.batch.recipe.name}").join(", ")
}

// Ann's, Bo's, Cy's and Di's boxes, and then the spare table.
pub fn all_portions(sample: Sample) -> List<Text> {
  cooks = [sample.ann, sample.bo, sample.cy, sample.di]
  boxes = cooks.map(cook => describe(outcome_for(sample, cook).packing_list?.piles else []))
  boxes + [describe(outcome_for(sample, sample.hal).spare)]
}
