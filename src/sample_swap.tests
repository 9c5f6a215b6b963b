// The swap that most scenes begin from. Hal hosts it, and doesn't cook.
//
//   Cook  Dish   Portions  Ticks
//   Ann   Chili  5         Dal, Pie, Stew
//   Bo    Dal    4         Chili, Pie
//   Cy    Pie    3         Chili, Dal
//   Di    Stew   6         Dal
import calls { Edit, Seen }
import test_tabs { BrowserTab }
import server/scenarios { TestClient }
import ../share/food { Room }
import ./account { joined }
import ./dishes { ListedDish }
import ./hosting { Standings }
import ./invitations { bring, hosted_by }

pub data Sample {
  id: Text,
  link: Text,
  hal: TestClient,
  ann: TestClient,
  bo: TestClient,
  cy: TestClient,
  di: TestClient,
}

pub fn open_sample() -> Sample {
  sample_of([5, 4, 3, 6], [["Dal", "Pie", "Stew"], ["Chili", "Pie"], ["Chili", "Dal"], ["Dal"]])
}

// The same people and dishes, with other portions and ticks.
pub fn sample_of(portions: [Int], ticks: List<List<Text>>) -> Sample {
  hal = joined("hal")
  (id, link) = hosted_by(hal)
  (ann, bo, cy, di) = (joined("ann"), joined("bo"), joined("cy"), joined("di"))
  bring(ann, link, "Chili", portions[0])
  bring(bo, link, "Dal", portions[1])
  bring(cy, link, "Pie", portions[2])
  bring(di, link, "Stew", portions[3])
  for seat, cook in [ann, bo, cy, di] { tick(cook, id, ticks[seat].map(name => name[..])) }
  Sample { id, link, hal, ann, bo, cy, di }
}

pub fn closed_sample() -> Sample {
  sample = open_sample()
  sample.close()
  sample
}

// The sample's deal, by hand. Each round starts one cook further on.
//   1  Ann: Stew  Bo: Chili  Cy: Chili  Di: Dal
//   2  Bo: Pie    Cy: Dal    Di: Dal    Ann: Pie
//   3  Cy: Chili  Di: Dal    Ann: Stew  Bo: Chili
//   4  Ann: Pie   Bo: Chili
//   5  Ann: Stew
// Varied boxes allows no trade after that.
pub fn dealt_sample() -> Sample {
  sample = closed_sample()
  sample.deal()
  sample
}

// What the host's screen would show now.
pub fn seen_by(host: TestClient, id: Str) -> Seen<Standings> {
  Seen.of(host.send(Server.hosting.standings(id)))
}

pub fn Sample.as_seen(self) -> Seen<Standings> { seen_by(@hal, @id) }

pub fn Sample.close(self) { @hal.send(Server.hosting.close(@id, @as_seen())) }
pub fn Sample.deal(self) { @hal.send(Server.hosting.deal(@id, @as_seen())) }
pub fn Sample.take_back(self) { @hal.send(Server.hosting.take_back(@id, @as_seen())) }

pub fn Sample.correct(self, dish: Str, count: Int) {
  listed = dish_named(@hal, @id, dish)
  @hal.send(Server.hosting.set_count(listed.cook_id, @id, Seen.of(listed.brought), count))
}

pub fn dish_named(viewer: TestClient, id: Str, name: Str) -> ListedDish {
  listed = viewer.send(Server.dishes.list(id))
  listed.first_where(dish => dish.batch.recipe.name == name) else panic("that isn't listed")
}

pub fn tick(cook: TestClient, id: Str, names: [Str]) {
  for name in names {
    cook.send(Server.dishes.set_tick(dish_named(cook, id, name).version, id, true))
  }
}

pub fn room_of(cook: TestClient, id: Str) -> Room? {
  cook.send(Server.dishes.list(id)).first_where(dish => dish.is_mine)?.my_room
}

pub fn set_room(cook: TestClient, id: Str, room: Room?) {
  _ = cook.send(Server.dishes.set_room(id, Edit.of(room_of(cook, id), room)))
}

pub fn Sample.page_for(self, person: TestClient) -> BrowserTab { person.open_tab("/swaps/{@id}") }
