// The steps that scenes take in any swap, by calling the server as the page would.
import calls { Edit, Seen }
import test_tabs { BrowserTab }
import time
import server/scenarios { TestClient }
import ../share/food { Allergen, Batch, Recipe, Room }
import ../share/ways { Way }
import ./dishes { ListedDish }
import ./hosting { Standings }
import ./invitations
import ./swaps { Details }

// ## Starting a swap

// A scene starts on Monday, March 1, 2027, just after 09:00 UTC.
pub fn details_for(title: Str, day: Str = "2027-03-06") -> Details {
  Details { title, day: time.Date.parse(day) else panic("that isn't a date") }
}

// `link` is the code at the end of the invitation's address.
pub data NewSwap { id: Text, link: Text, host: TestClient }

pub fn hosted_by(host: TestClient, details: Details = details_for("Soup night")) -> NewSwap {
  id = host.send(Server.swaps.start(details))
  NewSwap { link: host.send(Server.invitations.code(id)), id, host }
}

// ## What a cook does

pub fn batch_of(name: Str, portions: Int) -> Batch {
  Batch { recipe: Recipe { name, diet: :vegan }, portions }
}

pub fn bring(cook: TestClient, link: Str, name: Str, portions: Int) {
  _ = cook.send(Server.invitations.accept(link, batch_of(name, portions)))
}

pub fn dish_named(viewer: TestClient, id: Str, name: Str) -> ListedDish {
  listed = viewer.send(Server.dishes.list(id))
  listed.first_where(dish => dish.batch.recipe.name == name) else panic("that isn't listed")
}

fn own_dish(cook: TestClient, id: Str) -> ListedDish {
  cook.send(Server.dishes.list(id)).first_where(dish => dish.is_mine) else panic("they don't cook")
}

pub fn tick(cook: TestClient, id: Str, names: [Str]) {
  for name in names {
    cook.send(Server.dishes.set_tick(dish_named(cook, id, name).version, id, true))
  }
}

pub fn room_of(cook: TestClient, id: Str) -> Room? { own_dish(cook, id).my_room }

pub fn set_room(cook: TestClient, id: Str, room: Room?) {
  _ = cook.send(Server.dishes.set_room(id, Edit.of(room_of(cook, id), room)))
}

// An ordinary edit, for while the list is open.
pub fn edit_allergens(cook: TestClient, id: Str, allergens: List<Allergen>) {
  was = own_dish(cook, id).batch
  var now = copy was
  now.recipe.allergens = allergens
  _ = cook.send(Server.dishes.update(id, Edit.of(was, now)))
}

pub fn add_late_allergens(cook: TestClient, id: Str, allergens: List<Allergen>) {
  cook.send(Server.dishes.add_allergens(id, allergens))
}

// ## What the host does

// Each kind of swap that scenes use gets the methods below by saying who hosts it, and what its id
// is. To call them, a file imports `Hosted`.
pub trait Hosted {
  its_host(self) -> TestClient
  its_id(self) -> Text
}

pub NewSwap is Hosted {
  fn its_host(self) -> TestClient { @host }
  fn its_id(self) -> Text { @id }
}

// What the host's screen would show now.
pub fn Hosted.as_seen(self) -> Seen<Standings> {
  Seen.of(@its_host().send(Server.hosting.standings(@its_id())))
}

pub fn Hosted.close(self) {
  @its_host().send(Server.hosting.close(@its_id(), @as_seen()))
}

pub fn Hosted.correct(self, dish: Str, count: Int) {
  listed = dish_named(@its_host(), @its_id(), dish)
  @its_host()
    .send(Server.hosting.set_count(listed.cook_id, @its_id(), Seen.of(listed.brought), count))
}

pub fn Hosted.pick_way(self, way: Way) { @its_host().send(Server.hosting.set_way(@its_id(), way)) }

pub fn Hosted.deal(self) { @its_host().send(Server.hosting.deal(@its_id(), @as_seen())) }

pub fn Hosted.deal_by(self, way: Way) {
  @pick_way(way)
  @deal()
}

pub fn Hosted.take_back(self) {
  @its_host().send(Server.hosting.take_back(@its_id(), @as_seen()))
}

// ## Looking at a swap

// With no pane, it opens at the first that this person is offered.
pub fn Hosted.page_for(self, person: TestClient, pane: Str? = none) -> BrowserTab {
  query = if pane is some(name) { "?show={name}" } else { "" }
  person.open_tab("/swaps/{@its_id()}{query}")
}

pub fn Hosted.allergens_of(self, dish: Str) -> List<Allergen> {
  dish_named(@its_host(), @its_id(), dish).batch.recipe.allergens
}

// What each box gained and exchanged.
pub fn Hosted.trades(self) -> List<(Int, Int)> {
  @as_seen().value.cooks.map(it => (it.traded.gained, it.traded.exchanged))
}
