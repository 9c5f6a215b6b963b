// A small swap, for the scenes about allergens and names. Hal hosts it, and doesn't cook.
//
//   Cook  Dish   Allergens  Portions  Ticks
//   Ann   Curry  none       2         Soup
//   Bob   Chili  dairy      2         Curry
//   Cat   Soup   none       2         Chili
import calls { Edit, Seen }
import test_tabs { BrowserTab }
import server/scenarios { TestClient }
import ../share/food { Allergen }
import ./account { joined }
import ./dishes
import ./hosting
import ./invitations { batch_of, bring, hosted_by }
import ./sample_swap { dish_named, seen_by, tick }

pub data CurrySwap {
  id: Text,
  link: Text,
  hal: TestClient,
  ann: TestClient,
  bob: TestClient,
  cat: TestClient,
}

pub fn open_curry_swap() -> CurrySwap {
  (hal, ann, bob, cat) = (joined("Hal"), joined("Ann"), joined("Bob"), joined("Cat"))
  (id, link) = hosted_by(hal)
  var chili = batch_of("Chili", 2)
  chili.recipe.allergens = [:dairy]
  bring(ann, link, "Curry", 2)
  _ = bob.send(Server.invitations.accept(link, chili))
  bring(cat, link, "Soup", 2)
  tick(ann, id, ["Soup"])
  tick(bob, id, ["Curry"])
  tick(cat, id, ["Chili"])
  CurrySwap { id, link, hal, ann, bob, cat }
}

// An ordinary edit, as Ann would make while the list is open.
pub fn CurrySwap.edit_curry(self, allergens: List<Allergen>) {
  was = dish_named(@ann, @id, "Curry").batch
  var now = copy was
  now.recipe.allergens = allergens
  _ = @ann.send(Server.dishes.update(@id, Edit.of(was, now)))
}

pub fn CurrySwap.close(self) { @hal.send(Server.hosting.close(@id, seen_by(@hal, @id))) }
pub fn CurrySwap.deal(self) { @hal.send(Server.hosting.deal(@id, seen_by(@hal, @id))) }
pub fn CurrySwap.take_back(self) { @hal.send(Server.hosting.take_back(@id, seen_by(@hal, @id))) }

// With three portions, a deal leaves one spare.
pub fn CurrySwap.count_a_third_curry(self) {
  @hal.send(Server.hosting.set_count(dish_named(@hal, @id, "Curry").cook_id, @id, Seen.of(2), 3))
}

pub fn CurrySwap.page_for(self, person: TestClient, pane: Str) -> BrowserTab {
  person.open_tab("/swaps/{@id}?show={pane}")
}
