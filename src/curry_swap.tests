// A small swap, for the scenes about allergens and names. Hal hosts it, and doesn't cook.
//
//   Cook  Dish   Allergens  Portions  Ticks
//   Ann   Curry  none       2         Soup
//   Bob   Chili  dairy      2         Curry
//   Cat   Soup   none       2         Chili
import server/scenarios { TestClient }
import ./account { joined }
import ./invitations
import ./swap_steps { Hosted, NewSwap, batch_of, bring, hosted_by, tick }

pub data CurrySwap {
  id: Text,
  link: Text,
  hal: TestClient,
  ann: TestClient,
  bob: TestClient,
  cat: TestClient,
}

pub CurrySwap is Hosted {
  fn its_host(self) -> TestClient { @hal }
  fn its_id(self) -> Text { @id }
}

pub fn CurrySwap.everyone(self) -> List<TestClient> { [@hal, @ann, @bob, @cat] }

pub fn open_curry_swap() -> CurrySwap {
  (hal, ann, bob, cat) = (joined("Hal"), joined("Ann"), joined("Bob"), joined("Cat"))
  NewSwap { id, link, .. } = hosted_by(hal)
  var chili = batch_of("Chili", 2)
  chili.recipe.allergens = [:dairy]
  bring(ann, link, "Curry", 2)
  _ = bob.send(Server.invitations.accept(link, chili))
  bring(cat, link, "Soup", 2)
  tick(ann, id, ["Soup"])
  tick(bob, id, ["Curry"])
  tick(cat, id, ["Chili"])
  CurrySwap { id, link, hal, ann, bob, cat }
}
