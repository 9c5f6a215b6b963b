// The dishes on a swap's list, and what each cook chooses.
import calls { Edit }
import server/backend { Tx, User }
import ../share/food { Allergen, Batch, Room }
import ./access
import ./account
import ./model { Cook, Swap }
import ./state { State }
import ./swap_rules

// A tick has lapsed if the dish has changed since.
pub type Tick = unticked | ticked | lapsed

// `number` is its place on the list, from 1.
pub data ListedDish {
  key cook_id: Text,
  number: Int,
  cook: Text,
  batch: Batch,
  late_allergens: List<Allergen>,  // those of the recipe's that were added after closing
  brought: Int,
  version: Text,
  is_mine: Bool,
  my_room: Room?,  // only on their own dish
  my_tick: Tick,
}

pub fn all_listed(db: State, user: User, swap: Swap) -> List<ListedDish> {
  List.filled_by(swap.cooks.size, seat => listed(db, user, swap, seat))
}

fn listed(db: State, user: User, swap: Swap, seat: Int) -> ListedDish {
  cook = swap.cooks[seat]
  ListedDish {
    cook_id: cook.id,
    number: seat + 1,
    cook: account.name_of(db, cook.id),
    batch: cook.batch,
    late_allergens: cook.late_allergens,
    brought: swap.brought_by(cook),
    version: cook.version,
    is_mine: cook.id == user.id,
    my_room: if cook.id == user.id { cook.room } else { none },
    my_tick: tick_for(swap, user.id, cook),
  }
}

fn tick_for(swap: Swap, eater_id: Str, cook: Cook) -> Tick {
  eater = swap.cooks[swap.seat_of(eater_id) else return :unticked]
  if eater.has_ticked(cook) { return :ticked }
  if eater.ticks.has(cook.id) { :lapsed } else { :unticked }
}

// Whether this cook still can and should tick: they've ticked nothing, or a tick has lapsed.
pub fn needs_ticks(swap: Swap, eater_id: Str) -> Bool {
  if swap.stage is not :open or swap.cooks.size < 2 or not swap.has_cook(eater_id) { return false }
  ticks = swap.cooks.map(cook => tick_for(swap, eater_id, cook))
  ticks.has(:lapsed) or not ticks.has(:ticked)
}

export query list(user: User, db: State, id: Text) -> List<ListedDish> {
  claim succeeds == (db.saved_swap(id) is some(saved) and access.takes_part(user.id, saved))

  // Each version comes with its own recipe, and shows as ticked just when the deal would count it.
  // Its late allergens are a warning to everyone in the swap.
  claim if succeeds and db.saved_swap(id) is some(saved) {
    result.size == saved.cooks.size and every seat, dish in result {
      cook = saved.cooks[seat]
      is_ticked =
        saved.seat_of(user.id) is some(own) and saved.cooks[own].ticks.get(cook.id) == cook.version
      dish.version == cook.version
        and dish.batch == cook.batch
        and dish.my_room == (if cook.id == user.id { cook.room } else { none })
        and (dish.my_tick is :ticked) == is_ticked
        and dish.late_allergens == cook.late_allergens
    }
  }

  all_listed(db, user, access.as_member(db, user, id))
}

// The dish goes by its version, so that nobody ticks a recipe that their screen hasn't shown them.
export mutation set_tick(user: User, edit db: State, version: Text, id: Text, is_ticked: Bool) {
  // The rules go by the ticks that are saved, and this goes by what the cook asked for.
  claim if succeeds {
    db.saved_swap(id) is some(saved) and any eater in saved.cooks {
      eater.id == user.id and any cook in saved.cooks {
        cook.version == version and (eater.ticks.get(cook.id) == version) == is_ticked
      }
    }
  }

  var (swap, seat) = access.as_cook(db, user, id)
  swap.check_open()
  cook = swap.cooks.first_where(it => it.version == version)
    else fail calls.invalid("That dish has just been changed or withdrawn. Have another look.")
  if cook.id == user.id { fail calls.invalid("You can't tick your own dish.") }

  edit ticks = swap.cooks[seat].ticks
  if is_ticked { ticks[cook.id] = version } else { _ = ticks.swap_remove(cook.id) }
  db.save_swap(id, swap)
}

// None clears the number.
export mutation set_room(user: User, edit db: State, id: Text, change: Edit<Room?>) -> Room? {
  // What the cook asked for is saved, and nothing else changes, so their dish keeps its ticks.
  claim if succeeds and (old db).saved_swap(id) is some(was) {
    was.seat_of(user.id) is some(own)
      and change.over(was.cooks[own].room) returns asked
      and result == asked
      and db.saved_swap(id) is some(now)
      and identical(now, Swap { ..was, cooks: now.cooks })
      and identical(now.cooks, was.cooks.with_item_at(own, Cook { ..was.cooks[own], room: asked }))
  }

  // While the list is open, any number up to their promise is accepted, and so is clearing it.
  claim if (old db).saved_swap(id) is some(was)
      and was.seat_of(user.id) is some(own)
      and change.over(was.cooks[own].room) returns asked {
    succeeds == (was.stage is :open and (asked else 1) <= was.cooks[own].batch.portions)
  }

  var (swap, seat) = access.as_cook(db, user, id)
  if swap.stage is not :open {
    fail calls.invalid("The host has closed the list, so what you have room for can't change.")
  }

  edit cook = swap.cooks[seat]
  room = change.over(cook.room)
  if room is some(most) and most > cook.batch.portions {
    fail calls.invalid("That's more than the {cook.batch.portions} that you're bringing.")
  }

  cook.room = room
  db.save_swap(id, swap)
  room
}

export mutation update(
  user: User,
  edit db: State,
  edit tx: Tx,
  id: Text,
  change: Edit<Batch>,
) -> Batch {
  var (swap, seat) = access.as_cook(db, user, id)
  swap.check_open()
  edit cook = swap.cooks[seat]
  batch = change.over(cook.batch)
  if cook.room is some(room) and room > batch.portions {
    fail calls.invalid(
      "You've said that you have room for {room}. To bring fewer, lower or clear that first.",
      field: "portions",
    )
  }

  if not batch.recipe.is_same_as(cook.batch.recipe) { cook.version = tx.new_id() }
  cook.batch = batch
  db.save_swap(id, swap)
  batch
}

// The one change that a dish can have once the list is closed.
export mutation add_allergens(user: User, edit db: State, id: Text, allergens: List<Allergen>) {
  // Nothing stops a cook on a closed list from saying what's in their dish.
  claim succeeds
    == ((old db).saved_swap(id) is some(was) and was.stage is not :open and was.has_cook(user.id))

  // Their dish gains just what they asked for.
  claim if succeeds and (old db).saved_swap(id) is some(was) and was.seat_of(user.id) is some(own) {
    db.saved_swap(id)?.cooks.get(own) is some(cook) and every allergen: Allergen {
      cook.batch.recipe.allergens.has(allergen)
        == (allergens.has(allergen) or was.cooks[own].batch.recipe.allergens.has(allergen))
    }
  }

  // No portion moves, no check mark is cleared, and a later deal has the same to go by.
  claim if succeeds and (old db).saved_swap(id) is some(was) {
    db.saved_swap(id) is some(now)
      and identical(now, Swap { ..was, cooks: now.cooks })
      and now.entries() == was.entries()
  }

  var (swap, seat) = access.as_cook(db, user, id)
  if swap.stage is :open {
    fail calls.invalid("The list is still open, so edit your dish instead.")
  }

  spec before = swap
  swap.cooks[seat].add_late_allergens(allergens)
  proof swap_rules.closed_list_keeps_its_entries(before, swap)
  db.save_swap(id, swap)
}

export mutation withdraw(user: User, edit db: State, id: Text) {
  var (swap, seat) = access.as_cook(db, user, id)
  swap.check_open()
  _ = swap.cooks.remove(seat)
  db.save_swap(id, swap)
}
