// The rules about one swap, to which state.stet holds every change.
import ../share/food { Allergen }
import ./dealing
import ./model { Cook, Swap, max_cooks }
import ./trading

pub fn only_host_runs_it(was: Swap, now: Swap, user_id: Str) -> Bool {
  if now.host_id != was.host_id { return false }
  user_id == was.host_id
    or (now.details == was.details
      and now.invite_code == was.invite_code
      and now.stage == was.stage
      and now.counts == was.counts
      and now.way == was.way
      and was.cooks.all(cook => cook.id == user_id or now.cooks.has(cook)))
}

pub fn only_own_choices(was: Swap, now: Swap, user_id: Str) -> Bool {
  now.cooks.all(cook => cook.id == user_id or was.cooks.has(cook))
}

pub fn newcomers_have_the_link(was: Swap, now: Swap) -> Bool {
  now.cooks.all(cook => was.has_cook(cook.id) or cook.joined_with == was.invite_code)
}

pub fn does_not_overfill(was: Swap, now: Swap) -> Bool {
  now.cooks.size <= max(max_cooks, was.cooks.size)
}

// The list's order is the order of turns, so those who stay keep it, and a newcomer goes last.
pub fn keeps_the_order(was: Swap, now: Swap) -> Bool {
  nobody_moved = every seat, cook in now.cooks { was.cooks.get(seat)?.id == cook.id }
  nobody_moved or every seat in 1..now.cooks.size {
    cook = now.cooks[seat]
    not was.has_cook(cook.id) or is_listed_before(was, now.cooks[seat - 1].id, cook.id)
  }
}

fn is_listed_before(swap: Swap, first_id: Str, second_id: Str) -> Bool {
  any seat, cook in swap.cooks {
    cook.id == second_id and any earlier in 0..seat { swap.cooks[earlier].id == first_id }
  }
}

pub fn closing_is_final(was: Swap, now: Swap) -> Bool {
  if was.stage is :open { return true }
  now.stage is not :open
    and now.cooks.size == was.cooks.size
    and every seat, cook in now.cooks { only_gains_allergens(was.cooks[seat], cook) }
}

fn only_gains_allergens(was: Cook, now: Cook) -> Bool {
  (had, has) = (was.batch.recipe.allergens, now.batch.recipe.allergens)
  var expected = Cook { ..was, late_allergens: now.late_allergens }
  expected.batch.recipe.allergens = has
  now == expected and had.all(it => has.has(it))
}

// Only a new count can change what a deal goes by, once the list is closed.
pub proof fn closed_list_keeps_its_entries(was: Swap, now: Swap) {
  require was.stage is not :open and closing_is_final(was, now) and now.counts == was.counts
  claim now.entries() == was.entries()

  prove every seat, cook in now.cooks {
    earlier = was.cooks[seat]
    cook.id == earlier.id and cook.version == earlier.version and cook.ticks == earlier.ticks
  }

  prove every eater in 0..now.cooks.size {
    every seat in 0..now.cooks.size {
      was.cooks[eater].has_ticked(was.cooks[seat]) == now.cooks[eater].has_ticked(now.cooks[seat])
    }
  }

  prove every eater, cook in now.cooks {
    now.seats_ticked_by(cook) == was.seats_ticked_by(was.cooks[eater])
  } by {
    filter_same(
      range_list(0, was.cooks.size),
      seat => was.cooks[eater].has_ticked(was.cooks[seat]),
      seat => cook.has_ticked(now.cooks[seat]),
    )
  }

  prove every eater, cook in now.cooks { now.entries()[eater].ticked == now.seats_ticked_by(cook) }
  prove every eater, cook in was.cooks { was.entries()[eater].ticked == was.seats_ticked_by(cook) }
}

pub fn marks_late_allergens(was: Swap, now: Swap) -> Bool {
  was.stage is :open or every seat, cook in now.cooks {
    was.cooks.get(seat) is some(earlier) and Allergen.all.all(it => {
      is_new = cook.batch.recipe.allergens.has(it) and not earlier.batch.recipe.allergens.has(it)
      cook.late_allergens.has(it) == (is_new or earlier.late_allergens.has(it))
    })
  }
}

pub fn closes_with_two_cooks(was: Swap, now: Swap) -> Bool {
  was.stage is not :open or now.stage is :open or now.cooks.size >= 2
}

pub fn is_counted_in_time(was: Swap, now: Swap) -> Bool {
  was.stage is :closed or now.counts == was.counts
}

// This covers the change that takes a deal back, too.
pub fn deal_keeps_its_way(was: Swap, now: Swap) -> Bool {
  was.stage is not :dealt(_) or now.way == was.way
}

// A tick is for one version, so this keeps it from carrying over to some other food.
pub fn versions_keep_their_recipe(was: Swap, now: Swap) -> Bool {
  // From then on, `closing_is_final` says what may change.
  if was.stage is not :open { return true }
  was.cooks.all(earlier => {
    now.cooks.all(cook => {
      cook.version != earlier.version or cook.batch.recipe.is_same_as(earlier.batch.recipe)
    })
  })
}

// A lapsed tick is kept, so it would count again if its dish were given the old version back.
pub fn new_versions_start_unticked(was: Swap, now: Swap) -> Bool {
  now.cooks.all(cook => {
    was.cooks.any(earlier => earlier.id == cook.id and earlier.version == cook.version)
      or now.cooks.all(eater => eater.ticks.get(cook.id) != cook.version)
  })
}

pub fn removal_replaces_the_link(was: Swap, now: Swap, user_id: Str) -> Bool {
  now.invite_code != was.invite_code
    or was.cooks.all(cook => cook.id == user_id or now.has_cook(cook.id))
}

pub fn only_own_packing(was: Swap, now: Swap, user_id: Str) -> Bool {
  is_taken_back = was.stage is :dealt(_) and now.stage is not :dealt(_)
  if is_taken_back { return now.packed.size == 0 }
  was.packed.all((cook_id, marks) => cook_id == user_id or now.packed.get(cook_id) == marks)
    and now.packed.all((cook_id, _) => cook_id == user_id or was.packed.has(cook_id))
}

// Taking a deal back clears its marks, so with this rule a new deal begins with none.
pub fn is_packed_after_dealing(was: Swap, now: Swap) -> Bool {
  was.stage is :dealt(_) or now.packed == was.packed
}

// This carries all that's proved of `trading.deal` over to the deal that's saved.
pub fn is_dealt_by_its_way(was: Swap, now: Swap) -> Bool {
  :dealt(deal) = now.stage else return true
  match was.stage {
    :open => false
    :closed => deal == trading.deal(now.entries(), now.way)
    :dealt(earlier) => deal == earlier
  }
}

pub fn has_one_dish_each(swap: Swap) -> Bool {
  every seat, cook in swap.cooks {
    every earlier in 0..seat { swap.cooks[earlier].id != cook.id }
  }
}

pub fn lists_late_allergens(swap: Swap) -> Bool {
  swap.cooks.all(cook => {
    cook.late_allergens.all(it => swap.stage is not :open and cook.batch.recipe.allergens.has(it))
  })
}

pub fn rooms_are_within_promises(swap: Swap) -> Bool {
  swap.cooks.all(cook => cook.room is not some(room) or room <= cook.batch.portions)
}

pub fn is_dealt_fairly(swap: Swap) -> Bool {
  swap.stage is not :dealt(deal) or dealing.is_fair(swap.entries(), deal)
}

pub fn is_dealt_completely(swap: Swap) -> Bool {
  swap.stage is not :dealt(deal) or dealing.is_complete(swap.entries(), deal)
}
