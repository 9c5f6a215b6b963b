// How a swap may change. `State.rules` holds every mutation to these. They don't use the mutations'
// helpers, so that one slip can't be in both.
import ./model { Swap }

pub fn only_host_runs_it(was: Swap, now: Swap, user_id: Str) -> Bool {
  if now.host_id != was.host_id { return false }
  user_id == was.host_id
    or (now.details == was.details
      and now.invite_code == was.invite_code
      and was.dishes.all(dish => dish.cook_id == user_id or now.dishes.has(dish)))
}

pub fn only_own_dish(was: Swap, now: Swap, user_id: Str) -> Bool {
  now.dishes.all(dish => dish.cook_id == user_id or was.dishes.has(dish))
}

pub fn has_one_dish_each(swap: Swap) -> Bool {
  every seat, dish in swap.dishes {
    every earlier in 0..seat { swap.dishes[earlier].cook_id != dish.cook_id }
  }
}
