// These tests break each rule in `State.rules` on purpose. The mutations never do, so nothing else
// would notice if a rule were weakened or removed.
import ./swaps { details_for }

fn allows(before: State, after: State, user_id: Str, role: Int = 0) -> Bool {
  var tx = saved_state.fake_tx(user_id, Moment.epoch(), role)
  saved_state.run_rules(before, after, edit tx)
  tx.broken_rule is none
}

fn holding(swap: Swap) -> State {
  var saved = State {}
  saved.save_swap("1", swap)
  saved
}

fn new_swap() -> Swap { Swap { host_id: "host", details: details_for("Soup night") } }

test "only staff can set someone else's name" {
  var named = State {}
  named.names.put("ann", "Ann")
  expect allows(State {}, named, "ann")
  expect not allows(State {}, named, "bo")
  expect allows(State {}, named, "bo", Role.staff.rank())
}

test "only its host starts or deletes a swap" {
  user_id = each("host", "ann", "")
  expect allows(State {}, holding(new_swap()), user_id) == (user_id == "host")
  expect allows(holding(new_swap()), State {}, user_id) == (user_id == "host")
}
