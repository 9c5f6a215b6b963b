// These tests break each rule in `State.rules` on purpose. The mutations never do, so nothing else
// would notice if a rule were weakened or removed.
import ../share/food { Room }
import ../share/ways { Way }
import ./dealing { Deal }
import ./model { Cook }
import ./swap_steps { batch_of, details_for }
import ./trading

fn allows(before: State, after: State, user_id: Str, role: Int = 0) -> Bool {
  var tx = saved_state.fake_tx(user_id, Moment.epoch(), role)
  saved_state.run_rules(before, after, edit tx)
  tx.broken_rule is none
}

fn holding(swap: Swap) -> State {
  var saved = State {}
  saved.save_swap("1", swap)
  saved
}

fn new_swap() -> Swap {
  Swap { host_id: "host", details: details_for("Soup night"), invite_code: "code" }
}

test "only staff can set someone else's name" {
  var named = State {}
  named.names.put("ann", "Ann")
  expect allows(State {}, named, "ann")
  expect not allows(State {}, named, "bo")
  expect allows(State {}, named, "bo", Role.staff.rank())
}

test "only its host starts or deletes a swap" {
  user_id = each("host", "ann", "")
  expect allows(State {}, holding(new_swap()), user_id) == (user_id == "host")
  expect allows(holding(new_swap()), State {}, user_id) == (user_id == "host")
}

test "nobody hosts too many swaps" {
  hosted = each(199, 200, 201)
  var before = State {}
  for number in 0..hosted {
    before.add_swap("{number}", Swap { ..new_swap(), invite_code: "{number}" })
  }

  for host_id in ["host", "ann"] {
    var after = copy before
    after.add_swap("new", Swap { ..new_swap(), host_id })
    expect allows(before, after, host_id) == (hosted == 199 or host_id == "ann")
  }

  var relinked = copy before
  relinked.save_swap("0", new_swap())
  expect allows(before, relinked, "host")
}

fn cook_called(cook_id: Str) -> Cook {
  Cook { id: cook_id, version: "{cook_id}-1", batch: batch_of("Soup", 2), joined_with: "code" }
}

fn open_swap() -> Swap {
  Swap { ..new_swap(), cooks: [cook_called("ann"), cook_called("bo")] }
}

fn closed_swap() -> Swap { Swap { ..open_swap(), stage: :closed } }

// Ann has ticked Bo's dish, and has both portions of it. Hers are spare.
fn dealt_swap() -> Swap {
  var swap = open_swap()
  swap.cooks[0].ticks["bo"] = "bo-1"
  swap.stage = :dealt(Deal { boxes: [[1, 1], []], spare: [2, 0] })
  swap.packed["ann"] = ["bo"]
  swap
}

// Lists those whom the rules would let make this edit. Cy isn't in the swap, and "" is a job.
fn who_may(was: Swap, make_edit: fn(edit Swap)) -> List<Text> {
  var now = copy was
  make_edit(edit now)
  people: List<Text> = ["host", "ann", "bo", "cy", ""]
  people.filter(user_id => allows(holding(was), holding(now), user_id))
}

fn remove_with_new_link(edit swap: Swap, seat: Int) {
  _ = swap.cooks.remove(seat)
  swap.invite_code = "new code"
}

test "only its host runs a swap" {
  expect who_may(open_swap(), swap => { swap.details.title = "Mine" }) == ["host"]
  expect who_may(open_swap(), swap => { swap.invite_code = "other" }) == ["host"]
  expect who_may(open_swap(), swap => { swap.stage = :closed }) == ["host"]
  expect who_may(closed_swap(), swap => { swap.counts["ann"] = 9 }) == ["host"]
  expect who_may(open_swap(), swap => { swap.way = :fullest }) == ["host"]
  expect who_may(open_swap(), swap => { swap.host_id = "ann" }).is_empty()
}

test "nobody enters or changes a dish or a tick for someone else" {
  expect who_may(open_swap(), swap => swap.cooks.push(cook_called("cy"))) == ["cy"]
  expect who_may(open_swap(), swap => { swap.cooks[1].batch.portions = 9 }) == ["bo"]
  expect who_may(open_swap(), swap => { swap.cooks[1].ticks["ann"] = "ann-1" }) == ["bo"]
  expect not allows(State {}, holding(open_swap()), "host")
}

test "only its cook changes a number, and only while the list is open" {
  (was, now) = each((none, some(1)), (some(1), some(2)), (some(1), none))
  var swap = open_swap()
  swap.cooks[1].room = was.map(it => Room(it))
  room = now.map(it => Room(it))
  expect who_may(swap, it => { it.cooks[1].room = room }) == ["bo"]
  expect who_may(Swap { ..swap, stage: :closed }, it => { it.cooks[1].room = room }).is_empty()
}

test "nobody has room for more than they promise" {
  var was = open_swap()
  was.cooks[1].room = 2
  expect who_may(was, swap => { swap.cooks[1].room = 3 }).is_empty()
  expect who_may(was, swap => { swap.cooks[1].batch.portions = 1 }).is_empty()
  expect who_may(Swap { ..was, stage: :closed }, swap => { swap.counts["bo"] = 1 }) == ["host"]
}

test "nobody joins without the swap's current link" {
  renewed = Swap { ..open_swap(), invite_code: "new code" }
  code = each("new code", "code", "")
  newcomer = Cook { ..cook_called("cy"), joined_with: code }
  expect who_may(renewed, swap => swap.cooks.push(newcomer)).has("cy") == (code == "new code")

  // Those who joined by the old link carry on.
  expect who_may(renewed, swap => { swap.cooks[1].batch.portions = 9 }) == ["bo"]
}

test "nobody joins a full swap" {
  cooks = each(29, 30)
  was = Swap { ..new_swap(), cooks: List.filled_by(cooks, number => cook_called("cook{number}")) }
  expect who_may(was, swap => swap.cooks.push(cook_called("cy"))).has("cy") == (cooks == 29)
}

test "cooks stay in the order that they joined" {
  expect who_may(open_swap(), swap => swap.cooks.reverse()).is_empty()
  for seat in [0, 1] {
    expect who_may(open_swap(), swap => swap.cooks.insert(seat, cook_called("cy"))).is_empty()
  }

  var three = open_swap()
  three.cooks.push(cook_called("cy"))
  expect who_may(three, swap => { _ = swap.cooks.remove(0) }) == ["ann"]
  expect who_may(three, swap => remove_with_new_link(edit swap, 0)) == ["host"]
  expect who_may(three, swap => { _ = swap.cooks.swap_remove(0) }).is_empty()
}

test "once the list is closed, no choice changes" {
  expect who_may(closed_swap(), swap => { swap.cooks[1].ticks["ann"] = "ann-1" }).is_empty()
  expect who_may(closed_swap(), swap => { swap.cooks[1].batch.portions = 9 }).is_empty()
  expect who_may(closed_swap(), swap => swap.cooks.push(cook_called("cy"))).is_empty()
  expect who_may(closed_swap(), swap => swap.cooks.truncate(1)).is_empty()
  expect who_may(closed_swap(), swap => { swap.stage = :open }).is_empty()
}

test "after closing, a dish only gains allergens, and only from its own cook" {
  var was = if each(false, true) { dealt_swap() } else { closed_swap() }
  was.cooks[1].batch.recipe.allergens = [:dairy]
  expect who_may(was, swap => swap.cooks[1].batch.recipe.allergens.clear()).is_empty()
  expect who_may_add_soy(was, _ => {}) == ["bo"]
  expect who_may_add_soy(was, bo => { bo.batch.recipe.allergens = [:soy] }).is_empty()
  expect who_may_add_soy(was, bo => { bo.batch.recipe.name = "Miso" }).is_empty()
  expect who_may_add_soy(was, bo => { bo.batch.recipe.diet = :meat }).is_empty()
  expect who_may_add_soy(was, bo => { bo.batch.recipe.ingredients = "Tofu" }).is_empty()
  expect who_may_add_soy(was, bo => { bo.batch.portions = 9 }).is_empty()
  expect who_may_add_soy(was, bo => { bo.batch.reheating = "Simmer it." }).is_empty()
  expect who_may_add_soy(was, bo => { bo.version = "bo-2" }).is_empty()
  expect who_may_add_soy(was, bo => { bo.ticks["ann"] = "ann-1" }).is_empty()
}

// Those who could add soy to Bo's dish, and make this edit in the same change.
fn who_may_add_soy(was: Swap, make_edit: fn(edit Cook)) -> List<Text> {
  who_may(was, swap => {
    swap.cooks[1].add_late_allergens([:soy])
    make_edit(edit swap.cooks[1])
  })
}

test "an allergen is late just when it was added after closing" {
  var was = closed_swap()
  was.cooks[1].batch.recipe.allergens = [:dairy]
  expect who_may_add_soy(was, bo => { bo.late_allergens = [:soy] }) == ["bo"]
  expect who_may_add_soy(was, bo => { bo.late_allergens = [] }).is_empty()
  expect who_may_add_soy(was, bo => { bo.late_allergens = [:dairy, :soy] }).is_empty()

  was.cooks[1].add_late_allergens([:soy])
  expect who_may(was, swap => swap.cooks[1].late_allergens.clear()).is_empty()
}

test "a late allergen is in its recipe, and an open list has none" {
  var was = open_swap()
  was.cooks[1].batch.recipe.allergens = [:soy]
  expect who_may(was, swap => swap.cooks[1].late_allergens.push(:soy)).is_empty()

  var unlisted = closed_swap()
  unlisted.cooks[1].late_allergens = [:soy]
  expect not swap_rules.lists_late_allergens(unlisted)
}

test "a list needs two cooks to close" {
  cooks = each(0, 1, 2)
  var was = open_swap()
  was.cooks.truncate(cooks)
  expect who_may(was, swap => { swap.stage = :closed }).has("host") == (cooks == 2)
}

test "counts are corrected between closing and dealing" {
  expect who_may(open_swap(), swap => { swap.counts["ann"] = 2 }).is_empty()
  expect who_may(closed_swap(), swap => { swap.counts["ann"] = 2 }) == ["host"]
  expect who_may(dealt_swap(), swap => { swap.counts["ann"] = 2 }).is_empty()
}

test "a dish that changes before closing loses its ticks" {
  expect who_may(open_swap(), swap => swap.cooks[0].batch.recipe.allergens.push(:soy)).is_empty()
  with_new_version = who_may(open_swap(), swap => {
    swap.cooks[0].batch.recipe.allergens.push(:soy)
    swap.cooks[0].version = "ann-2"
  })

  expect with_new_version == ["ann"]
}

test "a lapsed tick never counts again" {
  var edited = open_swap()
  edited.cooks[0].ticks["bo"] = "bo-0"
  expect who_may(edited, swap => { swap.cooks[1].version = "bo-0" }).is_empty()
  expect who_may(edited, swap => { swap.cooks[1].version = "bo-2" }) == ["bo"]

  var left = open_swap()
  left.cooks[0].ticks["cy"] = "cy-1"
  expect who_may(left, swap => swap.cooks.push(cook_called("cy"))).is_empty()
}

test "removing a cook replaces the link" {
  expect who_may(open_swap(), swap => swap.cooks.truncate(1)) == ["bo"]
  expect who_may(open_swap(), swap => remove_with_new_link(edit swap, 1)) == ["host"]
}

test "a cook has one dish in a swap" {
  expect who_may(open_swap(), swap => swap.cooks.push(cook_called("ann"))).is_empty()
}

test "only its cook checks things off a packing list" {
  expect who_may(dealt_swap(), swap => { swap.packed = Map() }) == ["ann"]
  expect who_may(dealt_swap(), swap => { swap.packed["bo"] = [] }) == ["bo"]
  expect who_may(dealt_swap(), swap => { swap.stage = :closed }).is_empty()
  expect who_may(dealt_swap(), swap => { swap = Swap { ..swap, stage: :closed, packed: Map() } })
    == ["host"]
}

test "nothing is checked off until there's a deal" {
  for was in [open_swap(), closed_swap()] {
    expect who_may(was, swap => { swap.packed["ann"] = ["bo"] }).is_empty()
  }
}

test "a deal follows the ticks and the counts, and loses no portion" {
  unticked = Deal { boxes: [[1, 1], [0, 0]], spare: [0, 0] }
  expect who_may(dealt_swap(), swap => { swap.stage = :dealt(unticked) }).is_empty()
  expect who_may(dealt_swap(), swap => { swap.counts["bo"] = 3 }).is_empty()

  // Other rules refuse those changes too, but a start tests the stored swaps without them.
  expect swap_rules.is_dealt_fairly(dealt_swap())
  expect not swap_rules.is_dealt_fairly(Swap { ..dealt_swap(), stage: :dealt(unticked) })

  var overfull = dealt_swap()
  overfull.cooks[0].room = 1
  expect not swap_rules.is_dealt_fairly(overfull)
}

fn with_empty_boxes() -> Deal { Deal { boxes: [[], []], spare: [2, 2] } }

test "no box is short while a dish that its cook ticked is spare" {
  expect swap_rules.is_dealt_completely(dealt_swap())
  expect not swap_rules.is_dealt_completely(Swap {
    ..dealt_swap(),
    stage: :dealt(with_empty_boxes()),
  })

  // Empty boxes are only right if nobody has ticked.
  ticked = Swap { ..dealt_swap(), stage: :closed, packed: Map() }
  expect who_may(ticked, swap => { swap.stage = :dealt(with_empty_boxes()) }).is_empty()
  expect who_may(closed_swap(), swap => { swap.stage = :dealt(with_empty_boxes()) }) == ["host"]
}

test "a closed list is dealt in rounds, and a deal is never altered" {
  // Ann and Bo have both ticked Cy's two portions, so either deal leaves nothing that they'd eat.
  var closed = closed_swap()
  for edit cook in closed.cooks { cook.ticks["cy"] = "cy-1" }
  closed.cooks.push(cook_called("cy"))
  one_each = Deal { boxes: [[2], [2], []], spare: [2, 2, 0] }
  both_to_ann = Deal { boxes: [[2, 2], [], []], spare: [2, 2, 0] }
  expect who_may(closed, swap => { swap.stage = :dealt(one_each) }) == ["host"]
  expect who_may(closed, swap => { swap.stage = :dealt(both_to_ann) }).is_empty()
  expect who_may(Swap { ..closed, stage: :open }, swap => { swap.stage = :dealt(one_each) })
    .is_empty()

  var dealt = Swap { ..closed, stage: :dealt(one_each) }
  dealt.packed["bo"] = ["cy"]
  expect who_may(dealt, swap => { swap.stage = :dealt(both_to_ann) }).is_empty()
}

test "the way only changes while there's no deal" {
  expect who_may(closed_swap(), swap => { swap.way = :varied }) == ["host"]
  expect who_may(dealt_swap(), swap => { swap.way = :varied }).is_empty()
  expect who_may(dealt_swap(), swap => {
    swap = Swap { ..swap, stage: :closed, packed: Map(), way: :varied }
  }).is_empty()
}

test "a deal has the trades of the swap's way, and no others" {
  // The rounds give Ann one of Bo's portions and one of Cy's, so Cy is short until she trades.
  var closed = closed_swap()
  closed.cooks.push(cook_called("cy"))
  for (seat, cook_id) in [(0, "bo"), (0, "cy"), (2, "bo")] {
    closed.cooks[seat].ticks[cook_id] = "{cook_id}-1"
  }

  (way, dealt_by) = (each(Way.rounds_only, Way.fullest), each(Way.rounds_only, Way.fullest))
  deal = trading.deal(closed.entries(), dealt_by)
  expect who_may(Swap { ..closed, way }, swap => { swap.stage = :dealt(deal) }).has("host")
    == (dealt_by == way)
}
