// Proves that the queries about a swap don't depend on what their caller may not see. Each proof
// asks them all, changes what's hidden, and asks again. Nothing calls this code.
import calls { CallError }
import error
import server/backend { User }
import ./access
import ./boxes
import ./dealing { Deal }
import ./dishes
import ./hosting
import ./invitations
import ./model { Cook, Swap }
import ./state { State }
import ./swaps

type Reply<T> = sent(T) | refused(CallError) | failed(error.Error)

fn reply_of<T>(query: fn() -> T fails CallError | error.Error) -> Reply<T> {
  sent = query() catch e {
    return match e {
      CallError(refusal) => :refused(refusal)
      error.Error(failure) => :failed(failure)
    }
  }

  :sent(sent)
}

// Every query that takes a swap's id. Add a field for each new one.
type Replies {
  summary: Reply<swaps.Summary>,
  dishes: Reply<List<dishes.ListedDish>>,
  outcome: Reply<boxes.Outcome?>,
  standings: Reply<hosting.Standings>,
  forecasts: Reply<List<hosting.Forecast>>,
  link: Reply<Text>,
}

fn replies_to(user: User, db: State, id: Text) -> Replies {
  Replies {
    summary: reply_of(() => swaps.one(user, db, id)),
    dishes: reply_of(() => dishes.list(user, db, id)),
    outcome: reply_of(() => boxes.outcome(user, db, id)),
    standings: reply_of(() => hosting.standings(user, db, id)),
    forecasts: reply_of(() => hosting.forecasts(user, db, id)),
    link: reply_of(() => invitations.code(user, db, id)),
  }
}

// Someone who isn't in a swap gets the same replies as if there were none.
pub fn hides_a_swap_from_strangers(
  edit db: State,
  user: User,
  id: Text,
  swap: Swap,
) -> ProofOnly<Bool> fails nothing {
  claim result

  if swap.host_id == user.id or swap.cooks.any(cook => cook.id == user.id) {
    return proof_only(true)
  }

  db.save_swap(id, swap)
  before = replies_to(user, db, id)
  db.swaps.remove(id)
  after = replies_to(user, db, id)
  proof_only(identical(before, after))
}

// The two swaps agree on all that this cook may see. That leaves out the link, the way until
// there's a deal, and the other cooks' ticks, room, boxes, trades and check marks.
spec fn look_alike_to(cook_id: Str, a: Swap, b: Swap) -> Bool {
  a.host_id == b.host_id
    and identical(a.details, b.details)
    and identical(a.counts, b.counts)
    and a.packed.get(cook_id) == b.packed.get(cook_id)
    and a.cooks.size == b.cooks.size
    and (every seat, cook in a.cooks { cooks_look_alike_to(cook_id, cook, b.cooks[seat]) })
    and match (a.stage, b.stage) {
      (:dealt(one), :dealt(other)) =>
        a.way == b.way and deals_look_alike_from(a.seat_of(cook_id), one, other)
      else => a.stage == b.stage
    }
}

spec fn cooks_look_alike_to(cook_id: Str, a: Cook, b: Cook) -> Bool {
  a.id == b.id
    and identical(a.batch, b.batch)
    and identical(a.late_allergens, b.late_allergens)
    and a.version == b.version
    and (a.id != cook_id or (identical(a.ticks, b.ticks) and a.room == b.room))
}

spec fn deals_look_alike_from(own_seat: Size?, a: Deal, b: Deal) -> Bool {
  a.spare == b.spare
    and a.boxes.size == b.boxes.size
    and (own_seat is not some(seat)
      or (a.boxes.get(seat) == b.boxes.get(seat) and a.traded.get(seat) == b.traded.get(seat)))
}

// A cook who isn't the host gets the same replies about any two swaps that look alike to them.
pub fn hides_the_rest_from_a_cook(
  edit db: State,
  user: User,
  id: Text,
  a: Swap,
  b: Swap,
) -> ProofOnly<Bool> fails nothing {
  proved require a.host_id != user.id and look_alike_to(user.id, a, b)
  claim result

  prove a.seat_of(user.id) == b.seat_of(user.id)
  prove access.takes_part(user.id, a) == access.takes_part(user.id, b)
  prove a.has_cook(user.id) == b.has_cook(user.id)
  prove dishes.needs_ticks(a, user.id) == dishes.needs_ticks(b, user.id)
  prove every seat, cook in a.cooks { a.brought_by(cook) == b.brought_by(b.cooks[seat]) }

  db.save_swap(id, a)
  prove identical(db.saved_swap(id), some(a))
  (before, parts_before) = (replies_to(user, db, id), parts_of(db, user, id, a))
  db.save_swap(id, b)
  prove identical(db.saved_swap(id), some(b))
  (after, parts_after) = (replies_to(user, db, id), parts_of(db, user, id, b))
  prove identical(parts_before.summary, parts_after.summary)
  prove identical(parts_before.dishes, parts_after.dishes)
  if a.stage is :dealt(one) and b.stage is :dealt(other) {
    proof outcomes_look_alike(user.id, a, one, b, other, parts_before.dishes)
  }

  prove identical(parts_before.outcome, parts_after.outcome)
  prove identical(before.summary, after.summary)
  prove identical(before.dishes, after.dishes)
  prove identical(before.outcome, after.outcome)
  proof_only(identical(before, after))
}

// What the replies are made from. The proof compares these first, away from the store.
type Parts { summary: swaps.Summary, dishes: List<dishes.ListedDish>, outcome: boxes.Outcome? }

fn parts_of(db: State, user: User, id: Str, swap: Swap) -> Parts {
  listed = dishes.all_listed(db, user, swap)
  Parts {
    summary: swaps.summarize(db, user, id, swap),
    outcome: if swap.stage is :dealt(deal) {
      boxes.outcome_of(swap, deal, listed, user.id)
    } else {
      none
    },
    dishes: listed,
  }
}

proof fn outcomes_look_alike(
  cook_id: Str,
  a: Swap,
  one: Deal,
  b: Swap,
  other: Deal,
  listed: [dishes.ListedDish],
) {
  require look_alike_to(cook_id, a, b) and deals_look_alike_from(a.seat_of(cook_id), one, other)
  require a.seat_of(cook_id) == b.seat_of(cook_id) and a.way == b.way
  require every seat, dish in listed { dish.number == seat + 1 }
  claim if boxes.outcome_of(a, one, listed, cook_id) returns first
      and boxes.outcome_of(b, other, listed, cook_id) returns second {
    identical(first, second)
  }
}
