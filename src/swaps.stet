// Starting, editing and deleting a swap, and finding the ones that you're in.
import calls { Edit, Seen }
import time
import server/backend { Tx, User }
import ./access
import ./account
import ./dishes
import ./model { Swap, max_swaps_per_host }
import ./state { State }

pub type Details = model.Details

pub type Stage = open | closed | dealt

pub data Summary {
  key id: Text,
  details: Details,
  host: Text,
  is_host: Bool,
  stage: Stage,
  cook_count: Int,
  portions: Int,
  needs_ticks: Bool,
  has_allergen_warning: Bool,
}

pub fn summarize(db: State, user: User, id: Str, swap: Swap) -> Summary {
  claim result.has_allergen_warning == any cook in swap.cooks { cook.late_allergens.size > 0 }

  Summary {
    id,
    details: swap.details,
    host: account.name_of(db, swap.host_id),
    is_host: access.is_host(user, swap),
    stage: match swap.stage {
      :open => :open
      :closed => :closed
      :dealt(_) => :dealt
    },
    cook_count: swap.cooks.size,
    portions: swap.cooks.sum(cook => Int(swap.brought_by(cook))),
    needs_ticks: dishes.needs_ticks(swap, user.id),
    has_allergen_warning: swap.cooks.any(cook => not cook.late_allergens.is_empty()),
  }
}

// The earliest comes first.
export query mine(user: User, db: State) -> List<Summary> {
  summaries = access.own_swaps(db, user).map(((id, swap)) => summarize(db, user, id, swap))
  summaries.sorted_by(summary => summary.details.day)
}

export query one(user: User, db: State, id: Text) -> Summary {
  // Anyone in a swap may end up with any dish, so all of them are warned, and nobody else.
  claim succeeds == (db.saved_swap(id) is some(saved) and access.takes_part(user.id, saved))
  claim if succeeds and db.saved_swap(id) is some(saved) {
    result.has_allergen_warning == any cook in saved.cooks { cook.late_allergens.size > 0 }
  }

  summarize(db, user, id, access.as_member(db, user, id))
}

export mutation start(user: User, edit db: State, edit tx: Tx, details: Details) -> Text {
  claim if succeeds { db.saved_swap(result)?.way == :varied }

  check_not_past(details.day, tx.now)
  if db.swaps.count_by(it => it.host, user.id) >= max_swaps_per_host {
    fail calls.invalid(
      "You can host up to {max_swaps_per_host} swaps. Delete an old one to make room."
    )
  }

  id = tx.new_id()
  db.add_swap(id, Swap { host_id: user.id, details, invite_code: tx.new_id(), way: :varied })
  id
}

export mutation update(
  user: User,
  edit db: State,
  edit tx: Tx,
  id: Text,
  change: Edit<Details>,
) -> Details {
  var swap = access.as_host(db, user, id)
  details = change.over(swap.details)
  if details.day != swap.details.day { check_not_past(details.day, tx.now) }
  swap.details = details
  db.save_swap(id, swap)
  details
}

export mutation delete(user: User, edit db: State, seen: Seen<Summary>) {
  id = seen.value.id
  seen.check_unchanged(summarize(db, user, id, access.as_host(db, user, id)))
  db.swaps.remove(id)
}

// The server doesn't know the host's time zone, so it goes by the last one to finish the day.
fn check_not_past(day: time.Date, now: Moment) {
  if day < time.date(now - 12h) {
    fail calls.invalid("That day has already passed.", field: "day")
  }
}
