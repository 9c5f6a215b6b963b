// Starting a swap, and finding the ones that you're in.
import calls
import time
import server/backend { Tx, User }
import ./access
import ./account
import ./model { Swap }
import ./state { State }

pub type Details = model.Details

pub data Summary { key id: Text, details: Details, host: Text }

// The earliest comes first.
export query mine(user: User, db: State) -> List<Summary> {
  summaries = access.own_swaps(db, user).map(((id, swap)) => Summary {
    id,
    details: swap.details,
    host: account.name_of(db, swap.host_id),
  })

  summaries.sorted_by(summary => summary.details.day)
}

export mutation start(user: User, edit db: State, edit tx: Tx, details: Details) -> Text {
  check_not_past(details.day, tx.now)
  id = tx.new_id()
  db.save_swap(id, Swap { host_id: user.id, details })
  id
}

// The server doesn't know the host's time zone, so it goes by the last one to finish the day.
fn check_not_past(day: time.Date, now: Moment) {
  if day < time.date(now - 12h) {
    fail calls.invalid("That day has already passed.", field: "day")
  }
}
