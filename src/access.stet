// Who may see and do what. Queries and mutations get their swaps from these functions, and don't
// test the user themselves.
import calls
import server/backend { User }
import server/private_rows { Private }
import ./model { Swap }
import ./state { State }

pub fn is_host(user: User, swap: Swap) -> Bool { swap.host_id == user.id }

pub fn is_member(user: User, swap: Swap) -> Bool { is_host(user, swap) or swap.has_cook(user.id) }

// Claims use this and not `is_member`, or a slip there would change them too.
pub spec fn takes_part(user_id: Str, swap: Swap) -> Bool {
  swap.host_id == user_id or any cook in swap.cooks { cook.id == user_id }
}

// Returns none unless the user is in this swap.
pub fn open_for(user: User, stored: Private<Swap>) -> read Swap? {
  from stored

  claim if result is some(swap) { takes_part(user.id, swap) }

  swap = try stored.read(private_rows.read_as(stored.owner))
  if is_member(user, swap) { swap } else { none }
}

// The swaps that the user is in, with their ids.
pub fn own_swaps(db: State, user: User) -> List<(Text, Swap)> {
  rows = db.swaps.all_with_key(it => it.person, user.id).to_list()
  rows.filter_map(((id, stored)) => (id, try open_for(user, stored)))
}

// A stranger gets the same answer whether or not the swap exists.
pub fn as_member(db: State, user: User, id: Str) -> Swap {
  claim succeeds == (db.saved_swap(id) is some(saved) and takes_part(user.id, saved))
  claim if succeeds { identical(db.saved_swap(id), some(result)) }

  if db.swaps.get(id) is some(stored) and open_for(user, stored) is some(swap) { return swap }
  fail calls.not_found("You aren't in that swap, or it has been deleted.")
}

pub fn as_host(db: State, user: User, id: Str) -> Swap {
  claim if succeeds { result.host_id == user.id }

  swap = as_member(db, user, id)
  if not is_host(user, swap) { fail calls.forbidden("Only the host can do that.") }
  swap
}

// The swap, and the user's seat in it.
pub fn as_cook(db: State, user: User, id: Str) -> (Swap, Size) {
  claim if succeeds { result.0.cooks.get(result.1)?.id == user.id }

  swap = as_member(db, user, id)
  seat = swap.seat_of(user.id) else fail calls.forbidden("You haven't got a dish in this swap.")
  (swap, seat)
}

pub const too_late = "The host has closed the list, so it's too late to join."
const dead_link = "That link doesn't work any more. Ask the host for a new one."

// The swap that a link is for, and its id. Once the list is closed, a link shows nothing to
// someone who didn't join, since the details may have the host's home address.
pub fn by_invitation(db: State, user: User, code: Str) -> (Text, Swap) {
  claim if succeeds { result.1.invite_code == code }
  claim if succeeds { result.1.stage is :open or takes_part(user.id, result.1) }
  claim if succeeds { identical(db.saved_swap(result.0), some(result.1)) }

  // A refusal is one of two fixed sentences, so it has nothing of the swap in it.
  claim if fails refusal {
    refusal == calls.forbidden(too_late) or refusal == calls.not_found(dead_link)
  }

  if db.swaps.find(it => it.invite_code, code) is some((id, stored))
      and stored.read(private_rows.read_as(stored.owner)) is some(swap)
      and swap.invite_code == code {
    if swap.stage is :open or is_member(user, swap) { return (id, swap) }
    fail calls.forbidden(too_late)
  }

  fail calls.not_found(dead_link)
}
