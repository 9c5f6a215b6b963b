// Who may see and do what. Queries and mutations get their swaps from these functions, and don't
// test the user themselves.
import server/backend { User }
import server/private_rows { Private }
import ./model { Swap }
import ./state { State }

// Returns none unless the user is in this swap.
pub fn open_for(user: User, stored: Private<Swap>) -> read Swap? {
  from stored

  claim if result is some(swap) { swap.host_id == user.id }

  swap = try stored.read(private_rows.read_as(stored.owner))
  if swap.host_id == user.id { swap } else { none }
}

// The swaps that the user is in, with their ids.
pub fn own_swaps(db: State, user: User) -> List<(Text, Swap)> {
  rows = db.swaps.all_with_key(it => it.person, user.id).to_list()
  rows.filter_map(((id, stored)) => (id, try open_for(user, stored)))
}
