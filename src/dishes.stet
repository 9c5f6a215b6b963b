// The dishes on a swap's list.
import server/backend { User }
import ../share/food { Batch }
import ./access
import ./account
import ./model { Swap }
import ./state { State }

// `number` is its place on the list, from 1.
pub data ListedDish { key cook_id: Text, number: Int, cook: Text, batch: Batch, is_mine: Bool }

pub fn listed(db: State, user: User, swap: Swap, seat: Int) -> ListedDish {
  dish = swap.dishes[seat]
  ListedDish {
    cook_id: dish.cook_id,
    number: seat + 1,
    cook: account.name_of(db, dish.cook_id),
    batch: dish.batch,
    is_mine: dish.cook_id == user.id,
  }
}

export query list(user: User, db: State, id: Text) -> List<ListedDish> {
  swap = access.as_member(db, user, id)
  List.filled_by(swap.dishes.size, seat => listed(db, user, swap, seat))
}
