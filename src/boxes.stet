// What a cook takes home, and what's left on the spare table.
part boxes_proof

import calls
import server/backend { User }
import ../share/food { Room }
import ../share/ways { Way }
import ./access
import ./account
import ./dealing { Deal, Traded }
import ./dishes { ListedDish }
import ./model { Swap }
import ./state { State }
import ./swap_rules

pub data Pile { dish: ListedDish, count: Int }

pub data PackingList {
  brought: Int,
  room: Room?,
  piles: List<Pile>,
  portions: List<Int>,  // each one's dish number, in the order that they were dealt
  traded: Traded,
  packed: List<Text>,  // the cooks' ids for the piles that they've checked off
}

// A host who didn't cook has no packing list.
pub data Outcome { way: Way, packing_list: PackingList?, spare: List<Pile> }

// Returns none until the boxes have been dealt.
export query outcome(user: User, db: State, id: Text) -> Outcome? {
  claim succeeds == (db.saved_swap(id) is some(saved) and access.takes_part(user.id, saved))
  claim if succeeds
      and db.saved_swap(id) is some(saved)
      and swap_rules.is_dealt_fairly(saved) returns true {
    if saved.stage is :dealt(dealt) {
      result is some(sent) and is_outcome_for(user.id, saved, dealt, sent)
    } else {
      result is none
    }
  }

  claim if succeeds and result is some(sent) {
    are_named_right(sent.spare, db)
      and (sent.packing_list is not some(list) or are_named_right(list.piles, db))
  }

  swap = access.as_member(db, user, id)
  :dealt(deal) = swap.stage else return none
  outcome_of(swap, deal, dishes.all_listed(db, user, swap), user.id)
}

pub fn outcome_of(swap: Swap, deal: Deal, listed: [ListedDish], user_id: Str) -> Outcome {
  proved require every seat, dish in listed { dish.number == seat + 1 }

  Outcome {
    way: swap.way,
    packing_list: swap.seat_of(user_id).map(seat => PackingList {
      brought: swap.brought_by(swap.cooks[seat]),
      room: swap.cooks[seat].room,
      piles: piles_of(listed, deal.counts_in_box(seat)),
      portions: deal.boxes[seat].map(dish => dish + 1),
      traded: deal.traded_by(seat),
      packed: swap.packed.get(user_id) else [],
    }),
    spare: piles_of(listed, deal.spare),
  }
}

fn piles_of(listed: [ListedDish], counts: [Int]) -> List<Pile> {
  proved require every seat, dish in listed { dish.number == seat + 1 }
  claim every pile in result {
    pile.count > 0 and listed.get(pile.dish.number - 1) == pile.dish
  }

  claim every dish, count in counts { portions_in(result, dish) == max(count, 0) }

  var piles = List<Pile>()
  for seat, count in counts {
    invariant every dish, wanted in counts {
      portions_in(piles, dish) == if dish < seat { max(wanted, 0) } else { 0 }
    }

    if count > 0 { piles.push(Pile { dish: listed[seat], count }) }
  }

  piles
}

// `count` is the size of the pile that they saw, in case the host has dealt again since.
export mutation set_packed(
  user: User,
  edit db: State,
  cook_id: Text,
  id: Text,
  count: Int,
  is_packed: Bool,
) {
  var (swap, seat) = access.as_cook(db, user, id)
  is_listed = swap.stage is :dealt(deal)
    and swap.seat_of(cook_id) is some(dish)
    and count > 0
    and deal.counts_in_box(seat)[dish] == count
  if not is_listed {
    fail calls.invalid("That isn't on your packing list now. Have another look.")
  }

  edit packed = swap.packed.get_or_insert(user.id, [])
  packed.retain(other => other != cook_id)
  if is_packed { packed.push(cook_id) }
  db.save_swap(id, swap)
}
