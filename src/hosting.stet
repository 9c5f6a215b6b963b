// What the host does to run a swap.
import calls { Seen }
import fields
import server/backend { Tx, User }
import ../share/food { Room }
import ../share/ways { Way }
import ./access
import ./account
import ./dealing { Count, Traded }
import ./model { Swap }
import ./state { State }
import ./swap_rules
import ./trading

const already_dealt = "The boxes have already been dealt."

// How one cook stands. `box`, `traded` and `spare` are from a trial deal, until there's a real one.
pub data Standing {
  key cook_id: Text,
  number: Int,
  cook: Text,
  dish: Text,
  promised: Int,
  brought: Int,
  room: Room?,
  ticks_given: Int,
  ticks_got: Int,
  box: List<Int>,  // how many they get of each dish on the list
  traded: Traded,
  spare: Int,  // how many of their own dish are left over
}

pub Standing is fields.Fields

// What the host's decisions go by. Two ways can give the same boxes, so the way is part of it.
pub data Standings { way: Way, cooks: List<Standing> }

fn standings_of(db: State, swap: Swap) -> Standings {
  entries = swap.entries()
  dealt = if swap.stage is :dealt(saved) { saved } else { trading.deal(entries, swap.way) }
  cooks = List.filled_by(swap.cooks.size, seat => {
    cook = swap.cooks[seat]
    Standing {
      cook_id: cook.id,
      number: seat + 1,
      cook: account.name_of(db, cook.id),
      dish: cook.batch.recipe.name,
      promised: cook.batch.portions,
      brought: entries[seat].brought,
      room: cook.room,
      ticks_given: entries[seat].ticked.size,
      ticks_got: entries.count(entry => entry.ticked.has(seat)),
      box: dealt.counts_in_box(seat),
      traded: dealt.traded_by(seat),
      spare: dealt.spare[seat],
    }
  })

  Standings { way: swap.way, cooks }
}

export query standings(user: User, db: State, id: Text) -> Standings {
  claim succeeds == (db.saved_swap(id)?.host_id == user.id)
  claim if succeeds { db.saved_swap(id)?.way == result.way }

  // The host is sent each cook's room at every stage.
  claim if succeeds and db.saved_swap(id) is some(saved) {
    result.cooks.size == saved.cooks.size
      and every seat, standing in result.cooks { standing.room == saved.cooks[seat].room }
  }

  // Once there's a deal, the host is sent its boxes, their trades and its spares.
  claim if succeeds
      and db.saved_swap(id) is some(saved)
      and saved.stage is :dealt(dealt)
      and swap_rules.is_dealt_fairly(saved) returns true {
    result.cooks.size == saved.cooks.size and every seat, standing in result.cooks {
      cook = saved.cooks[seat]
      standing.cook_id == cook.id
        and standing.cook == account.name_of(db, cook.id)
        and standing.number == seat + 1
        and standing.dish == cook.batch.recipe.name
        and standing.brought == (saved.counts.get(cook.id) else cook.batch.portions)
        and dealt.spare.get(seat) == standing.spare
        and standing.traded == (dealt.traded.get(seat) else Traded {})
        and standing.box.size == dealt.boxes.size
        and dealt.boxes.get(seat) is some(box)
        and every dish, count in standing.box { count == box.count(it => it == dish) }
    }
  }

  standings_of(db, access.as_host(db, user, id))
}

// What one way would come to. `short` has the names of those who'd go home short, in list order.
pub data Forecast { way: Way, boxed: Int, spare: Int, short: List<Text> }

export query forecasts(user: User, db: State, id: Text) -> List<Forecast> {
  claim if succeeds { db.saved_swap(id)?.host_id == user.id }

  swap = access.as_host(db, user, id)
  entries = swap.entries()
  Way.all.map(way => {
    dealt = trading.deal(entries, way)
    var short = List<Text>()
    for seat, cook in swap.cooks {
      if dealt.boxes[seat].size < entries[seat].box_size() {
        short.push(account.name_of(db, cook.id))
      }
    }

    Forecast { way, boxed: dealt.boxes.sum(box => Int(box.size)), spare: dealt.spare.sum(), short }
  })
}

// The link is replaced too, or they could come straight back by it.
export mutation remove_cook(user: User, edit db: State, edit tx: Tx, id: Text, cook_id: Text) {
  var swap = access.as_host(db, user, id)
  swap.check_open()
  seat = swap.seat_of(cook_id) else fail calls.not_found("That cook isn't in this swap.")
  _ = swap.cooks.remove(seat)
  swap.invite_code = tx.new_id()
  db.save_swap(id, swap)
}

// Closing is final, so it's refused if the list isn't the one that the host was looking at.
export mutation close(user: User, edit db: State, id: Text, seen: Seen<Standings>) {
  var swap = access.as_host(db, user, id)
  swap.check_open()
  seen.check_unchanged(standings_of(db, swap))
  if swap.cooks.size < 2 { fail calls.invalid("It takes at least two cooks to swap.") }
  swap.stage = :closed
  db.save_swap(id, swap)
}

// The page counts on from what it shows, so `seen` keeps an old screen from undoing a newer count.
export mutation set_count(
  user: User,
  edit db: State,
  cook_id: Text,
  id: Text,
  seen: Seen<Int>,
  count: Count,
) {
  // The rules go by the counts that are saved, and this goes by what the host asked for.
  claim if succeeds {
    db.saved_swap(id) is some(saved) and saved.counts.get(cook_id) == count
  }

  var swap = access.as_host(db, user, id)
  check_counting(swap)
  seat = swap.seat_of(cook_id) else fail calls.not_found("That cook isn't in this swap.")
  seen.check_unchanged(
    swap.brought_by(swap.cooks[seat]),
    message: "That count has just been changed. Have another look.",
  )
  swap.counts[cook_id] = count
  db.save_swap(id, swap)
}

export mutation set_way(user: User, edit db: State, id: Text, way: Way) {
  claim succeeds
    == ((old db).saved_swap(id) is some(was)
      and was.host_id == user.id
      and was.stage is not :dealt(_))
  claim if succeeds and (old db).saved_swap(id) is some(was) {
    identical(db.saved_swap(id), some(Swap { ..was, way }))
  }

  var swap = access.as_host(db, user, id)
  if swap.stage is :dealt(_) { fail calls.invalid(already_dealt) }
  swap.way = way
  db.save_swap(id, swap)
}

export mutation deal(user: User, edit db: State, id: Text, seen: Seen<Standings>) {
  // The rule goes by the way that's saved, and this goes by the one that the host's screen showed.
  claim if succeeds { db.saved_swap(id)?.way == seen.value.way }

  var swap = access.as_host(db, user, id)
  check_counting(swap)
  seen.check_unchanged(standings_of(db, swap))
  swap.stage = :dealt(trading.deal(swap.entries(), swap.way))
  db.save_swap(id, swap)
}

// Goes back to counting. The list stays closed.
export mutation take_back(user: User, edit db: State, id: Text, seen: Seen<Standings>) {
  var swap = access.as_host(db, user, id)
  if swap.stage is not :dealt(_) { fail calls.invalid("There's no deal to take back.") }
  seen.check_unchanged(standings_of(db, swap))
  swap.stage = :closed
  swap.packed = Map()
  db.save_swap(id, swap)
}

fn check_counting(swap: Swap) {
  match swap.stage {
    :open => fail calls.invalid("Close the list first.")
    :closed => {}
    :dealt(_) => fail calls.invalid(already_dealt)
  }
}
