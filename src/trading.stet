// Trades portions after the rounds, to fill the boxes that they left short. A short cook takes a
// portion from a helper's box, who takes another from a further helper's, and so on until the last
// helper takes a spare.
part trading_proof

import ../share/ways { Way }
import ./dealing { Deal, Entry, Traded, is_complete, is_fair }

// The whole deal: the rounds, and then the trades that this way allows.
pub fn deal(entries: [Entry], way: Way) -> Deal {
  claim is_fair(entries, result)
  claim is_complete(entries, result)
  claim terminates
  claim has_right_figures(dealing.deal_rounds(entries), result)
  claim if way is :rounds_only { result == dealing.deal_rounds(entries) }
  claim no_box_shrinks(dealing.deal_rounds(entries), result)
  claim if way is :varied {
    full_boxes_stay_varied(entries, dealing.deal_rounds(entries), result)
  }

  claim if way is :fullest { is_fullest(entries, result) }

  rounds = dealing.deal_rounds(entries)
  if way is :rounds_only { return rounds }
  var dealt = copy rounds
  make_trades(edit dealt, entries, :half_the_box)
  if way is :fullest { make_trades(edit dealt, entries, :no_limit) }
  dealt.traded = List.filled_by(
    entries.size,
    seat => compare(rounds.boxes[seat], dealt.boxes[seat], entries.size),
  )
  dealt
}

fn compare(before: [Int], after: [Int], dish_count: Size) -> Traded {
  lost = List.filled_by(dish_count, dish => {
    max(0, Int(before.count(it => it == dish)) - after.count(it => it == dish))
  })

  Traded { gained: Int(after.size) - before.size, exchanged: lost.sum() }
}

// How much of one dish a trade may leave with the cook who takes it. A half is rounded up.
type Limit = half_the_box | no_limit

// Where a portion of a dish can be had. A helper who gives one up `gets` another dish for it.
type Source = spare | box(helper: Int, gets: Int)

// The best way to come by a dish. It takes this many `helpers` in all, and adds this many `pairs`
// of like portions to their boxes, which may be fewer than none.
data Route { source: Source, helpers: Int, pairs: Int }

// A dish that a cook could take, and what its route comes to with the pairs in their own box.
data Pick { dish: Int, helpers: Int, pairs: Int }

fn make_trades(edit dealt: Deal, entries: [Entry], limit: Limit) {
  proved require is_fair(entries, dealt) and is_complete(entries, dealt)
  claim is_fair(entries, dealt) and is_complete(entries, dealt)
  claim no_box_shrinks(old dealt, dealt)
  claim if limit is :half_the_box { full_boxes_stay_varied(entries, old dealt, dealt) }
  claim if limit is :no_limit { is_fullest(entries, dealt) }

  loop {
    decreases dealt.spare.sum()

    if not make_trade(edit dealt, entries, limit) { return }
  }
}

// Returns false if no trade is possible.
fn make_trade(edit dealt: Deal, entries: [Entry], limit: Limit) -> Bool {
  proved require is_fair(entries, dealt) and is_complete(entries, dealt)
  claim is_fair(entries, dealt) and is_complete(entries, dealt)
  claim no_box_shrinks(old dealt, dealt)
  claim if limit is :half_the_box { full_boxes_stay_varied(entries, old dealt, dealt) }
  claim dealt.spare.sum() == (old dealt.spare).sum() - Int(result)
  claim if not result and limit is :no_limit { is_fullest(entries, dealt) }

  held = List.filled_by(entries.size, seat => dealt.counts_in_box(seat))
  routes = find_routes(entries, held, dealt.spare, limit)
  (short, first_dish) = next_to_help(entries, dealt, held, routes) else {
    if limit is :no_limit {
      proof no_deal_is_fuller(entries, dealt, routes)
    }

    return false
  }

  var taker = short, dish = first_dish
  while routes[dish]?.source is some(:box(helper, gets)) {
    decreases routes[dish]?.helpers else 0
    invariant is_fair(entries, dealt) and dealt.spare == old dealt.spare
    invariant 0 <= taker < entries.size and 0 <= dish < entries.size and routes[dish] is not none
    invariant would_eat(taker, entries[taker], dish)
    invariant every seat, box in dealt.boxes {
      box.size == (old dealt.boxes)[seat].size + Int(seat == short) - Int(seat == taker)
    }

    // The dishes that are still to move are where they were.
    invariant every seat, box in dealt.boxes {
      every other in 0..entries.size {
        if other == dish or is_nearer(routes, other, dish) {
          box.count(it => it == other) == held[seat][other]
        }
      }
    }

    invariant if limit is :half_the_box {
      full_boxes_stay_varied(entries, old dealt, dealt)
        and (taker == short or is_under_half(entries[taker], held[taker][dish]))
    }

    put_back(edit dealt, entries, helper, dish)
    take_spare(edit dealt, entries, taker, dish)
    (taker, dish) = (helper, gets)
  }

  take_spare(edit dealt, entries, taker, dish)
  true
}

// A portion goes from box to box by way of the spare table, so it's always in one place.
fn put_back(edit dealt: Deal, entries: [Entry], seat: Int, dish: Int) {
  proved require is_fair(entries, dealt) and 0 <= seat < entries.size
  proved require 0 <= dish < entries.size and dealt.boxes[seat].count(it => it == dish) > 0
  claim is_fair(entries, dealt) and has_moved(old dealt, dealt, seat, dish, -1)

  at = dealt.boxes[seat].find_last_where(it => it == dish) else panic("the dish is in that box")
  _ = dealt.boxes[seat].remove(at)
  dealt.spare[dish] += 1
}

fn take_spare(edit dealt: Deal, entries: [Entry], seat: Int, dish: Int) {
  proved require is_fair(entries, dealt) and 0 <= seat < entries.size
  proved require dealt.boxes[seat].size < entries[seat].box_size()
  proved require 0 <= dish < entries.size
    and dealt.spare[dish] > 0
    and would_eat(seat, entries[seat], dish)
  claim is_fair(entries, dealt) and has_moved(old dealt, dealt, seat, dish, 1)

  dealt.boxes[seat].push(dish)
  dealt.spare[dish] -= 1
}

// The short cook with the fewest portions, of those whom a trade can help, and the dish they take.
fn next_to_help(entries: [Entry], dealt: Deal, held: [List<Int>], routes: [Route?]) -> (Int, Int)? {
  proved require counts_the_boxes(held, dealt) and held.size == entries.size == routes.size
  claim if result is some((seat, dish)) {
    0 <= seat < entries.size
      and dealt.boxes[seat].size < entries[seat].box_size()
      and 0 <= dish < entries.size
      and routes[dish] is not none
      and would_eat(seat, entries[seat], dish)
  } else {
    every seat, entry in entries {
      dealt.boxes[seat].size >= entry.box_size()
        or every dish, route in routes { route is none or not would_eat(seat, entry, dish) }
    }
  }

  // The limit is only for helpers. A short cook may take any dish, however much of it they have.
  picks =
    List.filled_by(entries.size, seat => pick(seat, entries[seat], held[seat], routes, :no_limit))
  seats = List.filled_by(entries.size, seat => Int(seat))
  waiting = seats.filter(
    seat => dealt.boxes[seat].size < entries[seat].box_size() and picks[seat] is not none
  )
  short = try waiting.min_by(seat => (dealt.boxes[seat].size, seat))
  (short, try picks[short]?.dish)
}

// Works back from the spare table, and each pass finds the dishes that take one more helper. Nobody
// is in a shortest route twice, since it could skip from their first place to their second. So each
// helper's limit and pairs can be worked out from their box as it is now, which `held` counts.
fn find_routes(entries: [Entry], held: [List<Int>], spare: [Int], limit: Limit) -> List<Route?> {
  proved require held.size == entries.size == spare.size
  proved require every counts in held { counts.size == held.size and counts.all(it => it >= 0) }
  claim lead_to_spares(result, entries, held, spare, limit)
  claim miss_no_dish(result, entries, held, limit)

  var routes = spare.map(left => {
    if left > 0 { some(Route { source: :spare, helpers: 0, pairs: 0 }) } else { none }
  })

  loop {
    decreases routes.count(it => it is none)

    picks =
      List.filled_by(entries.size, seat => pick(seat, entries[seat], held[seat], routes, limit))
    extended = List.filled_by(entries.size, dish => {
      if routes[dish] is none { route_by_helper(dish, held, picks) } else { routes[dish] }
    })

    if extended == routes { return routes }
    routes = extended
  }
}

// The best of the dishes that this cook ticked and that have a route, or the earliest if they tie.
// `held` counts their box.
fn pick(seat: Int, entry: Entry, held: [Int], routes: [Route?], limit: Limit) -> Pick? {
  proved require held.size == routes.size
  claim if result is some(it) {
    may_take(seat, entry, held, it.dish, limit) and routes[it.dish]?.helpers == it.helpers
  } else {
    every dish, route in routes {
      route is none or not may_take(seat, entry, held, dish, limit)
    }
  }

  var best: Pick? = none
  for dish, route in routes {
    found = route else continue
    if dish == seat or not entry.ticked.has(dish) { continue }
    if limit is :half_the_box and held[dish] >= (entry.box_size() + 1) / 2 { continue }
    pairs = found.pairs + held[dish]
    if best is not some(earlier) or (found.helpers, pairs) < (earlier.helpers, earlier.pairs) {
      best = Pick { dish, helpers: found.helpers, pairs }
    }
  }

  best
}

// The best of the cooks who have this dish, and could take their pick in its place. A tie goes to
// the earliest.
fn route_by_helper(dish: Int, held: [List<Int>], picks: [Pick?]) -> Route? {
  proved require held.size == picks.size and every counts in held { 0 <= dish < counts.size }
  claim if result is some(route) {
    route.source is :box(helper, gets)
      and picks.get(helper) is some(some(it))
      and held[helper][dish] != 0
      and gets == it.dish
      and route.helpers > it.helpers
  } else {
    every helper, picked in picks { picked is none or held[helper][dish] == 0 }
  }

  var best: Route? = none
  for helper, picked in picks {
    gets = picked else continue
    if held[helper][dish] == 0 { continue }
    (helpers, pairs) = (gets.helpers + 1, gets.pairs - (held[helper][dish] - 1))
    if best is not some(earlier) or (helpers, pairs) < (earlier.helpers, earlier.pairs) {
      best = Route { source: :box(helper, gets.dish), helpers, pairs }
    }
  }

  best
}
