// Trades portions after the rounds, to fill the boxes that they left short. A short cook takes a
// portion from a helper's box, who takes another from a further helper's, and so on until the last
// helper takes a spare.
import ../share/ways { Way }
import ./dealing { Deal, Entry, Traded }

// The whole deal: the rounds, and then the trades that this way allows.
pub fn deal(entries: [Entry], way: Way) -> Deal {
  rounds = dealing.deal(entries)
  if way is :rounds_only { return rounds }
  var dealt = copy rounds
  make_trades(edit dealt, entries, true)
  if way is :fullest { make_trades(edit dealt, entries, false) }
  dealt.traded = List.filled_by(
    entries.size,
    seat => compare(rounds.boxes[seat], dealt.boxes[seat], entries.size),
  )
  dealt
}

fn compare(before: [Int], after: [Int], dish_count: Size) -> Traded {
  lost = List.filled_by(dish_count, dish => {
    max(0, Int(before.count(it => it == dish)) - after.count(it => it == dish))
  })

  Traded { gained: Int(after.size) - before.size, exchanged: lost.sum() }
}

// Where a portion of a dish can be had. A helper who gives one up `gets` another dish for it.
type Source = spare | box(helper: Int, gets: Int)

// The best way to come by a dish. It takes this many `helpers` in all, and adds this many `pairs`
// of like portions to their boxes, which may be fewer than none.
data Route { source: Source, helpers: Int, pairs: Int }

// A dish that a cook could take, and what its route comes to with the pairs in their own box.
data Pick { dish: Int, helpers: Int, pairs: Int }

fn make_trades(edit dealt: Deal, entries: [Entry], keeps_variety: Bool) {
  loop {
    held = List.filled_by(entries.size, seat => dealt.counts_in_box(seat))
    routes = find_routes(entries, held, dealt.spare, keeps_variety)
    (short, dish) = next_to_help(entries, dealt, held, routes) else return
    make_trade(edit dealt, routes, short, dish)
  }
}

// The short cook with the fewest portions, of those whom a trade can help, and the dish they take.
fn next_to_help(entries: [Entry], dealt: Deal, held: [List<Int>], routes: [Route?]) -> (Int, Int)? {
  picks = List.filled_by(entries.size, seat => pick(seat, entries[seat], held[seat], routes, false))
  seats = List.filled_by(entries.size, seat => Int(seat))
  waiting =
    seats.filter(seat => dealt.boxes[seat].size < entries[seat].brought and picks[seat] is not none)
  short = try waiting.min_by(seat => (dealt.boxes[seat].size, seat))
  (short, try picks[short]?.dish)
}

fn make_trade(edit dealt: Deal, routes: [Route?], short: Int, first_dish: Int) {
  var taker = short, dish = first_dish
  while routes[dish]?.source is some(:box(helper, gets)) {
    at = dealt.boxes[helper].find_last_where(it => it == dish) else panic("a helper has the dish")
    _ = dealt.boxes[helper].remove(at)
    dealt.boxes[taker].push(dish)
    (taker, dish) = (helper, gets)
  }

  dealt.boxes[taker].push(dish)
  dealt.spare[dish] -= 1
}

// Works back from the spare table, and each pass finds the dishes that take one more helper. Nobody
// is in a shortest route twice, since it could skip from their first place to their second. So each
// helper's limit and pairs can be worked out from their box as it is now, which `held` counts.
fn find_routes(
  entries: [Entry],
  held: [List<Int>],
  spare: [Int],
  keeps_variety: Bool,
) -> List<Route?> {
  var routes = spare.map(left => {
    if left > 0 { some(Route { source: :spare, helpers: 0, pairs: 0 }) } else { none }
  })

  loop {
    picks = List.filled_by(
      entries.size,
      seat => pick(seat, entries[seat], held[seat], routes, keeps_variety),
    )
    extended = List.filled_by(entries.size, dish => {
      if routes[dish] is none { route_by_helper(dish, held, picks) } else { routes[dish] }
    })

    if extended == routes { return routes }
    routes = extended
  }
}

// The best of the dishes that this cook ticked and that have a route. `held` counts their box.
fn pick(seat: Int, entry: Entry, held: [Int], routes: [Route?], keeps_variety: Bool) -> Pick? {
  var best: Pick? = none
  for dish, route in routes {
    found = route else continue
    if dish == seat or not entry.ticked.has(dish) { continue }
    if keeps_variety and held[dish] >= (entry.brought + 1) / 2 { continue }
    pairs = found.pairs + held[dish]
    if best is not some(earlier) or (found.helpers, pairs) < (earlier.helpers, earlier.pairs) {
      best = Pick { dish, helpers: found.helpers, pairs }
    }
  }

  best
}

// The best of the cooks who have this dish, and could take their pick in its place.
fn route_by_helper(dish: Int, held: [List<Int>], picks: [Pick?]) -> Route? {
  var best: Route? = none
  for helper, picked in picks {
    gets = picked else continue
    if held[helper][dish] == 0 { continue }
    (helpers, pairs) = (gets.helpers + 1, gets.pairs - (held[helper][dish] - 1))
    if best is not some(earlier) or (helpers, pairs) < (earlier.helpers, earlier.pairs) {
      best = Route { source: :box(helper, gets.dish), helpers, pairs }
    }
  }

  best
}
