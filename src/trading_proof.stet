// What trading has to keep, and the proof that no deal is fuller than Fullest boxes.
part of trading

spec fn would_eat(seat: Int, entry: Entry, dish: Int) -> Bool {
  dish != seat and entry.ticked.has(dish)
}

// One more of this dish wouldn't take the cook over half the size of their box, rounded up.
spec fn is_under_half(entry: Entry, count: Int) -> Bool { 2 * count < entry.box_size() }

spec fn may_take(seat: Int, entry: Entry, held: [Int], dish: Int, limit: Limit) -> Bool {
  0 <= dish < held.size
    and would_eat(seat, entry, dish)
    and (limit is :no_limit or is_under_half(entry, held[dish]))
}

spec fn counts_the_boxes(held: [List<Int>], dealt: Deal) -> Bool {
  held.size == dealt.boxes.size and every seat, box in dealt.boxes {
    held[seat].size == held.size
      and every dish in 0..held.size { held[seat][dish] == box.count(it => it == dish) }
  }
}

// Every spare has a route, and every route leads to a spare by steps that its helpers may take.
spec fn lead_to_spares(
  routes: [Route?],
  entries: [Entry],
  held: [List<Int>],
  spare: [Int],
  limit: Limit,
) -> Bool {
  routes.size == entries.size and every dish, route in routes {
    (route?.helpers else 0) >= 0 and match route?.source {
      none => spare[dish] <= 0
      some(:spare) => spare[dish] > 0
      some(:box(helper, gets)) => 0 <= helper < entries.size
        and held[helper][dish] > 0
        and may_take(helper, entries[helper], held[helper], gets, limit)
        and is_nearer(routes, gets, dish)
    }
  }
}

spec fn is_nearer(routes: [Route?], dish: Int, than: Int) -> Bool {
  routes[dish] is some(a) and routes[than] is some(b) and a.helpers < b.helpers
}

// If a cook may take a dish that has a route, then so has everything in their box.
spec fn miss_no_dish(routes: [Route?], entries: [Entry], held: [List<Int>], limit: Limit) -> Bool {
  every helper, entry in entries {
    every gets, route in routes {
      if route is not none and may_take(helper, entry, held[helper], gets, limit) {
        every dish in 0..entries.size { held[helper][dish] == 0 or routes[dish] is not none }
      }
    }
  }
}

// This many portions of the dish have gone from the spare table to this box, and no others moved.
spec fn has_moved(before: Deal, after: Deal, to: Int, dish: Int, count: Int) -> Bool {
  after.spare == before.spare.with_item_at(dish, before.spare[dish] - count)
    and every seat, box in before.boxes {
      added = if seat == to { count } else { 0 }
      after.boxes[seat].size == box.size + added and every other in 0..before.boxes.size {
        after.boxes[seat].count(it => it == other)
          == box.count(it => it == other) + (if other == dish { added } else { 0 })
      }
    }
}

spec fn no_box_shrinks(before: Deal, after: Deal) -> Bool {
  every seat, box in before.boxes { after.boxes[seat].size >= box.size }
}

// A box that was full has no more of a dish than half its size, rounded up, or than it had before.
spec fn full_boxes_stay_varied(entries: [Entry], before: Deal, after: Deal) -> Bool {
  every seat, box in before.boxes {
    box.size < entries[seat].box_size() or every dish in 0..entries.size {
      after.boxes[seat].count(it => it == dish)
        <= max((box.size + 1) / 2, box.count(it => it == dish))
    }
  }
}

// A box has gained as much as it has grown, and exchanged each portion that it no longer has.
spec fn has_right_figures(before: Deal, after: Deal) -> Bool {
  every seat, box in before.boxes {
    now = after.boxes[seat]
    lost = range_list(0, before.boxes.size)
      .map(dish => max(0, box.count(it => it == dish) - now.count(it => it == dish)))
    after.traded_by(seat).gained == now.size - box.size
      and after.traded_by(seat).exchanged == lost.sum()
  }
}

// ## No deal is fuller
// Call a dish scarce if it has no route. When no trade is left, every scarce portion is in a box.
// And a cook who would eat any other dish has a full box, with nothing scarce in it. So no deal can
// box more of the scarce dishes, or give any cook more of the rest.

spec fn portions_in(dealt: Deal) -> Int { dealt.boxes.sum(box => box.size) }

spec fn is_fullest(entries: [Entry], dealt: Deal) -> Bool {
  every other: Deal {
    if is_fair(entries, other) { portions_in(other) <= portions_in(dealt) }
  }
}

spec fn is_scarce(routes: [Route?], dish: Int) -> Bool {
  0 <= dish < routes.size and routes[dish] is none
}

spec fn scarce_in(box: [Int], routes: [Route?]) -> Int {
  box.count(dish => is_scarce(routes, dish))
}

spec fn if_scarce(routes: [Route?], dish: Int, count: Int) -> Int {
  if is_scarce(routes, dish) { count } else { 0 }
}

spec fn leaves_no_trade(routes: [Route?], entries: [Entry], dealt: Deal) -> Bool {
  routes.size == entries.size and every dish in 0..entries.size {
    if is_scarce(routes, dish) {
      dealt.spare[dish] == 0
    } else {
      every seat, box in dealt.boxes {
        if would_eat(seat, entries[seat], dish) {
          box.size == entries[seat].box_size() and scarce_in(box, routes) == 0
        }
      }
    }
  }
}

proof fn no_deal_is_fuller(entries: [Entry], dealt: Deal, routes: [Route?]) {
  require is_fair(entries, dealt) and leaves_no_trade(routes, entries, dealt)
  claim is_fullest(entries, dealt)

  prove every other: Deal {
    if is_fair(entries, other) { portions_in(other) <= portions_in(dealt) }
  } by {
    is_no_fuller(entries, other, dealt, routes)
  }
}

proof fn is_no_fuller(entries: [Entry], other: Deal, dealt: Deal, routes: [Route?]) {
  require is_fair(entries, other)
    and is_fair(entries, dealt)
    and leaves_no_trade(routes, entries, dealt)
  claim portions_in(other) <= portions_in(dealt)

  scarce_in_boxes(entries, other, routes)
  scarce_in_boxes(entries, dealt, routes)
  sum_le(
    range_list(0, entries.size),
    dish => if_scarce(routes, dish, entries[dish].brought - other.spare[dish]),
    dish => if_scarce(routes, dish, entries[dish].brought - dealt.spare[dish]),
  )

  prove every seat, box in other.boxes {
    box.size - scarce_in(box, routes)
      <= dealt.boxes[seat].size - scarce_in(dealt.boxes[seat], routes)
  } by {
    if box.first_where(dish => not is_scarce(routes, dish)) is some(dish) {
      prove would_eat(seat, entries[seat], dish) and 0 <= dish < entries.size
    }
  }

  add_up_the_rest(other.boxes, dealt.boxes, routes)
}

// The boxes have all of the scarce dishes that isn't spare.
proof fn scarce_in_boxes(entries: [Entry], dealt: Deal, routes: [Route?]) {
  require is_fair(entries, dealt) and routes.size == entries.size
  claim dealt.boxes.sum(box => scarce_in(box, routes)) == range_list(0, entries.size)
    .sum(dish => if_scarce(routes, dish, entries[dish].brought - dealt.spare[dish]))

  prove every box in dealt.boxes {
    scarce_in(box, routes) == range_list(0, routes.size)
      .sum(dish => if_scarce(routes, dish, box.count(it => it == dish)))
  } by {
    count_by_dish(box, routes)
  }

  prove every dish in 0..entries.size {
    dealt.boxes.sum(box => if_scarce(routes, dish, box.count(it => it == dish)))
      == if_scarce(routes, dish, dealt.boxes.sum(box => i128(box.count(it => it == dish))))
  }

  sum_by_rows_or_columns(
    dealt.boxes,
    range_list(0, entries.size),
    (box, dish) => if_scarce(routes, dish, box.count(it => it == dish)),
    box => scarce_in(box, routes),
    dish => if_scarce(routes, dish, entries[dish].brought - dealt.spare[dish]),
  )
}

proof fn count_by_dish(box: [Int], routes: [Route?]) {
  claim scarce_in(box, routes)
    == range_list(0, routes.size).sum(dish => if_scarce(routes, dish, box.count(it => it == dish)))

  last = box.last() else return
  rest = box[..box.size - 1]
  count_by_dish(rest, routes)
  dishes = range_list(0, routes.size)
  if is_scarce(routes, last) {
    sum_differs_at(
      dishes,
      last,
      dish => if_scarce(routes, dish, box.count(it => it == dish)),
      dish => if_scarce(routes, dish, rest.count(it => it == dish)),
    )
  }
}

proof fn add_up_the_rest(a: [List<Int>], b: [List<Int>], routes: [Route?]) {
  require a.size == b.size and every seat, box in a {
    box.size - scarce_in(box, routes) <= b[seat].size - scarce_in(b[seat], routes)
  }

  claim a.sum(box => box.size) - a.sum(box => scarce_in(box, routes))
    <= b.sum(box => box.size) - b.sum(box => scarce_in(box, routes))

  if a.size > 0 { add_up_the_rest(a[..a.size - 1], b[..b.size - 1], routes) }
}
