// What trading has to keep, and the proof that no deal is fuller than Fullest boxes.
part of trading

spec fn would_eat(seat: Int, entry: Entry, dish: Int) -> Bool {
  dish != seat and entry.ticked.has(dish)
}

// One more of this dish wouldn't take the cook over half of what they brought, rounded up.
spec fn is_under_half(entry: Entry, count: Int) -> Bool { 2 * count < entry.brought }

spec fn may_take(seat: Int, entry: Entry, held: [Int], dish: Int, keeps_variety: Bool) -> Bool {
  0 <= dish < held.size
    and would_eat(seat, entry, dish)
    and (not keeps_variety or is_under_half(entry, held[dish]))
}

spec fn counts_the_boxes(held: [List<Int>], dealt: Deal) -> Bool {
  held.size == dealt.boxes.size and every seat, box in dealt.boxes {
    held[seat].size == held.size
      and every dish in 0..held.size { held[seat][dish] == box.count(it => it == dish) }
  }
}

// Every spare has a route, and every route leads to a spare by steps that its helpers may take.
spec fn lead_to_spares(
  routes: [Route?],
  entries: [Entry],
  held: [List<Int>],
  spare: [Int],
  keeps_variety: Bool,
) -> Bool {
  routes.size == entries.size and every dish, route in routes {
    (route?.helpers else 0) >= 0 and match route?.source {
      none => spare[dish] <= 0
      some(:spare) => spare[dish] > 0
      some(:box(helper, gets)) => 0 <= helper < entries.size
        and held[helper][dish] > 0
        and may_take(helper, entries[helper], held[helper], gets, keeps_variety)
        and is_nearer(routes, gets, dish)
    }
  }
}

spec fn is_nearer(routes: [Route?], dish: Int, than: Int) -> Bool {
  routes[dish] is some(a) and routes[than] is some(b) and a.helpers < b.helpers
}

// If a cook may take a dish that has a route, then so has everything in their box.
spec fn miss_no_dish(
  routes: [Route?],
  entries: [Entry],
  held: [List<Int>],
  keeps_variety: Bool,
) -> Bool {
  every helper, entry in entries {
    every gets, route in routes {
      if route is not none and may_take(helper, entry, held[helper], gets, keeps_variety) {
        every dish in 0..entries.size { held[helper][dish] == 0 or routes[dish] is not none }
      }
    }
  }
}

// This many portions of the dish have gone from the spare table to this box, and no others moved.
spec fn has_moved(before: Deal, after: Deal, to: Int, dish: Int, count: Int) -> Bool {
  after.spare == before.spare.with_item_at(dish, before.spare[dish] - count)
    and every seat, box in before.boxes {
      added = if seat == to { count } else { 0 }
      after.boxes[seat].size == box.size + added and every other in 0..before.boxes.size {
        after.boxes[seat].count(it => it == other)
          == box.count(it => it == other) + (if other == dish { added } else { 0 })
      }
    }
}

spec fn no_box_shrinks(before: Deal, after: Deal) -> Bool {
  every seat, box in before.boxes { after.boxes[seat].size >= box.size }
}

// A box that was full has no more of a dish than half its size, rounded up, or than it had before.
spec fn full_boxes_stay_varied(entries: [Entry], before: Deal, after: Deal) -> Bool {
  every seat, box in before.boxes {
    box.size < entries[seat].brought or every dish in 0..entries.size {
      after.boxes[seat].count(it => it == dish)
        <= max((box.size + 1) / 2, box.count(it => it == dish))
    }
  }
}

// A box has gained as much as it has grown, and exchanged each portion that it no longer has.
spec fn has_right_figures(before: Deal, after: Deal) -> Bool {
  every seat, box in before.boxes {
    now = after.boxes[seat]
    lost = range_list(0, before.boxes.size)
      .map(dish => max(0, box.count(it => it == dish) - now.count(it => it == dish)))
    after.traded_by(seat).gained == now.size - box.size
      and after.traded_by(seat).exchanged == lost.sum()
  }
}
