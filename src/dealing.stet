// Deals portions into boxes, in rounds. A cook and their dish are both known by their seat, which
// is their place on the list.
import ../share/food { Room, max_portions }

pub type Count = Int where 0 <= it <= max_portions, "Enter a number from 0 to 99."

// `ticked` has the seats of the dishes that this cook would eat.
pub data Entry { brought: Count, ticked: List<Int>, room: Room? = none }

pub fn Entry.box_size(self) -> Int { food.box_size(@brought, @room) }

// There's a box and a spare count for each seat. A box has a dish's seat for each portion, in the
// order that they were dealt. Nobody gets a portion after missing a round, so until there are
// trades, the first is from round 1, the second from round 2, and so on.
pub data Deal {
  boxes: List<List<Int>>,
  spare: List<Int>,
  traded: List<Traded> = [],  // for each seat, or empty if it was dealt by the rounds alone
}

// How a box compares with what the rounds gave it: how many more portions it has, and how many of
// those from the rounds it no longer has.
pub data Traded { gained: Int = 0, exchanged: Int = 0 }

pub fn Deal.traded_by(self, seat: Int) -> Traded { @traded.get(seat) else Traded {} }

// How many of each dish are in this seat's box.
pub fn Deal.counts_in_box(self, seat: Int) -> List<Int> {
  List.filled_by(@boxes.size, dish => @boxes[seat].count(it => it == dish))
}

// trading.deal goes on from this to the whole deal.
pub fn deal_rounds(entries: [Entry]) -> Deal {
  claim is_fair(entries, result)
  claim has_level_piles(entries, result)
  claim is_fewest_first(entries, result)
  claim misses_no_turn(entries, result)
  claim is_complete(entries, result)

  var dealt = Deal {
    boxes: List.filled(entries.size, List<Int>()),
    spare: entries.map(entry => Int(entry.brought)),
  }

  if entries.is_empty() { return dealt }
  for round in 0..max_portions {
    invariant is_fair(entries, dealt) and has_level_piles(entries, dealt)
    invariant is_fewest_first(entries, dealt) and misses_no_turn(entries, dealt)
    invariant every seat, box in dealt.boxes {
      box.size == round or (box.size < round and is_finished(entries, dealt, seat))
    }

    // Each round starts one seat further on, so that nobody always picks first.
    first = round % entries.size
    for turn in first..first + entries.size {
      invariant is_fair(entries, dealt) and has_level_piles(entries, dealt)
      invariant is_fewest_first(entries, dealt) and misses_no_turn(entries, dealt)
      invariant every seat, box in dealt.boxes {
        has_picked = first <= seat < turn or seat + entries.size < turn
        turns = if has_picked { round + 1 } else { round }
        box.size == turns or (box.size < turns and is_finished(entries, dealt, seat))
      }

      dealt.take_turn(entries, if turn < entries.size { turn } else { turn - entries.size })
    }
  }

  dealt
}

fn Deal.take_turn(edit self, entries: [Entry], seat: Int) {
  proved require 0 <= seat < entries.size
    and is_fair(entries, self)
    and has_level_piles(entries, self)
  proved require is_fewest_first(entries, self) and misses_no_turn(entries, self)
  proved require is_finished(entries, self, seat) or is_next(entries, self, seat)
  claim is_fair(entries, self)
  claim has_level_piles(entries, self)
  claim is_fewest_first(entries, self)
  claim misses_no_turn(entries, self)
  claim every other in 0..entries.size {
    if is_finished(entries, old self, other) {
      is_finished(entries, self, other) and @boxes[other].size == (old @boxes)[other].size
    } else {
      @boxes[other].size == (old @boxes)[other].size + (if other == seat { 1 } else { 0 })
    }
  }

  if @boxes[seat].size >= entries[seat].box_size() { return }
  dish = choose(seat, entries[seat].ticked, @boxes[seat], @spare) else return
  @boxes[seat].push(dish)
  @spare[dish] -= 1
}

// Picks a dish that the cook has the fewest of. A tie goes to the one with the most left, which
// keeps more dishes going for longer, and then to the next one after their own, so that the cooks
// don't all reach for the same dish.
fn choose(seat: Int, ticked: [Int], box: [Int], left: [Int]) -> Int? {
  claim if result is some(dish) { is_on_offer(seat, ticked, left, dish) }
  claim every other in 0..left.size {
    if is_on_offer(seat, ticked, left, other) {
      result is some(dish) and box.count(it => it == dish) <= box.count(it => it == other)
    }
  }

  on_offer = ticked.filter(dish => dish != seat and left.get(dish) is some(count) and count > 0)
  on_offer.min_by(dish => (box.count(it => it == dish), -left[dish], dish < seat, dish))
}

// The brief's rules for a finished deal. It shares no code with the dealing that it judges.
pub fn is_fair(entries: [Entry], dealt: Deal) -> Bool {
  dealt.boxes.size == entries.size
    and dealt.spare.size == entries.size
    and every seat, entry in entries {
      dealt.boxes[seat].size <= entry.brought
        and (entry.room is not some(room) or dealt.boxes[seat].size <= room)
        and dealt.boxes[seat].all(
          dish => 0 <= dish < entries.size and dish != seat and entry.ticked.has(dish)
        )
        and dealt.spare[seat] >= 0
        and dealt.boxes.sum(box => i128(box.count(it => it == seat))) + dealt.spare[seat]
          == entry.brought
    }
}

// Nobody goes home short while a dish that they ticked is on the spare table.
pub fn is_complete(entries: [Entry], dealt: Deal) -> Bool {
  dealt.boxes.size == entries.size
    and dealt.spare.size == entries.size
    and every seat, entry in entries {
      dealt.boxes[seat].size == entry.box_size() or every dish, left in dealt.spare {
        left == 0 or dish == seat or not entry.ticked.has(dish)
      }
    }
}

spec fn is_on_offer(seat: Int, ticked: [Int], left: [Int], dish: Int) -> Bool {
  0 <= dish < left.size and dish != seat and ticked.has(dish) and left[dish] > 0
}

// This cook's box is full, or there's nothing left that they'd eat.
spec fn is_finished(entries: [Entry], dealt: Deal, seat: Int) -> Bool {
  dealt.boxes[seat].size == entries[seat].box_size() or every dish in 0..entries.size {
    not is_on_offer(seat, entries[seat].ticked, dealt.spare, dish)
  }
}

// Nobody has two more of one dish than of another that they ticked and that hasn't run out. This
// is what `is_fewest_first` comes to in the boxes, and it doesn't depend on the order of turns.
spec fn has_level_piles(entries: [Entry], dealt: Deal) -> Bool {
  every seat, box in dealt.boxes {
    every passed_over in 0..entries.size {
      every taken in 0..entries.size {
        if is_on_offer(seat, entries[seat].ticked, dealt.spare, passed_over) {
          box.count(it => it == taken) <= box.count(it => it == passed_over) + 1
        }
      }
    }
  }
}

// One cook's turn in one round. Rounds count from 0, so it deals `boxes[seat][round]`, if anything.
spec data Turn { round: Int, seat: Int }

// Turns go round the list in order, and each round starts one seat further on.
spec fn is_before(a: Turn, b: Turn, cooks: Int) -> Bool {
  if a.round != b.round or cooks <= 0 { return a.round < b.round }
  first = a.round % cooks
  first <= a.seat < b.seat or b.seat < first <= a.seat or a.seat < b.seat < first
}

spec fn is_dealt_after(dealt: Deal, dish: Int, turn: Turn) -> Bool {
  any seat, box in dealt.boxes {
    any round, taken in box {
      taken == dish and is_before(turn, Turn { round, seat }, dealt.boxes.size)
    }
  }
}

// At each turn, the cook had no more of the dish that they got than of any other that they'd ticked
// and that was left. A dish was left if some of it was dealt later, or never.
spec fn is_fewest_first(entries: [Entry], dealt: Deal) -> Bool {
  every seat, box in dealt.boxes {
    every round, taken in box {
      every dish in 0..entries.size {
        was_left = dealt.spare[dish] > 0 or is_dealt_after(dealt, dish, Turn { round, seat })
        if was_left and dish != seat and entries[seat].ticked.has(dish) {
          box[..round].count(it => it == taken) <= box[..round].count(it => it == dish)
        }
      }
    }
  }
}

// If a box stops short, nothing that its cook ticked is dealt after the turn that they missed.
spec fn misses_no_turn(entries: [Entry], dealt: Deal) -> Bool {
  every seat, box in dealt.boxes {
    box.size == entries[seat].box_size() or every dish in 0..entries.size {
      if dish != seat and entries[seat].ticked.has(dish) {
        not is_dealt_after(dealt, dish, Turn { round: box.size, seat })
      }
    }
  }
}

// This cook's next turn follows all that's been dealt, and nobody who's still waiting is ahead.
spec fn is_next(entries: [Entry], dealt: Deal, seat: Int) -> Bool {
  turn = Turn { round: dealt.boxes[seat].size, seat }
  every other, box in dealt.boxes {
    not is_before(turn, Turn { round: box.size - 1, seat: other }, entries.size)
      and (is_finished(entries, dealt, other)
        or not is_before(Turn { round: box.size, seat: other }, turn, entries.size))
  }
}
