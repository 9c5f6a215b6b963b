// Deals portions into boxes. A cook and their dish are both known by their seat, which is their
// place on the list.

pub const max_portions = 99

pub type Count = Int where 0 <= it <= 99, "Enter a number from 0 to 99."

// `ticked` has the seats of the dishes that this cook would eat.
pub data Entry { brought: Count, ticked: List<Int> }

// There's a box and a spare count for each seat. A box has a dish's seat for each portion, in the
// order that they were dealt. Nobody gets a portion after missing a round, so the first is from
// round 1, the second from round 2, and so on.
pub data Deal { boxes: List<List<Int>>, spare: List<Int> }

pub fn deal(entries: [Entry]) -> Deal {
  claim is_fair(entries, result)

  var dealt = Deal {
    boxes: List.filled(entries.size, List<Int>()),
    spare: entries.map(entry => Int(entry.brought)),
  }

  for round in 0..max_portions {
    // Each round starts one seat further on, so that nobody always picks first.
    for turn in 0..entries.size { dealt.take_turn(entries, (round + turn) % entries.size) }
  }

  dealt
}

fn Deal.take_turn(edit self, entries: [Entry], seat: Int) {
  if @boxes[seat].size >= entries[seat].brought { return }
  dish = choose(seat, entries[seat].ticked, @boxes[seat], @spare) else return
  @boxes[seat].push(dish)
  @spare[dish] -= 1
}

// Picks a dish that the cook has the fewest of. A tie goes to the one with the most left, which
// keeps more dishes going for longer, and then to the next one after their own, so that the cooks
// don't all reach for the same dish.
fn choose(seat: Int, ticked: [Int], box: [Int], left: [Int]) -> Int? {
  on_offer = ticked.filter(dish => dish != seat and left.get(dish) is some(count) and count > 0)
  on_offer.min_by(dish => (box.count(it => it == dish), -left[dish], dish < seat, dish))
}

// The brief's rules for a finished deal. It shares no code with `deal`, which it judges.
pub fn is_fair(entries: [Entry], dealt: Deal) -> Bool {
  dealt.boxes.size == entries.size
    and dealt.spare.size == entries.size
    and every seat, entry in entries {
      dealt.boxes[seat].size <= entry.brought
        and dealt.boxes[seat].all(
          dish => 0 <= dish < entries.size and dish != seat and entry.ticked.has(dish)
        )
        and dealt.spare[seat] >= 0
        and dealt.boxes.sum(box => box.count(it => it == seat)) + dealt.spare[seat] == entry.brought
    }
}
