import random

pub fn cook(brought: Count, ticked: [Int]) -> Entry { Entry { brought, ticked } }

fn dealt_as(boxes: List<List<Int>>, spare: List<Int>) -> Deal { Deal { boxes, spare } }

test "an empty list, and a cook alone" {
  expect deal_rounds([]) == dealt_as([], [])
  expect deal_rounds([cook(4, [0])]) == dealt_as([[]], [4])
}

test "a tick for your own dish, a repeated one or one for no dish changes nothing" {
  expect deal_rounds([cook(2, [0, 1, 1, 7, -1]), cook(1, [0])]) == dealt_as([[1], [0]], [1, 0])
}

test "a cook who brought nothing or ticked nothing gets nothing" {
  expect deal_rounds([cook(0, [1, 2]), cook(3, []), cook(2, [0, 1])])
    == dealt_as([[], [], [1, 1]], [0, 1, 2])
}

test "variety comes before the size of a batch" {
  entries = [cook(5, [1, 2]), cook(2, []), cook(20, [])]
  expect deal_rounds(entries) == dealt_as([[2, 1, 2, 1, 2], [], []], [5, 0, 17])
}

test "a dish that runs out is shared, and the first pick moves on each round" {
  entries = [cook(9, [2]), cook(9, [2]), cook(3, [])]
  expect deal_rounds(entries) == dealt_as([[2], [2, 2], []], [9, 9, 0])
}

test "a box stops at its cook's room, and their whole batch is still dealt out" {
  entries = [Entry { ..cook(5, [1]), room: 2 }, cook(6, [0])]
  expect deal_rounds(entries) == dealt_as([[1, 1], [0, 0, 0, 0, 0]], [0, 4])
}

test "room for more than a cook brought doesn't make their box bigger" {
  expect deal_rounds([Entry { ..cook(2, [1]), room: 5 }, cook(6, [])])
    == dealt_as([[1, 1], []], [2, 4])
  expect deal_rounds([Entry { ..cook(0, [1]), room: 5 }, cook(6, [])]) == dealt_as([[], []], [0, 6])
}

test "equal batches that everyone ticks fill every box" {
  (cooks, batch) = (each(2, 3, 4, 5, 8, 30), Count(each(1, 2, 7, 12, 99)))
  everything = List.filled_by(cooks, seat => Int(seat))
  dealt = deal_rounds(List.filled(cooks, cook(batch, everything)))
  expect dealt.boxes.all(box => box.size == batch) and dealt.spare.sum() == 0
}

test "it matches a plain model" (seed: u32) {
  var rng = random.new(seed), entries = List<Entry>()
  cooks = 2 + rng.below(7)
  for _ in 0..cooks {
    ticked = List.filled_by(rng.below(cooks * 2), _ => Int(rng.below(cooks)))
    entries.push(cook(Count(rng.below(14)), ticked))
  }

  with_rooms = give_some_rooms(entries, edit rng)
  for list in [entries, with_rooms] {
    expect deal_rounds(list) == deal_by_hand(list)
    expect is_fair(list, deal_rounds(list))
  }
}

// Half of the cooks give a number. Some are over what they brought, as when the host counts fewer.
pub fn give_some_rooms(entries: [Entry], edit rng: random.Rng) -> List<Entry> {
  var changed = entries.list()
  for edit entry in changed {
    if rng.chance(0.5) { entry.room = Room(rng.between(1, entry.brought + 2)) }
  }

  changed
}

// The cooks stand in a queue, whose first goes to the back after each round. Each walks once round
// the table from their own dish, and only changes their mind for a better one.
fn deal_by_hand(entries: [Entry]) -> Deal {
  var queue = List.filled_by(entries.size, seat => Int(seat))
  var boxes = List.filled(entries.size, List<Int>())
  var spare = entries.map(entry => Int(entry.brought))
  loop {
    on_table = spare.sum()
    for seat in queue {
      if boxes[seat].size == entries[seat].brought { continue }
      if entries[seat].room is some(room) and boxes[seat].size == room { continue }
      var best: Int? = none
      for step in 1..entries.size {
        dish = (seat + step) % entries.size
        if spare[dish] == 0 or not entries[seat].ticked.has(dish) { continue }
        held = best else dish
        fewer_by = boxes[seat].count(it => it == held) - boxes[seat].count(it => it == dish)
        best = if fewer_by > 0 or (fewer_by == 0 and spare[dish] > spare[held]) {
          dish
        } else {
          held
        }
      }

      taken = best else continue
      boxes[seat].push(taken)
      spare[taken] -= 1
    }

    if spare.sum() == on_table { return Deal { boxes, spare } }
    first = queue.remove(0)
    queue.push(first)
  }
}

test "each kind of unfair deal is noticed" {
  entries = [cook(1, [0, 1]), cook(2, [0]), cook(1, [])]
  expect is_fair(entries, dealt_as([[1], [0], []], [0, 1, 1]))
  expect not is_fair(entries, dealt_as([[0], [], []], [0, 2, 1]))      // their own dish
  expect not is_fair(entries, dealt_as([[2], [], []], [1, 2, 0]))      // not ticked
  expect not is_fair(entries, dealt_as([[1, 1], [], []], [1, 0, 1]))   // more than they brought
  expect not is_fair(entries, dealt_as([[1], [0], []], [0, 0, 1]))     // a portion lost
  expect not is_fair(entries, dealt_as([[1], [0], []], [1, 1, 1]))     // a portion in two places
  expect not is_fair(entries, dealt_as([[], [0, 0], []], [-1, 2, 1]))  // one that isn't there
}

test "a box is judged by its cook's room, and by what they brought" {
  entries = [Entry { ..cook(3, [1]), room: 2 }, Entry { ..cook(3, [0]), room: 4 }]
  full = dealt_as([[1, 1], [0, 0, 0]], [0, 1])
  expect is_fair(entries, full) and is_complete(entries, full)
  expect not is_fair(entries, dealt_as([[1, 1, 1], [0, 0, 0]], [0, 0]))
  expect not is_complete(entries, dealt_as([[1], [0, 0, 0]], [0, 2]))
  expect not is_fair([cook(4, []), entries[1]], dealt_as([[], [0, 0, 0, 0]], [0, 3]))
}

test "a wrong pick is noticed, even if the boxes end up the same and nothing is spare" {
  entries = [cook(4, [1, 2]), cook(2, [0]), cook(2, [0])]
  claim is_fewest_first(entries, dealt_as([[1, 2, 1, 2], [0, 0], [0, 0]], [0, 0, 0]))
  claim not is_fewest_first(entries, dealt_as([[1, 1, 2, 2], [0, 0], [0, 0]], [0, 0, 0]))
}

test "a cook who is served out of turn is noticed" {
  entries = [cook(9, [2]), cook(9, [2]), cook(3, [])]
  claim misses_no_turn(entries, dealt_as([[2], [2, 2], []], [9, 9, 0]))
  claim not misses_no_turn(entries, dealt_as([[2, 2], [2], []], [9, 9, 0]))
  claim not misses_no_turn(entries, dealt_as([[], [2, 2, 2], []], [9, 9, 0]))
}
