import codec
import random
import sha256
import ../share/food { Room }
import ./dealing { Count, cook, give_some_rooms }

const chili = 0
const dal = 1
const pie = 2
const stew = 3

// Ann's, Bo's, Cy's and Di's boxes, and then the spare table.
fn portions(entries: [Entry], way: Way) -> List<Text> {
  dealt = deal(entries, way)
  List.filled_by(4, seat => describe(dealt.counts_in_box(seat))) + [describe(dealt.spare)]
}

fn describe(counts: [Int]) -> Text {
  names = ["Chili", "Dal", "Pie", "Stew"]
  [0, 1, 2, 3].filter(it => counts[it] > 0).map(it => "{counts[it]} {names[it]}").join(", ")
}

test "each way goes further than the one before" {
  entries = [
    cook(2, [dal, stew]),
    cook(2, [pie, stew]),
    cook(2, [stew]),
    cook(2, [chili, dal, pie]),
  ]
  expect portions(entries, :rounds_only)
    == ["1 Dal", "1 Pie, 1 Stew", "1 Stew", "1 Chili, 1 Dal", "1 Chili, 1 Pie"]
  expect portions(entries, :varied)
    == ["2 Dal", "1 Pie, 1 Stew", "1 Stew", "1 Chili, 1 Pie", "1 Chili"]
  expect portions(entries, :fullest) == ["2 Dal", "2 Pie", "2 Stew", "2 Chili", ""]
}

test "the trade that leaves the fewest pairs is taken" {
  entries = [
    cook(2, [dal, stew]),
    cook(1, [pie, stew]),
    cook(1, [chili, stew]),
    cook(2, [chili, pie]),
  ]
  expect portions(entries, :rounds_only)
    == ["1 Dal, 1 Stew", "1 Pie", "1 Chili", "1 Chili", "1 Stew"]
  expect portions(entries, :varied) == ["1 Dal, 1 Stew", "1 Stew", "1 Chili", "1 Chili, 1 Pie", ""]
}

test "a tie goes to the earliest dish on the list" {
  entries = [cook(1, [dal, pie, stew]), cook(1, [pie, stew]), cook(1, [chili]), cook(1, [dal, pie])]
  expect portions(entries, :rounds_only) == ["1 Dal", "1 Pie", "1 Chili", "", "1 Stew"]
  expect portions(entries, :varied) == ["1 Stew", "1 Pie", "1 Chili", "1 Dal", ""]
}

test "the emptiest box goes first, and a short cook helps" {
  entries = [cook(2, [pie, stew]), cook(1, [chili]), cook(1, [dal, stew]), cook(1, [pie])]
  expect portions(entries, :rounds_only) == ["1 Pie", "1 Chili", "1 Stew", "", "1 Chili, 1 Dal"]
  expect portions(entries, each(Way.varied, Way.fullest))
    == ["1 Stew", "1 Chili", "1 Dal", "1 Pie", "1 Chili"]
}

test "a trade that would take a helper over half is only made for the fullest boxes" {
  entries = [
    cook(5, [dal, pie, stew]),
    cook(4, [chili, pie]),
    cook(3, [chili, dal]),
    cook(6, [dal]),
  ]
  expect portions(entries, each(Way.rounds_only, Way.varied))
    == ["2 Pie, 3 Stew", "3 Chili, 1 Pie", "2 Chili, 1 Dal", "3 Dal", "3 Stew"]
  expect portions(entries, :fullest)
    == ["1 Pie, 4 Stew", "2 Chili, 2 Pie", "3 Chili", "4 Dal", "2 Stew"]
}

test "a helper's limit is half of their room, or of what they brought if that's less" {
  // In the second, the host has counted fewer than Ann has room for.
  (brought, room) = each((3, 2), (2, 3))
  ann = Entry { brought: Count(brought), ticked: [pie, stew], room: Room(room) }
  entries = [ann, cook(2, [pie]), cook(2, [chili]), cook(2, [dal])]
  expect portions(entries, each(Way.rounds_only, Way.varied))[..4]
    == ["1 Pie, 1 Stew", "1 Pie", "2 Chili", "2 Dal"]
  expect portions(entries, :fullest)[..4] == ["2 Stew", "2 Pie", "2 Chili", "2 Dal"]
}

test "an empty list, a cook alone, and ticks that don't count leave nothing to trade" (way: Way) {
  for entries in [
    List<Entry>(),
    [cook(4, [0])],
    [cook(2, [0, 1, 1, 7, -1]), cook(1, [0])],
    [cook(0, [1, 2]), cook(3, []), cook(2, [0, 1])],
  ] {
    (dealt, rounds) = (deal(entries, way), dealing.deal_rounds(entries))
    expect dealt.boxes == rounds.boxes and dealt.spare == rounds.spare
    expect figures(entries, way).all(it => it == (0, 0))
  }
}

test "a box's figures compare it with the rounds, whatever came between" {
  pairs = [cook(2, [dal, stew]), cook(2, [pie, stew]), cook(2, [stew]), cook(2, [chili, dal, pie])]
  expect figures(pairs, :rounds_only) == [(0, 0), (0, 0), (0, 0), (0, 0)]
  expect figures(pairs, :varied) == [(1, 0), (0, 0), (0, 0), (0, 1)]
  expect figures(pairs, :fullest) == [(1, 0), (0, 1), (1, 0), (0, 1)]  // Di helps twice.

  ann_stays_short = [cook(2, [pie, stew]), cook(1, [chili]), cook(1, [dal, stew]), cook(1, [pie])]
  expect figures(ann_stays_short, each(Way.varied, Way.fullest)) == [(0, 1), (0, 0), (0, 1), (1, 0)]
}

// What each box gained and exchanged.
fn figures(entries: [Entry], way: Way) -> List<(Int, Int)> {
  dealt = deal(entries, way)
  List.filled_by(
    entries.size,
    seat => (dealt.traded_by(seat).gained, dealt.traded_by(seat).exchanged),
  )
}

// Few ticks make for long trades, and small batches for ties.
fn random_entries(edit rng: random.Rng) -> List<Entry> {
  (cooks, most, keenness) = (3 + rng.below(5), 1 + rng.below(9), 3 + rng.below(6))
  var entries = List<Entry>()
  for _ in 0..cooks {
    var ticked = List<Int>()
    for dish in 0..cooks {
      if rng.below(10) < keenness { ticked.push(dish) }
    }

    brought = if rng.below(12) == 0 { 0 } else { most - rng.below(min(most, 4)) }
    entries.push(cook(Count(brought), ticked))
  }

  entries
}

test "it matches a plain model, which tries every trade" (seed: u32) {
  set_time_limit(2m)
  var rng = random.new(seed)
  for _ in 0..10 {
    entries = random_entries(edit rng)
    compare_with_the_model(entries)
    compare_with_the_model(give_some_rooms(entries, edit rng))
  }
}

fn compare_with_the_model(entries: [Entry]) {
  var plain = table_of(dealing.deal_rounds(entries))
  expect table_of(deal(entries, :rounds_only)) == plain
  while best_trade(entries, plain, has_limit: true) is some(after) { plain = after }
  expect table_of(deal(entries, :varied)) == plain
  while best_trade(entries, plain, has_limit: false) is some(after) { plain = after }
  expect table_of(deal(entries, :fullest)) == plain
  for way in Way.all {
    expect figures(entries, way) == figures_by_hand(entries, way)
  }
}

fn size_of_box(entry: Entry) -> Int {
  if entry.room is some(room) and room <= entry.brought { room } else { entry.brought }
}

// Each portion that's in the box now is crossed off the list of what the rounds gave it.
fn figures_by_hand(entries: [Entry], way: Way) -> List<(Int, Int)> {
  var found = List<(Int, Int)>()
  rounds = dealing.deal_rounds(entries)
  for seat, box in deal(entries, way).boxes {
    var missing = copy rounds.boxes[seat], new = 0
    for dish in box {
      if missing.find(dish) is some(at) { _ = missing.remove(at) } else { new += 1 }
    }

    found.push((new - missing.size, missing.size))
  }

  found
}

// How many of each dish are in each box, and on the spare table.
data Table { boxes: List<List<Int>>, spare: List<Int> }

fn table_of(dealt: Deal) -> Table {
  boxes = List.filled_by(dealt.boxes.size, seat => dealt.counts_in_box(seat))
  Table { boxes, spare: dealt.spare }
}

// `steps` is the dish that the short cook takes, its helper, the dish that they get, and so on.
data Trade { steps: List<Int>, cooks: List<Int>, after: Table }

fn best_trade(entries: [Entry], before: Table, has_limit: Bool) -> Table? {
  seats = List.filled_by(entries.size, seat => Int(seat))
  for short in seats.sorted_by(seat => before.boxes[seat].sum()) {
    if before.boxes[short].sum() == size_of_box(entries[short]) { continue }
    var begun = [Trade { steps: [], cooks: [short], after: before }].list()
    while not begun.is_empty() {
      (finished, longer) = go_on_with(begun, entries, has_limit)
      if finished.min_by(it => (pairs_in(it.after), it.steps[..])) is some(best) {
        return best.after
      }

      begun = longer
    }
  }

  none
}

// In each trade, the last cook takes each dish that they may, from each place that has it.
fn go_on_with(begun: [Trade], entries: [Entry], has_limit: Bool) -> (List<Trade>, List<Trade>) {
  var finished = List<Trade>(), longer = List<Trade>()
  for trade in begun {
    (taker, is_helper) = (trade.cooks[trade.cooks.size - 1], trade.cooks.size > 1)
    for dish in entries[taker].ticked {
      if dish == taker or (is_helper and dish == trade.steps[trade.steps.size - 2]) { continue }
      var taken = copy trade
      taken.steps.push(dish)
      taken.after.boxes[taker][dish] += 1
      is_over_half = taken.after.boxes[taker][dish] > size_of_box(entries[taker]).ceil_div(2)
      if has_limit and is_helper and is_over_half { continue }

      for helper, box in trade.after.boxes {
        if box[dish] == 0 or trade.cooks.has(helper) { continue }
        var helped = copy taken
        helped.steps.push(helper)
        helped.cooks.push(helper)
        helped.after.boxes[helper][dish] -= 1
        longer.push(helped)
      }

      if is_helper and taken.after.spare[dish] > 0 {
        taken.after.spare[dish] -= 1
        finished.push(taken)
      }
    }
  }

  (finished, longer)
}

fn pairs_in(table: Table) -> Int {
  table.boxes.sum(box => box.sum(count => count * (count - 1) / 2))
}

// The digests were taken from the release before cooks could give a number.
test "lists on which nobody gives a number are dealt as they always were" {
  var digests = List<Text>()
  for way in Way.all {
    var rng = random.new(1), deals = ""
    for _ in 0..300 {
      dealt = deal(random_entries(edit rng), way)
      for seat, box in dealt.boxes {
        (order, traded) = (box.map(dish => "{dish}").join(" "), dealt.traded_by(seat))
        deals.add("{order}, {dealt.spare[seat]}, {traded.gained}, {traded.exchanged}\n")
      }
    }

    digests.push(codec.hex(sha256.sha256(deals)[..8]))
  }

  expect digests == ["4b6459c877cc500c", "daee875ed53c6788", "0f0d6b5af52db640"]
}
