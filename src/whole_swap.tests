// Plays random steps on the server and on a plain model. A server that refused everything would
// keep every rule, so this checks that just the right steps are accepted, and then shown.
import calls { Edit, Seen }
import random
import server/scenarios { Reply, TestClient }
import ../share/food { Allergen, Room }
import ../share/ways { Way }
import ./boxes { Pile }
import ./dealing { Count, Entry }
import ./dishes
import ./hosting
import ./invitations
import ./main { play }
import ./sample_swap { Sample, open_sample }
import ./swap_steps { Hosted, batch_of, set_room, tick }
import ./swaps
import ./trading

// People are known by their place in `Game.people`, where the host is last.
const host = 4

type Step =
  | join
  | leave
  | remove
  | tick
  | untick
  | rename
  | set_room
  | close
  | count
  | pick_way
  | deal
  | take_back
  | pack
  | add_allergen

type Stage = open | closed | dealt

data PlainCook {
  who: Int,
  dish: Text,
  brought: Int,
  room: Room? = none,
  ticked: List<Int> = [],
  packed: Set<Text> = Set(),
  allergens: Set<Allergen> = Set(),
  late: Set<Allergen> = Set(),
}

data Game {
  sample: Sample,
  people: List<TestClient>,
  cooks: List<PlainCook>,
  stage: Stage = :open,
  way: Way = :varied,
}

test "the server agrees with a plain model of a swap" (seed: u32) with scenarios {
  set_time_limit(2m)
  play(() => {
    var game = new_game(), rng = random.new(seed)
    for number in 0..50 {
      // Closing is final, so it waits until halfway.
      step = if number == 25 { Step.close } else { Step.all[rng.below(Step.all.size)] }
      if step is :close and number < 25 { continue }
      is_for_host = step is :remove | :close | :count | :pick_way | :deal | :take_back
      who = if is_for_host and rng.below(5) > 0 { host } else { Int(rng.below(5)) }
      if game.cooks.is_empty() { return }
      game.take_step(step, who, rng.below(game.cooks.size), rng.below(5), "Dish {number}")
      game.check_lists()
      game.check_warnings()
      game.check_forecasts()
      if game.stage is :dealt {
        // A lone step seldom names a real pile, so someone also tries every dish.
        packer = rng.below(5)
        for seat in 0..game.cooks.size { game.take_step(:pack, packer, seat, rng.below(3), "") }
        game.check_boxes()
      }
    }
  })
}

fn new_game() -> Game {
  sample = open_sample()
  Game {
    people: [sample.ann, sample.bo, sample.cy, sample.di, sample.hal],
    cooks: [
      PlainCook { who: 0, dish: "Chili", brought: 5, ticked: [1, 2, 3] },
      PlainCook { who: 1, dish: "Dal", brought: 4, ticked: [0, 2] },
      PlainCook { who: 2, dish: "Pie", brought: 3, ticked: [0, 1] },
      PlainCook { who: 3, dish: "Stew", brought: 6, ticked: [1] },
    ],
    sample,
  }
}

// A broken rule or a panic would get 500, which doesn't count as a refusal.
fn is_accepted(reply: Reply, only_if: Bool) -> Bool {
  expect reply.status() / 100 == if only_if { 2 } else { 4 }
  only_if
}

// `seat` is that of the dish that the step is about, if it's about one.
fn Game.take_step(edit self, step: Step, who: Int, seat: Int, count: Int, name: Text) {
  (id, hal, client) = (copy @sample.id, copy @sample.hal, copy @people[who])
  listed = hal.send(Server.dishes.list(id))
  (dish, owner) = (listed[seat], @cooks[seat].who)
  allergen = Allergen.all[count % 3]  // There are few, so that one is often listed already.
  own_seat = @cooks.find_where(cook => cook.who == who)
  (is_cook, mine, is_open) = (own_seat is not none, own_seat else 0, @stage is :open)
  match step {
    :join => {
      link = hal.send(Server.invitations.code(id))
      reply = client.post_call(Server.invitations.accept(link, batch_of(name, count + 1)))
      if is_accepted(reply, is_open and not is_cook) {
        @cooks.push(PlainCook { who, dish: name, brought: count + 1 })
        @forget_ticks_for(who)
      }
    }
    :leave => {
      reply = client.post_call(Server.dishes.withdraw(id))
      if is_accepted(reply, is_open and is_cook) { _ = @cooks.remove(mine) }
    }
    :remove => {
      reply = client.post_call(Server.hosting.remove_cook(id, dish.cook_id))
      if is_accepted(reply, is_open and who == host) { _ = @cooks.remove(seat) }
    }
    :tick | :untick => {
      reply = client.post_call(Server.dishes.set_tick(dish.version, id, step is :tick))
      if is_accepted(reply, is_open and is_cook and owner != who) {
        @cooks[mine].ticked.retain(other => other != owner)
        if step is :tick { @cooks[mine].ticked.push(owner) }
      }
    }
    :rename => {
      var batch = batch_of(name, count + 1)
      batch.recipe.allergens = [allergen]
      renaming = Edit.of(listed[mine].batch, batch)
      reply = client.post_call(Server.dishes.update(id, renaming))
      if is_accepted(reply, is_open and is_cook and (@cooks[mine].room else 0) <= count + 1) {
        @cooks[mine] = PlainCook { ..@cooks[mine], dish: name, brought: count + 1 }
        @cooks[mine].allergens = Set.of([allergen])
        @forget_ticks_for(who)
      }
    }
    :set_room => {
      room = Room.of(count)  // 0 clears it.
      reply = client.post_call(Server.dishes.set_room(id, Edit.of(@cooks[mine].room, room)))
      if is_accepted(reply, is_open and is_cook and count <= @cooks[mine].brought) {
        @cooks[mine].room = room
      }
    }
    :add_allergen => {
      standings = hal.send(Server.hosting.standings(id))  // These have every box, or a trial deal.
      reply = client.post_call(Server.dishes.add_allergens(id, [allergen]))
      if is_accepted(reply, not is_open and is_cook) and not @cooks[mine].allergens.has(allergen) {
        _ = @cooks[mine].allergens.add(allergen)
        _ = @cooks[mine].late.add(allergen)
      }

      expect hal.send(Server.hosting.standings(id)) == standings
    }
    :close => {
      reply = client.post_call(Server.hosting.close(id, @sample.as_seen()))
      if is_accepted(reply, is_open and who == host and @cooks.size >= 2) { @stage = :closed }
    }
    :count => {
      reply =
        client.post_call(Server.hosting.set_count(dish.cook_id, id, Seen.of(dish.brought), count))
      if is_accepted(reply, @stage is :closed and who == host) { @cooks[seat].brought = count }
    }
    :pick_way => {
      way = Way.all[count % 3]
      reply = client.post_call(Server.hosting.set_way(id, way))
      if is_accepted(reply, @stage is not :dealt and who == host) { @way = way }
    }
    :deal => {
      reply = client.post_call(Server.hosting.deal(id, @sample.as_seen()))
      if is_accepted(reply, @stage is :closed and who == host) { @stage = :dealt }
    }
    :take_back => {
      reply = client.post_call(Server.hosting.take_back(id, @sample.as_seen()))
      if is_accepted(reply, @stage is :dealt and who == host) {
        @stage = :closed
        for edit cook in @cooks { cook.packed = Set() }
      }
    }
    :pack => {
      outcome = if is_cook { client.send(Server.boxes.outcome(id)) } else { none }
      size = portions_of(@cooks[seat].dish, outcome?.packing_list?.piles else [])
      reply = client.post_call(Server.boxes.set_packed(dish.cook_id, id, size, count > 0))
      if is_accepted(reply, size > 0) {
        edit packed = @cooks[mine].packed
        if count > 0 { _ = packed.add(dish.cook_id) } else { _ = packed.swap_remove(dish.cook_id) }
      }
    }
  }
}

fn Game.forget_ticks_for(edit self, who: Int) {
  for edit cook in @cooks { cook.ticked.retain(other => other != who) }
}

fn portions_of(dish: Str, piles: [Pile]) -> Int {
  piles.filter(pile => pile.dish.batch.recipe.name == dish).sum(pile => pile.count)
}

fn Game.check_lists(self) {
  for eater in @cooks {
    listed = @people[eater.who].send(Server.dishes.list(@sample.id))
    expect listed.map(it => (Text(it.batch.recipe.name), it.brought, it.my_tick is :ticked))
      == @cooks.map(cook => (copy cook.dish, cook.brought, eater.ticked.has(cook.who)))
    expect listed.map(it => (Set.of(it.batch.recipe.allergens), Set.of(it.late_allergens)))
      == @cooks.map(cook => (copy cook.allergens, copy cook.late))
    expect listed.map(it => it.my_room)
      == @cooks.map(cook => if cook.who == eater.who { cook.room } else { none })
  }
}

// Everyone in the swap is warned of every late allergen. Someone who has left isn't.
fn Game.check_warnings(self) {
  late = @cooks.map(cook => copy cook.late)
  for who, person in @people {
    flags = person.send(Server.swaps.mine()).map(swap => swap.has_allergen_warning)
    if who == host or @cooks.any(cook => cook.who == who) {
      expect flags == [late.any(it => it.size > 0)]
      expect person.send(Server.dishes.list(@sample.id)).map(it => Set.of(it.late_allergens))
        == late
    } else {
      expect flags.is_empty() and person.send(Server.dishes.list(@sample.id)) fails _
    }
  }
}

// trading.tests checks the deal itself. This checks that it's given what people asked for.
fn Game.deal_by(self, way: Way) -> dealing.Deal {
  entries = @cooks.map(eater => {
    seats = List.filled_by(@cooks.size, seat => Int(seat))
    Entry {
      brought: Count(eater.brought),
      ticked: seats.filter(seat => eater.ticked.has(@cooks[seat].who)),
      room: eater.room,
    }
  })

  trading.deal(entries, way)
}

fn Game.check_forecasts(self) {
  (standings, chosen) = (@sample.as_seen().value, @deal_by(@way))
  expect standings.way == @way
  expect standings.cooks.map(it => it.room) == @cooks.map(cook => cook.room)
  expect standings.cooks.map(it => copy it.box)
    == List.filled_by(@cooks.size, seat => chosen.counts_in_box(seat))

  forecasts = @sample.hal.send(Server.hosting.forecasts(@sample.id))
  expect forecasts.map(it => it.way) == Way.all
  for forecast in forecasts {
    dealt = @deal_by(forecast.way)
    var short = List<Text>()
    for seat, cook in @cooks {
      if dealt.boxes[seat].size < cook.brought and dealt.boxes[seat].size < (cook.room else 100) {
        short.push(["ann", "bo", "cy", "di", "hal"][cook.who])
      }
    }

    expect forecast.short == short and forecast.spare == dealt.spare.sum()
    expect forecast.boxed + forecast.spare == @cooks.sum(cook => cook.brought)
  }
}

// The brief's rules, judged by what people asked for and are sent, and not by what's saved.
fn Game.check_boxes(self) {
  var piles: List<Pile> = @sample.hal.send(Server.boxes.outcome(@sample.id))?.spare else []
  dealt = @deal_by(@way)
  for seat, eater in @cooks {
    outcome = @people[eater.who].send(Server.boxes.outcome(@sample.id))
    list = outcome?.packing_list else panic("every cook has a packing list")
    expect list.brought == eater.brought and Set.of(list.packed) == eater.packed
    expect list.piles.sum(pile => pile.count) <= eater.brought
    expect list.room == eater.room and list.portions.size <= (eater.room else 99)
    expect @cooks.all(cook => eater.ticked.has(cook.who) or portions_of(cook.dish, list.piles) == 0)
    expect outcome?.way == @way and list.traded == dealt.traded_by(seat)
    expect list.portions == dealt.boxes[seat].map(dish => dish + 1)
    piles.extend(list.piles)
  }

  expect @cooks.all(cook => portions_of(cook.dish, piles) == cook.brought)
}
