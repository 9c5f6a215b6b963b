// Plays random steps on the server and on a plain model. A server that refused everything would
// keep every rule, so this checks that just the right steps are accepted, and then shown.
import calls { Edit, Seen }
import random
import server/scenarios { Reply, TestClient }
import ../share/food { Allergen, Room }
import ../share/ways { Way }
import ./boxes { Pile }
import ./dealing { Count, Entry }
import ./dishes { ListedDish }
import ./hosting
import ./invitations
import ./main { play }
import ./sample_swap { Sample, open_sample }
import ./swap_steps { Hosted, batch_of, set_room }
import ./swaps
import ./trading

// People are known by their place in `Game.people`, where the host is last.
const host = 4

// A `seat` is the place on the list of the dish that the step is about.
type Step =
  | join(dish: Text, portions: Int)
  | leave
  | remove(seat: Int)
  | set_tick(seat: Int, is_ticked: Bool)
  | edit_dish(dish: Text, portions: Int, allergen: Allergen)
  | set_room(Room?)
  | close
  | set_count(seat: Int, count: Int)
  | pick_way(Way)
  | deal
  | take_back
  | pack(seat: Int, is_packed: Bool)
  | add_allergen(Allergen)

type Stage = open | closed | dealt

data PlainCook {
  who: Int,
  dish: Text,
  brought: Int,
  room: Room? = none,
  ticked: List<Int> = [],
  packed: Set<Text> = Set(),
  allergens: Set<Allergen> = Set(),
  late: Set<Allergen> = Set(),
}

data Game {
  sample: Sample,
  people: List<TestClient>,
  cooks: List<PlainCook>,
  stage: Stage = :open,
  way: Way = :varied,
}

test "the server agrees with a plain model of a swap" (seed: u32) with scenarios {
  set_time_limit(2m)
  play(() => {
    var game = new_game(), rng = random.new(seed)
    for number in 0..50 {
      if game.cooks.is_empty() { return }

      // Closing is final, so it waits until halfway.
      step = if number == 25 {
        Step.close
      } else {
        draw_step(edit rng, game.cooks.size, "Dish {number}")
      }

      if step is :close and number < 25 { continue }
      who = if is_for_host(step) and rng.below(5) > 0 { host } else { Int(rng.below(5)) }
      game.take_step(who, step)
      game.check_lists()
      game.check_warnings()
      game.check_forecasts()
      if game.stage is :dealt {
        // A lone step seldom names a real pile, so someone also tries every dish.
        packer = rng.below(5)
        for seat in 0..game.cooks.size { game.pack(packer, seat, rng.below(3) > 0) }
        game.check_boxes()
      }
    }
  })
}

fn new_game() -> Game {
  sample = open_sample()
  Game {
    people: [sample.ann, sample.bo, sample.cy, sample.di, sample.hal],
    cooks: [
      PlainCook { who: 0, dish: "Chili", brought: 5, ticked: [1, 2, 3] },
      PlainCook { who: 1, dish: "Dal", brought: 4, ticked: [0, 2] },
      PlainCook { who: 2, dish: "Pie", brought: 3, ticked: [0, 1] },
      PlainCook { who: 3, dish: "Stew", brought: 6, ticked: [1] },
    ],
    sample,
  }
}

fn draw_step(edit rng: random.Rng, cook_count: Int, new_dish: Str) -> Step {
  (seat, portions) = (rng.below(cook_count), 1 + rng.below(5))
  allergen = Allergen.all[rng.below(3)]  // There are few, so that one is often listed already.
  steps: List<Step> = [
    :join(new_dish, portions),
    :leave,
    :remove(seat),
    :set_tick(seat, true),
    :set_tick(seat, false),
    :edit_dish(new_dish, portions, allergen),
    :set_room(Room.of(rng.below(5))),  // 0 gives none, which clears it.
    :close,
    :set_count(seat, rng.below(5)),
    :pick_way(Way.all[rng.below(Way.all.size)]),
    :deal,
    :take_back,
    :pack(seat, rng.below(5) > 0),
    :add_allergen(allergen),
  ]

  steps[rng.below(steps.size)]
}

fn is_for_host(step: Step) -> Bool {
  step is :remove(_) | :close | :set_count(_, _) | :pick_way(_) | :deal | :take_back
}

// ## The steps
// Each sends its request, and changes the model if that should be accepted.

fn Game.take_step(edit self, who: Int, step: Step) {
  match step {
    :join(dish, portions) => @join(who, dish, portions)
    :leave => @leave(who)
    :remove(seat) => @remove(who, seat)
    :set_tick(seat, is_ticked) => @set_tick(who, seat, is_ticked)
    :edit_dish(dish, portions, allergen) => @edit_dish(who, dish, portions, allergen)
    :set_room(room) => @set_room(who, room)
    :close => @close(who)
    :set_count(seat, count) => @set_count(who, seat, count)
    :pick_way(way) => @pick_way(who, way)
    :deal => @deal(who)
    :take_back => @take_back(who)
    :pack(seat, is_packed) => @pack(who, seat, is_packed)
    :add_allergen(allergen) => @add_allergen(who, allergen)
  }
}

// A broken rule or a panic would get 500, which doesn't count as a refusal.
fn is_accepted(reply: Reply, only_if: Bool) -> Bool {
  expect reply.status() / 100 == if only_if { 2 } else { 4 }
  only_if
}

fn Game.is_cook(self, who: Int) -> Bool { @cooks.any(cook => cook.who == who) }

// Someone with no dish still sends a cook's requests, and makes them up from the first seat's.
fn Game.seat_of(self, who: Int) -> Int { @cooks.find_where(cook => cook.who == who) else 0 }

fn Game.listed_at(self, seat: Int) -> ListedDish {
  copy @sample.hal.send(Server.dishes.list(@sample.id))[seat]
}

fn Game.join(edit self, who: Int, dish: Str, portions: Int) {
  link = @sample.hal.send(Server.invitations.code(@sample.id))
  reply = @people[who].post_call(Server.invitations.accept(link, batch_of(dish, portions)))
  if is_accepted(reply, @stage is :open and not @is_cook(who)) {
    @cooks.push(PlainCook { who, dish, brought: portions })
    @forget_ticks_for(who)
  }
}

fn Game.leave(edit self, who: Int) {
  reply = @people[who].post_call(Server.dishes.withdraw(@sample.id))
  if is_accepted(reply, @stage is :open and @is_cook(who)) { _ = @cooks.remove(@seat_of(who)) }
}

fn Game.remove(edit self, who: Int, seat: Int) {
  reply = @people[who].post_call(Server.hosting.remove_cook(@sample.id, @listed_at(seat).cook_id))
  if is_accepted(reply, @stage is :open and who == host) { _ = @cooks.remove(seat) }
}

fn Game.set_tick(edit self, who: Int, seat: Int, is_ticked: Bool) {
  (version, owner) = (@listed_at(seat).version, @cooks[seat].who)
  reply = @people[who].post_call(Server.dishes.set_tick(version, @sample.id, is_ticked))
  if is_accepted(reply, @stage is :open and @is_cook(who) and owner != who) {
    edit ticked = @cooks[@seat_of(who)].ticked
    ticked.retain(other => other != owner)
    if is_ticked { ticked.push(owner) }
  }
}

fn Game.edit_dish(edit self, who: Int, dish: Str, portions: Int, allergen: Allergen) {
  own = @seat_of(who)
  var batch = batch_of(dish, portions)
  batch.recipe.allergens = [allergen]
  change = Edit.of(@listed_at(own).batch, batch)
  reply = @people[who].post_call(Server.dishes.update(@sample.id, change))
  covers_room = (@cooks[own].room else 0) <= portions
  if is_accepted(reply, @stage is :open and @is_cook(who) and covers_room) {
    @cooks[own] = PlainCook {
      ..@cooks[own],
      dish,
      brought: portions,
      allergens: Set.of([allergen]),
    }

    @forget_ticks_for(who)
  }
}

fn Game.set_room(edit self, who: Int, room: Room?) {
  own = @seat_of(who)
  change = Edit.of(@cooks[own].room, room)
  reply = @people[who].post_call(Server.dishes.set_room(@sample.id, change))
  is_within_promise = (room else 0) <= @cooks[own].brought
  if is_accepted(reply, @stage is :open and @is_cook(who) and is_within_promise) {
    @cooks[own].room = room
  }
}

fn Game.close(edit self, who: Int) {
  reply = @people[who].post_call(Server.hosting.close(@sample.id, @sample.as_seen()))
  if is_accepted(reply, @stage is :open and who == host and @cooks.size >= 2) { @stage = :closed }
}

fn Game.set_count(edit self, who: Int, seat: Int, count: Int) {
  dish = @listed_at(seat)
  counting = Server.hosting.set_count(dish.cook_id, @sample.id, Seen.of(dish.brought), count)
  reply = @people[who].post_call(counting)
  if is_accepted(reply, @stage is :closed and who == host) { @cooks[seat].brought = count }
}

fn Game.pick_way(edit self, who: Int, way: Way) {
  reply = @people[who].post_call(Server.hosting.set_way(@sample.id, way))
  if is_accepted(reply, @stage is not :dealt and who == host) { @way = way }
}

fn Game.deal(edit self, who: Int) {
  reply = @people[who].post_call(Server.hosting.deal(@sample.id, @sample.as_seen()))
  if is_accepted(reply, @stage is :closed and who == host) { @stage = :dealt }
}

fn Game.take_back(edit self, who: Int) {
  reply = @people[who].post_call(Server.hosting.take_back(@sample.id, @sample.as_seen()))
  if is_accepted(reply, @stage is :dealt and who == host) {
    @stage = :closed
    for edit cook in @cooks { cook.packed = Set() }
  }
}

fn Game.pack(edit self, who: Int, seat: Int, is_packed: Bool) {
  outcome = if @is_cook(who) { @people[who].send(Server.boxes.outcome(@sample.id)) } else { none }
  pile_size = portions_of(@cooks[seat].dish, outcome?.packing_list?.piles else [])
  cook_id = @listed_at(seat).cook_id
  reply = @people[who].post_call(Server.boxes.set_packed(cook_id, @sample.id, pile_size, is_packed))
  if is_accepted(reply, pile_size > 0) {
    edit packed = @cooks[@seat_of(who)].packed
    if is_packed { _ = packed.add(cook_id) } else { _ = packed.swap_remove(cook_id) }
  }
}

fn Game.add_allergen(edit self, who: Int, allergen: Allergen) {
  standings = @sample.as_seen().value  // These have every box, or a trial deal.
  reply = @people[who].post_call(Server.dishes.add_allergens(@sample.id, [allergen]))
  if is_accepted(reply, @stage is not :open and @is_cook(who)) {
    edit cook = @cooks[@seat_of(who)]
    if not cook.allergens.has(allergen) { _ = cook.late.add(allergen) }
    _ = cook.allergens.add(allergen)
  }

  expect @sample.as_seen().value == standings
}

fn Game.forget_ticks_for(edit self, who: Int) {
  for edit cook in @cooks { cook.ticked.retain(other => other != who) }
}

fn portions_of(dish: Str, piles: [Pile]) -> Int {
  piles.filter(pile => pile.dish.batch.recipe.name == dish).sum(pile => pile.count)
}

// ## What people are sent after each step

fn Game.check_lists(self) {
  for eater in @cooks {
    listed = @people[eater.who].send(Server.dishes.list(@sample.id))
    expect listed.map(it => (Text(it.batch.recipe.name), it.brought, it.my_tick is :ticked))
      == @cooks.map(cook => (copy cook.dish, cook.brought, eater.ticked.has(cook.who)))
    expect listed.map(it => (Set.of(it.batch.recipe.allergens), Set.of(it.late_allergens)))
      == @cooks.map(cook => (copy cook.allergens, copy cook.late))
    expect listed.map(it => it.my_room)
      == @cooks.map(cook => if cook.who == eater.who { cook.room } else { none })
  }
}

// Everyone in the swap is warned of every late allergen. Someone who has left isn't.
fn Game.check_warnings(self) {
  late = @cooks.map(cook => copy cook.late)
  for who, person in @people {
    flags = person.send(Server.swaps.mine()).map(swap => swap.has_allergen_warning)
    if who == host or @is_cook(who) {
      expect flags == [late.any(it => it.size > 0)]
      expect person.send(Server.dishes.list(@sample.id)).map(it => Set.of(it.late_allergens))
        == late
    } else {
      expect flags.is_empty() and person.send(Server.dishes.list(@sample.id)) fails _
    }
  }
}

// trading.tests checks the deal itself. This checks that it's given what people asked for.
fn Game.expected_deal(self, way: Way) -> dealing.Deal {
  entries = @cooks.map(eater => {
    seats = List.filled_by(@cooks.size, seat => Int(seat))
    Entry {
      brought: Count(eater.brought),
      ticked: seats.filter(seat => eater.ticked.has(@cooks[seat].who)),
      room: eater.room,
    }
  })

  trading.deal(entries, way)
}

fn Game.check_forecasts(self) {
  (standings, chosen) = (@sample.as_seen().value, @expected_deal(@way))
  expect standings.way == @way
  expect standings.cooks.map(it => it.room) == @cooks.map(cook => cook.room)
  expect standings.cooks.map(it => copy it.box)
    == List.filled_by(@cooks.size, seat => chosen.counts_in_box(seat))

  forecasts = @sample.hal.send(Server.hosting.forecasts(@sample.id))
  expect forecasts.map(it => it.way) == Way.all
  for forecast in forecasts {
    dealt = @expected_deal(forecast.way)
    var short = List<Text>()
    for seat, cook in @cooks {
      if dealt.boxes[seat].size < cook.brought and dealt.boxes[seat].size < (cook.room else 100) {
        short.push(["ann", "bo", "cy", "di", "hal"][cook.who])
      }
    }

    expect forecast.short == short and forecast.spare == dealt.spare.sum()
    expect forecast.boxed + forecast.spare == @cooks.sum(cook => cook.brought)
  }
}

// The brief's rules, judged by what people asked for and are sent, and not by what's saved.
fn Game.check_boxes(self) {
  var piles: List<Pile> = @sample.hal.send(Server.boxes.outcome(@sample.id))?.spare else []
  dealt = @expected_deal(@way)
  for seat, eater in @cooks {
    outcome = @people[eater.who].send(Server.boxes.outcome(@sample.id))
    list = outcome?.packing_list else panic("every cook has a packing list")
    expect list.brought == eater.brought and Set.of(list.packed) == eater.packed
    expect list.piles.sum(pile => pile.count) <= eater.brought
    expect list.room == eater.room and list.portions.size <= (eater.room else 99)
    expect @cooks.all(cook => eater.ticked.has(cook.who) or portions_of(cook.dish, list.piles) == 0)
    expect outcome?.way == @way and list.traded == dealt.traded_by(seat)
    expect list.portions == dealt.boxes[seat].map(dish => dish + 1)
    piles.extend(list.piles)
  }

  expect @cooks.all(cook => portions_of(cook.dish, piles) == cook.brought)
}
