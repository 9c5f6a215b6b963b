import calls { Edit, Seen }
import time
import server/access_test { Customer }
import server/scenarios { Reply, TestClient, anonymous, checkpoint }
import server/two_worlds
import ./account { joined, mailed_code, signed_in }
import ./boxes
import ./dishes
import ./hosting
import ./invitations
import ./main { play }
import ./people { invited }
import ./reset
import ./sample_swap { Sample, open_sample, sample_of }
import ./swap_steps {
  Hosted, add_late_allergens, bring, details_for, dish_named, hosted_by, set_room, tick,
}
import ./swaps

// This fails if a user can see or change what's another's, or use what's only for staff. It finds
// each export by itself. What's listed here is meant to be shared.
test "each route keeps users apart" with scenarios {
  set_time_limit(5m)
  access_test.run(play, set_up_users, [
    :shared("/_calls/account/join"),
    :shared("/_calls/reset/*"),
    :shared_input("/_calls/invitations/preview /_calls/invitations/accept", "code"),
  ])
}

test "only the host can do the host's work, and the site's admin is a stranger" with scenarios {
  play(() => {
    sample = open_sample()
    (id, seen, cook_id) =
      (sample.id, sample.as_seen(), dish_named(sample.hal, sample.id, "Dal").cook_id)
    summary = sample.hal.send(Server.swaps.one(id))
    stranger = "You aren't in that swap, or it has been deleted."
    for (caller, refusal) in [
      (sample.ann, "Only the host can do that."),
      (joined("mal"), stranger),
      (signed_in("admin"), stranger),
    ] {
      for call in [
        Server.hosting.close(id, seen),
        Server.hosting.deal(id, seen),
        Server.hosting.take_back(id, seen),
        Server.hosting.set_count(cook_id, id, Seen.of(4), 9),
        Server.hosting.set_way(id, :fullest),
        Server.hosting.remove_cook(id, cook_id),
        Server.invitations.renew(id),
        Server.swaps.delete(Seen.of(summary)),
      ] {
        expect caller.send(call) fails e and e.message == refusal
      }

      expect caller.send(Server.hosting.standings(id)) fails e and e.message == refusal
      expect caller.send(Server.hosting.forecasts(id)) fails e and e.message == refusal
      renaming = Server.swaps.update(id, Edit.of(summary.details, details_for("Mine")))
      expect caller.send(renaming) fails e and e.message == refusal
    }

    expect anonymous().send(Server.invitations.preview(sample.link)) fails e
      and e.kind is :signed_out
  })
}

// The next tests play a scene twice, changing only a secret, and fail if any route then sends an
// outsider something different.
test "a cook can't tell what another has ticked" with scenarios {
  set_time_limit(5m)
  two_worlds.run(play, worlds => {
    sample = open_sample()
    ticking =
      Server.dishes.set_tick(dish_named(sample.di, sample.id, "Pie").version, sample.id, true)
    _ = worlds.secretly(
      owner: sample.di,
      outsiders: [sample.cy],
      () => sample.di.post_call(ticking),
    )

    // There's nothing to pack while this list is open, so Cy gets a box in another swap.
    play_a_whole_swap(sample.cy, sample.di, "cy")
    expect piles_found_by_packing(sample, sample.cy).is_empty()
    reset_a_password(sample.cy)
  })
}

// The secret moves a portion of chili from Bo's box to Di's, and the rounds leave the same spare
// table. It's kept from Ann too, who cooks the chili and adds an allergen to it.
test "a cook can't tell what's in another's box" with scenarios {
  set_time_limit(10m)
  two_worlds.run(play, worlds => {
    sample = open_sample()
    sample.pick_way(:rounds_only)
    (chili, pie) =
      (dish_named(sample.di, sample.id, "Chili"), dish_named(sample.di, sample.id, "Pie"))
    sample.bo.send(Server.dishes.set_tick(pie.version, sample.id, false))
    _ = worlds.secretly(owner: sample.di, outsiders: [sample.cy, sample.ann], () => {
      sample.bo.send(Server.dishes.set_tick(chili.version, sample.id, false))
      sample.di.post_call(Server.dishes.set_tick(chili.version, sample.id, true))
    })

    sample.close()
    for (dish, count) in [("Chili", 2), ("Dal", 1), ("Pie", 1), ("Stew", 1)] {
      sample.correct(dish, count)
    }

    sample.deal()
    add_late_allergens(sample.ann, sample.id, [:peanuts])
    expect piles_found_by_packing(sample, sample.cy) == ["1 Chili"]
    reset_a_password(sample.cy)
  })
}

// Di gets the last two portions of dal in either world, so only her number differs.
test "a cook can't tell what another has room for" with scenarios {
  set_time_limit(10m)
  two_worlds.run(play, worlds => {
    sample = sample_of([1, 3, 1, 6], [["Dal"], [], [], ["Dal"]])
    _ = worlds.secretly(owner: sample.di, outsiders: [sample.ann], () => {
      sample.di.post_call(Server.dishes.set_room(sample.id, Edit.of(none, 2)))
    })

    sample.close()
    sample.deal()
    expect piles_found_by_packing(sample, sample.ann) == ["1 Dal"]
    reset_a_password(sample.ann)
  })
}

// The rounds give the pie to Bo in one world, and to Ann in the other. Di then takes it in a trade,
// and its helper gets the spare stew.
test "a cook can't tell whom they traded with" with scenarios {
  set_time_limit(10m)
  two_worlds.run(play, worlds => {
    sample = sample_of([1, 1, 1, 1], [[], [], [], ["Pie"]])
    _ = worlds.secretly_either(
      owner: sample.cy,
      outsiders: [sample.di],
      () => tick_in_secret(sample, ["Dal"], ["Pie", "Stew"], "Chili"),
      () => tick_in_secret(sample, ["Pie", "Stew"], ["Chili"], "Dal"),
    )

    sample.close()
    sample.deal()
    expect sample.di.send(Server.boxes.outcome(sample.id))?.packing_list?.traded.gained == 1
    expect piles_found_by_packing(sample, sample.di) == ["1 Pie"]
    reset_a_password(sample.di)
  })
}

fn tick_in_secret(sample: Sample, anns: [Str], bos: [Str], cys: Str) -> Reply {
  tick(sample.ann, sample.id, anns)
  tick(sample.bo, sample.id, bos)
  version = dish_named(sample.cy, sample.id, cys).version
  sample.cy.post_call(Server.dishes.set_tick(version, sample.id, true))
}

test "only staff can tell what a member's email address is" with scenarios {
  set_time_limit(5m)
  two_worlds.run(play, worlds => {
    (admin, (bo, _)) = (signed_in("admin"), invited("bo"))
    _ = worlds.secretly_either(
      owner: admin,
      outsiders: [bo, anonymous()],
      () => admin.post_call(Server.people.invite("Ann", "ann@example.com", :member)),
      () => admin.post_call(Server.people.invite("Ann", "amy@example.com", :member)),
    )
  })
}

// two_worlds can't make up the next two calls, since their arguments have to agree.

// Tries to check off one or two of every dish, and returns the piles that were accepted.
fn piles_found_by_packing(sample: Sample, outsider: TestClient) -> List<Text> {
  var found = List<Text>()
  for dish in sample.hal.send(Server.dishes.list(sample.id)) {
    for count in 1..=2 {
      reply = outsider.post_call(Server.boxes.set_packed(dish.cook_id, sample.id, count, true))
      if reply.status() < 300 { found.push("{count} {dish.batch.recipe.name}") }
    }
  }

  found
}

// The outsider uses a second account's link, since their own would sign them out.
fn reset_a_password(outsider: TestClient) {
  _ = joined("alias")
  since = checkpoint()
  outsider.send(Server.reset.send_link("alias@example.com"))
  outsider.send(Server.reset.set_password(mailed_code("alias", since), "another-password"))
}

// List what a lower role may use after `except`, so that a route that's added later is refused too.
const only_for_admins = """
  /_calls/people/* except /_calls/people/list /_calls/people/invite /_calls/people/withdraw
  /_calls/people/set_disabled
  """

// This is called for each of two users, on one server. If the test can't make an export work, it
// prints a line to add here, and a release waits for that.
fn set_up_users(name: Str) -> Customer {
  (user, signed_out, admin) = (joined(name), joined("old-{name}"), signed_in("admin"))
  expect signed_out.post("/_calls/sign_out", "").status() == 204
  ((clerk, _), (leaver, leaver_id)) =
    (invited("clerk-{name}", :staff), invited("left-{name}", :staff))
  admin.send(Server.people.invite("Invitee", "invitee-{name}@example.com", :member))
  play_a_whole_swap(user, joined("cook-{name}"), name)
  Customer {
    people: [user],
    staff: [copy admin, copy clerk],  // They may see every user's data.
    staff_only: ["/_calls/people/*"],
    refused: [(signed_out, "/_calls/account/my_name"), (clerk, only_for_admins)],
    leavers: [(leaver, admin.new_call(Server.people.set_disabled(leaver_id, true)))],
  }
}

// This shows the test a request that works for each step.
fn play_a_whole_swap(host: TestClient, cook: TestClient, name: Str) {
  var details = details_for("{name}'s swap")
  details.starts = time.TimeOfDay.parse("18:30")
  swap = hosted_by(host, details)
  (id, link) = (swap.id, swap.link)
  bring(host, link, "{name} soup", 2)
  bring(cook, link, "{name} pie", 3)
  tick(host, id, ["{name} pie"])
  set_room(host, id, 2)

  cook_id = dish_named(host, id, "{name} pie").cook_id
  swap.close()
  swap.correct("{name} pie", 2)
  swap.deal_by(:fullest)
  host.send(Server.boxes.set_packed(cook_id, id, 2, true))
  add_late_allergens(host, id, [:soy])
  swap.take_back()
  swap.deal()
}
