import tasks
import test_tabs { css }
import server/scenarios { wait }
import ./account { joined }
import ./invitations
import ./main { play }
import ./sample_swap { open_sample }
import ./swap_steps { Hosted, batch_of, bring, details_for, hosted_by }

test "a swap can't be set for a day that has passed everywhere" with scenarios {
  play(() => {
    ann = joined("ann")
    on_sunday = Server.swaps.start(details_for("Soup night", "2027-02-28"))
    _ = ann.send(on_sunday)  // It's still Sunday in Hawaii.
    wait(3h)
    expect ann.send(on_sunday) fails e and e.message == "That day has already passed."
  })
}

test "the home screen lists only your own swaps, with the past ones apart"
    with scenarios, test_tabs {
  play(() => {
    (ann, bo) = (joined("ann"), joined("bo"))
    for (title, day) in [
      ("May", "05-01"), ("Monday", "03-01"), ("Today", "03-03"), ("Tuesday", "03-02"),
    ] {
      _ = ann.send(Server.swaps.start(details_for(title, "2027-{day}")))
    }

    wait(48h)
    tab = ann.open_tab("/")
    expect tab.texts(css(".upcoming h3")) == ["Today", "May"]
    expect tab.texts(css(".past h3")) == ["Tuesday", "Monday"]
    expect bo.open_tab("/").is_visible("No swaps coming up")
  })
}

test "a host starts a swap, mends a mistake, and later moves it" with scenarios, test_tabs {
  play(() => {
    tab = joined("ann").open_tab("/")
    tab.click("Host a swap")
    tab.type("Name of the swap", "Soup night")
    tab.type("Day", "2027-02-06")
    tab.type("Time", "18:30")
    tab.type("Place", "12 Elm Row")
    tab.click("Start the swap")
    expect tab.is_visible("That day has already passed.")
    tab.type("Day", "2027-03-06")
    tab.click("Start the swap")
    expect tab.texts(css("h1")) == ["Soup night"]
    expect tab.texts(css(".facts li"))
      == ["Saturday, March 6, 2027 at 6:30 PM", "12 Elm Row", "Hosted by you"]

    tab.click("Manage")
    tab.click("Edit details")
    tab.type("Day", "2027-02-07")
    tab.click("Save")
    expect tab.is_visible("That day has already passed.")
    tab.type("Day", "2027-03-07")
    tab.type("Time", "")
    tab.type("Place", "")
    tab.click("Save")
    expect tab.texts(css(".facts li")) == ["Sunday, March 7, 2027", "Hosted by you"]
  })
}

test "a swap can be renamed after its day, but not over a newer edit" with scenarios {
  play(() => {
    (ann, first) = (joined("ann"), details_for("Soup night", "2027-03-01"))
    id = ann.send(Server.swaps.start(first))
    wait(72h)
    _ = ann.send(Server.swaps.update(id, Edit.of(first, Details { ..first, title: "Stew night" })))
    late = Server.swaps.update(id, Edit.of(first, Details { ..first, title: "Pie night" }))
    expect ann.send(late) fails e and e.code == "changed_elsewhere"
    expect ann.send(Server.swaps.one(id)).details.title == "Stew night"
  })
}

test "the host deletes a swap, and it's gone for its cooks too" with scenarios, test_tabs {
  play(() => {
    sample = open_sample()
    expect not sample.page_for(sample.ann).is_visible("Manage")
    desk = sample.page_for(sample.hal)
    desk.click("Manage")
    desk.click("Delete this swap")
    desk.click("Delete it")
    expect desk.is_visible("No swaps coming up")
    expect sample.ann.send(Server.swaps.mine()).is_empty()
  })
}

test "a swap's card has its totals and stage, and says when ticks are needed"
    with scenarios, test_tabs {
  play(() => {
    sample = open_sample()
    bring(sample.hal, sample.link, "Soup", 2)
    _ = sample.cy.send(
      Server.dishes.update(sample.id, Edit.of(batch_of("Pie", 3), batch_of("Tart", 3)))
    )
    for cook in [sample.hal, sample.ann] {
      expect cook.open_tab("/").texts(css(".badge")) == ["List open", "Needs your ticks"]
    }

    expect sample.di.open_tab("/").texts(css(".badge")) == ["List open"]

    sample.close()
    sample.correct("Stew", 5)
    tab = sample.ann.open_tab("/")
    expect tab.texts(css(".swap-card p")) == ["Hosted by hal", "5 cooks · 19 portions"]
    expect tab.texts(css(".badge")) == ["List closed"]
    tab.click(css(".swap-card"))
    expect tab.texts(css("[aria-current=step]")) == ["List closed"]
  })
}

test "one account hosts up to 200 swaps, so it can't fill the server" with scenarios, test_tabs {
  set_time_limit(2m)
  play(() => {
    sample = open_sample()  // Ann cooks for this one, which doesn't count.
    (ann, starting) = (sample.ann, Server.swaps.start(details_for("Weekly swap")))
    for _ in 0..198 { _ = ann.send(starting) }
    replies = tasks.map_index(5, _ => ann.post_call(starting))
    expect replies.map(reply => Int(reply.status())).sorted() == [200, 200, 400, 400, 400]

    tab = ann.open_tab("/new")
    tab.type("Name of the swap", "One more")
    tab.type("Day", "2027-03-06")
    tab.click("Start the swap")
    expect tab.is_visible("You can host up to 200 swaps. Delete an old one to make room.")

    // Others can still host, and she can still cook for them and run her own.
    bring(ann, hosted_by(sample.bo).link, "Soup", 4)
    hosted = ann.send(Server.swaps.mine()).filter(swap => swap.is_host)
    expect hosted.size == 200
    ann.send(Server.invitations.renew(hosted[0].id))
    ann.send(Server.swaps.delete(Seen.of(hosted[0])))
    tab.click("Start the swap")
    expect tab.texts(css("h1")) == ["One more"]
  })
}
