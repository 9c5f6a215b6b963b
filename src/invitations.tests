import tasks
import test_tabs
import server/scenarios { wait }
import ./account { joined }
import ./main { play }
import ./sample_swap { closed_sample, dealt_sample, open_sample }
import ./swap_steps { Hosted, NewSwap, batch_of, bring, hosted_by }
import ./swaps

test "a link lets someone join, with one dish" with scenarios {
  play(() => {
    (ann, bo) = (joined("ann"), joined("bo"))
    NewSwap { id, link, .. } = hosted_by(ann)
    expect bo.send(Server.swaps.one(id)) fails e and e.kind is :not_found
    expect bo.send(Server.invitations.preview(link)).swap_id is none

    for cook in [ann, copy bo] {
      bring(cook, link, "Dal", 6)
      expect cook.send(Server.swaps.mine()).map(swap => swap.id) == [id]
    }

    expect bring(bo, link, "Pie", 6) fails e
      and e.message == "You're already cooking for this swap."
    expect bo.send(Server.invitations.code(id)) fails e and e.kind is :forbidden
  })
}

test "a new link ends the old one, and those who had joined stay" with scenarios {
  play(() => {
    (ann, bo, cy) = (joined("ann"), joined("bo"), joined("cy"))
    NewSwap { id, link: old_link, .. } = hosted_by(ann)
    bring(bo, old_link, "Dal", 6)
    ann.send(Server.invitations.renew(id))
    for wrong in [old_link, "", "x".repeat(5_000)] {
      expect bring(cy, wrong, "Pie", 6) fails e and e.kind is :not_found
    }

    new_link = ann.send(Server.invitations.code(id))
    expect cy.send(Server.invitations.preview(new_link)).dish_names == ["Dal"]
  })
}

test "the host confirms a new link, and each link then tells people where they stand"
    with scenarios, test_tabs {
  play(() => {
    sample = open_sample()
    desk = sample.page_for(sample.hal)
    old_link = desk.value("Invitation link")
    for target in ["Make a new link", "Cancel"] { desk.click(target) }
    expect desk.value("Invitation link") == old_link
    expect sample.hal.send(Server.invitations.code(sample.id)) == sample.link

    for target in ["Make a new link", "Replace the link"] { desk.click(target) }
    new_code = sample.hal.send(Server.invitations.code(sample.id))
    expect new_code != sample.link
    expect desk.value("Invitation link") == old_link.replace(sample.link, new_code)

    newcomer = joined("ed").open_tab("/join/{sample.link}")
    expect newcomer.is_visible("That link doesn't work any more. Ask the host for a new one.")
    newcomer.visit("/join/{new_code}")
    expect newcomer.is_visible("On the list: Chili, Dal, Pie, and Stew")
    expect newcomer.is_visible("Add my dish")

    ann = sample.ann.open_tab("/join/{new_code}")
    expect ann.is_visible("You're already cooking for this swap.")
      and not ann.is_visible("Add my dish")
    ann.click("Go to the swap")
    expect ann.address() == "/swaps/{sample.id}"
  })
}

test "after closing, the link still leads a cook to the swap, and shows others nothing"
    with scenarios, test_tabs {
  play(() => {
    sample = closed_sample()
    cook = sample.ann.open_tab("/join/{sample.link}")
    cook.click("Go to the swap")
    expect cook.is_visible("The list is closed")
    expect joined("ed").send(Server.invitations.preview(sample.link)) fails e
      and e.message == "The host has closed the list, so it's too late to join."
  })
}

test "after dealing, the link still shows others nothing" with scenarios {
  play(() => {
    (sample, ed) = (dealt_sample(), joined("ed"))
    refusal = "The host has closed the list, so it's too late to join."
    expect sample.ann.send(Server.invitations.preview(sample.link)).swap_id == sample.id
    expect ed.send(Server.invitations.preview(sample.link)) fails e and e.message == refusal
    expect bring(ed, sample.link, "Soup", 2) fails e and e.message == refusal
  })
}

test "when 32 cooks join at once, 30 get in" with scenarios {
  set_time_limit(2m)
  play(() => {
    link = hosted_by(joined("ann")).link
    cooks = List.filled_by(32, number => {
      wait(10m)  // The server limits how fast one address creates accounts.
      joined("cook{number}")
    })

    joining = Server.invitations.accept(link, batch_of("Soup", 4))
    replies = tasks.map_index(cooks.size, i => cooks[i].post_call(joining))
    expect replies.count(reply => reply.status() == 200) == 30
    expect replies.count(reply => reply.contains("This swap is full, with 30 cooks.")) == 2
  })
}
