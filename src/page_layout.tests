// These scenes measure the page, so they run in Chromium.
import test_tabs { BoundingBox, css }
import server/scenarios { TestClient, wait }
import ../share/food { Allergen, Batch, Recipe }
import ./account { joined, signed_in }
import ./dishes
import ./hosting
import ./invitations
import ./main { play }
import ./sample_swap { closed_sample, dealt_sample, open_sample }
import ./swap_steps { Hosted, add_late_allergens, bring, details_for, hosted_by, set_room }
import ./swaps { Details }

test "a long name stays inside its dish's card" with scenarios, test_tabs {
  play(() => {
    sample = open_sample()
    bring(joined("margaret.featherstonehaugh.cooks.at.home"), sample.link, "Soup", 4)
    tab = sample.page_for(sample.ann)
    tab.resize(375, 800)
    expect not tab.overflows_horizontally(css(".dish"))
  })
}

test "on a phone, the counting rows have their figures in one column" with scenarios, test_tabs {
  set_time_limit(2m)
  play(() => {
    sample = closed_sample()
    sample.correct("Pie", 0)
    sample.correct("Stew", 99)
    desk = sample.page_for(sample.hal)
    for width in [320, 375, 414, 640, 768] {
      desk.resize(width, 800)
      figures = desk.bounding_boxes(css("td:nth-child(2) > *, output, .takes"))
      lines = desk.bounding_boxes(css("td:not(:first-child)"))  // Each has a label and a figure.
      expect figures.size == 12 and lines.size == 12
      for i, figure in figures {
        expect (middle_of(figure).0 - middle_of(figures[0]).0).abs() < 1.0
        expect (middle_of(figure).1 - middle_of(lines[i]).1).abs() < 1.0
      }

      expect not desk.overflows_horizontally(css("html, td, .counter > button"))
    }
  })
}

fn middle_of(box: BoundingBox) -> (F64, F64) { (box.x + box.width / 2.0, box.y + box.height / 2.0) }

test "a late allergen is on every printout that lists allergens" with scenarios, test_tabs {
  set_time_limit(2m)
  play(() => {
    sample = dealt_sample()
    add_late_allergens(sample.di, sample.id, [:peanuts])
    for pane in ["box", "spare", "dishes"] {
      tab = sample.page_for(sample.ann, pane)
      tab.set_printing(true)
      expect tab.has_text(css(".pane"), "Contains peanuts")
      expect tab.is_visible("Added after closing: peanuts")
      expect tab.is_visible(css(".allergen-warning"))
    }

    labels = sample.page_for(sample.di, "labels")
    labels.set_printing(true)
    expect labels.count(css(".labels b", text: "Vegan · Contains peanuts")) == 6
  })
}

test "on a phone, the notice of a lost edit comes into sight" with scenarios, test_tabs {
  set_time_limit(2m)
  play(() => {
    sample = open_sample()
    di = sample.page_for(sample.di)  // Her dish is last, so she has to scroll down to it.
    di.resize(375, 600)
    for target in ["Edit your dish", "peanuts"] { di.click(target) }
    sample.close()
    wait(5s)
    (bar, notice) = (di.bounding_box(css(".shell > header")), di.bounding_box(css(".lost-edit")))
    expect bar.y + bar.height <= notice.y and notice.y + notice.height <= 600.0
    expect not di.overflows_horizontally(css("html, .alert"))
  })
}

test "a slow press on a tick lands, though it saves or refuses a number on the way"
    with scenarios, test_tabs {
  set_time_limit(2m)
  play(() => {
    sample = open_sample()
    (di, pie) = (sample.page_for(sample.di), "We'd eat Pie from cy (dish 3)")
    for width in [375, 768, 1100] {
      di.resize(width, 1400)
      for typed in ["2", "7", "0", ""] {
        di.type("We have room for", typed)
        di.hover(pie)
        place = di.bounding_box(pie).y
        di.pointer_down()
        wait(1s)
        expect di.bounding_box(pie).y == place
        di.pointer_up()
        expect di.is_checked(pie) and not di.overflows_horizontally(css("html, .room"))
        wait(1s)
        di.click(pie)
      }
    }
  })
}

test "every screen fits a phone and a laptop, whatever people have typed"
    with scenarios, test_tabs {
  set_time_limit(5m)
  play(() => {
    (host, cook) = (joined("M".repeat(64)), joined("W".repeat(64)))
    (name, note) = ("W".repeat(60), "W".repeat(400))
    swap = hosted_by(host, Details { ..details_for(name), place: "W".repeat(120), note })
    (id, link) = (swap.id, swap.link)
    recipe = Recipe { name, diet: :vegetarian, ingredients: note, allergens: Allergen.all }
    joining = Server.invitations.accept(link, Batch { recipe, portions: 99, reheating: note })
    plain = Batch { recipe: Recipe { ..recipe, allergens: [] }, portions: 99, reheating: note }
    _ = host.send(Server.invitations.accept(link, plain))  // The host's allergens all come late.
    var too_wide = screens_too_wide(cook, ["/join/{link}"])

    // Only the cook ticks, so there's a box, a forecast that names the host, and a spare table.
    _ = cook.send(joining)
    cook.send(Server.dishes.set_tick(cook.send(Server.dishes.list(id))[0].version, id, true))
    set_room(cook, id, 98)
    too_wide += screens_too_wide(cook, ["/", "/swaps/{id}?show=dishes"])
    for step in [
      Server.hosting.close(id, swap.as_seen()),
      Server.hosting.deal(id, swap.as_seen()),
    ] {
      too_wide += screens_too_wide(host, ["/swaps/{id}?show=host"])
      host.send(step)
      add_late_allergens(host, id, Allergen.all)
    }

    too_wide += screens_too_wide(host, ["/", "/swaps/{id}?show=host", "/swaps/{id}?show=dishes"])
    too_wide += screens_too_wide(
      cook,
      ["box", "spare", "dishes", "labels"].map(pane => "/swaps/{id}?show={pane}"),
    )
    too_wide += screens_too_wide(signed_in("admin"), ["/people"])
    expect too_wide == []
  })
}

fn screens_too_wide(person: TestClient, addresses: List<Text>) -> List<Text> {
  var found = List<Text>()
  for address in addresses {
    tab = person.open_tab(address)
    for width in [375, 1100] {
      tab.resize(width, 800)
      if tab.overflows_horizontally(css("html, .card, .alert, .labels li, :has(> table)")) {
        found.push("{address} at {width}")
      }
    }

    tab.close()
  }

  found
}
