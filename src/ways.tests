// The host's choice of a way to deal, and what people see of the trades.
import tasks
import test_tabs { BrowserTab, css }
import server/scenarios { becomes_true, kill, start, wait }
import ../share/ways { Way }
import ./boxes
import ./dealing { Deal, Traded }
import ./dishes { ListedDish }
import ./hosting
import ./main { play }
import ./model { Cook, Swap }
import ./sample_swap { Sample, all_portions, closed_sample, outcome_for, sample_of }
import ./swap_steps { Hosted, add_late_allergens, batch_of, details_for, dish_named }

// Each way deals this swap differently.
fn open_pairs() -> Sample {
  sample_of([2, 2, 2, 2], [["Dal", "Stew"], ["Pie", "Stew"], ["Stew"], ["Chili", "Dal", "Pie"]])
}

fn closed_pairs() -> Sample {
  sample = open_pairs()
  sample.close()
  sample
}

fn pairs_dealt_by(way: Way) -> List<Text> {
  match way {
    :rounds_only => ["1 Dal", "1 Pie, 1 Stew", "1 Stew", "1 Chili, 1 Dal", "1 Chili, 1 Pie"]
    :varied => ["2 Dal", "1 Pie, 1 Stew", "1 Stew", "1 Chili, 1 Pie", "1 Chili"]
    :fullest => ["2 Dal", "2 Pie", "2 Stew", "2 Chili", ""]
  }
}

fn chosen_way(sample: Sample) -> Way { sample.as_seen().value.way }

test "a new swap is on Varied boxes, and the host deals it each way in turn" with scenarios {
  play(() => {
    sample = closed_pairs()
    expect chosen_way(sample) == :varied
    for way in Way.all {
      sample.deal_by(way)
      kill()
      start([])
      expect all_portions(sample) == pairs_dealt_by(way)
      sample.take_back()
      expect chosen_way(sample) == way
    }
  })
}

test "once there's a deal, the way, the boxes and the check marks stay" with scenarios {
  play(() => {
    sample = closed_pairs()
    sample.deal_by(:fullest)
    pie = dish_named(sample.bo, sample.id, "Pie").cook_id
    sample.bo.send(Server.boxes.set_packed(pie, sample.id, 2, true))
    for way in Way.all {
      expect sample.pick_way(way) fails e and e.message == "The boxes have already been dealt."
    }

    expect chosen_way(sample) == :fullest and all_portions(sample) == pairs_dealt_by(:fullest)
    expect outcome_for(sample, sample.bo).packing_list?.packed == [pie]
  })
}

test "a late allergen changes no trade" with scenarios {
  play(() => {
    sample = closed_sample()
    add_late_allergens(sample.di, sample.id, [:peanuts])
    sample.deal_by(:fullest)
    expect all_portions(sample) == ["1 Pie, 4 Stew", "2 Chili, 2 Pie", "3 Chili", "4 Dal", "2 Stew"]
    expect dish_named(sample.ann, sample.id, "Stew").late_allergens == [:peanuts]
  })
}

test "a cook can't change the way, and a screen that showed another can't deal" with scenarios {
  play(() => {
    sample = closed_sample()
    picking = Server.hosting.set_way(sample.id, :rounds_only)
    expect sample.ann.send(picking) fails e and e.message == "Only the host can do that."

    laptop = sample.as_seen()
    sample.hal.send(picking)
    expect laptop.value.way == :varied and laptop.value.cooks == sample.as_seen().value.cooks
    expect sample.hal.send(Server.hosting.deal(sample.id, laptop)) fails e
      and e.code == "changed_elsewhere"
    expect sample.ann.send(Server.boxes.outcome(sample.id)) is none
  })
}

test "when the host deals on one device and picks a way on another, just one succeeds"
    with scenarios {
  play(() => {
    sample = closed_pairs()
    racers = [
      Server.hosting.deal(sample.id, sample.as_seen()),
      Server.hosting.set_way(sample.id, :fullest),
    ]

    simulate(only: [], () => {
      won = tasks.map_index(2, i => not (sample.hal.send(racers[i]) fails _))
      expect won[0] != won[1]
      expect chosen_way(sample) == if won[0] { Way.varied } else { Way.fullest }
      if won[0] { expect all_portions(sample) == pairs_dealt_by(:varied) }
    })
  })
}

// ## Picking a way on the page

fn forecasts_on(desk: BrowserTab) -> List<Text> {
  [1, 2, 3].map(
    place => desk.texts(css(".way:nth-of-type({place}) :is(b, .figures, .verdict)")).join(" / ")
  )
}

fn checked_on(desk: BrowserTab) -> List<Way> { Way.all.filter(way => desk.is_checked(way.label)) }

test "the host compares the ways, and the trial deal and the warning follow the chosen one"
    with scenarios, test_tabs {
  play(() => {
    sample = open_pairs()
    desk = sample.page_for(sample.hal)
    all_three: List<Text> = [
      "Rounds only / 6 in boxes, 2 spare / Short: ann and cy",
      "Varied boxes / 7 in boxes, 1 spare / Short: cy",
      "Fullest boxes / 8 in boxes, 0 spare / Nobody short",
    ]

    expect checked_on(desk) == [:varied] and forecasts_on(desk) == all_three
    expect desk.texts(css(".takes")) == ["2 of 2", "2 of 2", "1 of 2", "2 of 2"]
    desk.click("Close the list")
    expect desk.has_text(
      css("dialog"),
      "As things stand, cy will go home short, with 1 portion left",
    )
    desk.click("Close it")

    desk.click("Rounds only")
    expect checked_on(desk) == [:rounds_only] and forecasts_on(desk) == all_three
    expect desk.texts(css(".takes")) == ["1 of 2", "2 of 2", "1 of 2", "2 of 2"]
    expect desk.has_text(css(".trial-deal"), "ann and cy will go home short, with 2 portions left")
    desk.click("Deal the boxes")
    expect all_portions(sample) == pairs_dealt_by(:rounds_only) and desk.count(css(".way")) == 0

    desk.click("Take the deal back")
    desk.click("Take it back")
    expect checked_on(desk) == [:rounds_only]
    desk.click("Mark cy (dish 3) absent")  // Bo then gets both stews, and Di the second dal.
    expect forecasts_on(desk)[0] == "Rounds only / 5 in boxes, 1 spare / Short: ann"
    expect sample.page_for(sample.ann).count(css(".way")) == 0
  })
}

test "the host can't close or deal until the way that they picked is saved"
    with scenarios, test_tabs {
  play(() => {
    is_open = each(true, false)
    sample = if is_open { open_pairs() } else { closed_pairs() }
    (desk, button) =
      (sample.page_for(sample.hal), if is_open { "Close the list" } else { "Deal the boxes" })
    desk.set_network(:late_request(2s))
    for way in ["Rounds only", "Fullest boxes"] { desk.click(way) }
    expect checked_on(desk) == [:fullest] and desk.is_disabled(button)
    wait(30s)
    expect chosen_way(sample) == :fullest and not desk.is_disabled(button)
    expect desk.is_visible("As things stand, every box will be full.")
  })
}

test "a laptop that showed Varied boxes doesn't deal once the phone has picked Rounds only"
    with scenarios, test_tabs {
  play(() => {
    sample = closed_sample()
    (laptop, is_behind) = (sample.page_for(sample.hal), each(true, false))
    if is_behind { laptop.set_network(:offline) }
    sample.pick_way(:rounds_only)
    if not is_behind {
      expect becomes_true(15s, () => laptop.is_checked("Rounds only"))
    }

    laptop.click("Deal the boxes")
    laptop.set_network(:ok)
    wait(15s)
    expect laptop.has_text(css("body"), "has changed since")
      and checked_on(laptop) == [:rounds_only]
    expect sample.ann.send(Server.boxes.outcome(sample.id)) is none
    laptop.click("Deal the boxes")
    expect sample.ann.send(Server.boxes.outcome(sample.id)) is not none
  })
}

test "a pick that can't be saved goes back" with scenarios, test_tabs {
  play(() => {
    sample = closed_pairs()
    desk = sample.page_for(sample.hal)
    desk.set_network(:offline)
    desk.click("Fullest boxes")
    wait(45s)
    expect checked_on(desk) == [:varied]
    desk.set_network(:ok)
    wait(45s)
    expect checked_on(desk) == [:varied] and chosen_way(sample) == :varied
  })
}

test "the host is told if they pick a way too late" with scenarios, test_tabs {
  play(() => {
    sample = closed_pairs()
    laptop = sample.page_for(sample.hal)
    laptop.set_network(:offline)
    sample.deal_by(:varied)
    laptop.click("Fullest boxes")
    laptop.set_network(:ok)
    wait(15s)
    expect laptop.has_text(css("body"), "The boxes have already been dealt.")
    expect chosen_way(sample) == :varied
  })
}

// ## What people see after the deal

const gained_one = "Your box gained 1 portion through trades."
const exchanged_one = "You exchanged 1 portion from the rounds to help others."

// What each cook's packing list says of trades, and then what the host's table says of their box.
fn trades_shown(sample: Sample) -> List<Text> {
  var shown = List<Text>()
  desk = sample.page_for(sample.hal)
  for seat, cook in [sample.ann, sample.bo, sample.cy, sample.di] {
    notes = sample.page_for(cook).texts(css(".traded"))
      + desk.texts(css("tbody tr:nth-child({seat + 1}) .traded"))
    shown.push(notes.join(" / "))
  }

  shown
}

test "everyone sees the way, and each box says what it gained and exchanged"
    with scenarios, test_tabs {
  play(() => {
    (sample, way) = (closed_pairs(), each(Way.rounds_only, Way.varied, Way.fullest))
    expect not sample.page_for(sample.ann).has_text(css("main"), "Dealt with")
    sample.deal_by(way)
    (gained, exchanged) =
      ("{gained_one} / Gained 1", "{exchanged_one} / Exchanged 1 to help others")
    expected: List<Text> = match way {
      :rounds_only => ["", "", "", ""]
      :varied => [gained, "", "", exchanged]
      :fullest => [gained, exchanged, gained, exchanged]
    }

    expect trades_shown(sample) == expected
    (desk, di) = (sample.page_for(sample.hal), sample.page_for(sample.di))
    for tab in [desk, di] { expect tab.is_visible("Dealt with {way.label}") }

    boxes = pairs_dealt_by(way)
    expect portions_on(desk, ".piles span") == boxes[..4].join(", ")
    expect portions_on(di, ".pile b") == boxes[3]
    di.click("Spare table")
    expect portions_on(di, ".pile b") == boxes[4]
  })
}

// The piles that are shown, written as `all_portions` writes them.
fn portions_on(tab: BrowserTab, selector: Str) -> Text {
  tab.texts(css(selector)).join(", ").replace(" ×", "")
}

test "a cook who helps can still be short, and is told both" with scenarios, test_tabs {
  play(() => {
    sample = sample_of([2, 1, 1, 1], [["Pie", "Stew"], ["Chili"], ["Dal", "Stew"], ["Pie"]])
    sample.close()
    sample.deal_by(:varied)
    expect sample.page_for(sample.ann).texts(css(".heading p")) == [
      "You brought 2, and take home 1 portion of 1 dish. The dishes that you ticked ran out.",
      exchanged_one,
    ]
  })
}

test "a swap that was saved without a way or trades is sent as it was, on Rounds only" {
  rounds = Deal { boxes: [[1], [2, 3], [3], [0, 1]], spare: [1, 0, 1, 0] }
  var swap = Swap {
    host_id: "hal",
    details: details_for("Old"),
    invite_code: "",
    stage: :dealt(rounds),
  }

  for id in ["ann", "bo", "cy", "di"] {
    swap.cooks.push(Cook { id, version: id, batch: batch_of("Soup", 2) })
  }

  swap.packed["di"] = ["bo"]
  listed = List.filled_by(4, seat => ListedDish {
    cook_id: swap.cooks[seat].id,
    number: seat + 1,
    cook: "",
    batch: swap.cooks[seat].batch,
    late_allergens: [],
    brought: 2,
    version: "",
    is_mine: seat == 3,
    my_room: none,
    my_tick: :unticked,
  })

  sent = boxes.outcome_of(swap, rounds, listed, "di")
  list = sent.packing_list else panic("she cooked")
  expect sent.way == :rounds_only and list.traded == Traded {}
  expect list.portions == [1, 2] and list.packed == ["bo"]
}
