// What a cook has room for in their freezer.
import calls { Edit }
import tasks
import test_tabs { BrowserTab, css }
import server/scenarios { becomes_true, kill, start, wait }
import ../share/food { Room }
import ../share/ways { Way }
import ./dishes
import ./hosting
import ./main { play }
import ./sample_swap { Sample, all_portions, as_dealt, open_sample, sample_of }
import ./swap_steps { Hosted, batch_of, bring, dish_named, room_of, set_room, tick }

fn di_has_room_for(room: Room) -> Sample {
  sample = open_sample()
  set_room(sample.di, sample.id, room)
  sample
}

fn forecasts(sample: Sample) -> List<Text> {
  sample.hal.send(Server.hosting.forecasts(sample.id))
    .map(it => "{it.boxed} boxed, {it.spare} spare, short: {it.short.join(" ")}")
}

// What each box gained and exchanged.
fn trades(sample: Sample) -> List<(Int, Int)> {
  sample.as_seen().value.cooks.map(it => (it.traded.gained, it.traded.exchanged))
}

const with_room_for_two: List<Text> = [
  "1 Dal, 1 Pie, 3 Stew",
  "2 Chili, 2 Pie",
  "2 Chili, 1 Dal",
  "2 Dal",
]

test "Di has room for 2, so the others get the dal that she'd have left" with scenarios {
  play(() => {
    sample = di_has_room_for(2)
    kill()
    start([])
    expect dish_named(sample.ann, sample.id, "Stew").my_tick is :ticked
    expect forecasts(sample) == List.filled(3, "14 boxed, 4 spare, short: ")
    sample.close()
    sample.deal_by(:varied)
    expect all_portions(sample) == with_room_for_two + ["1 Chili, 3 Stew"]
    expect sample.as_seen().value.cooks.map(it => it.room) == [none, none, none, 2]
    expect sample.ann.send(Server.dishes.list(sample.id)).all(dish => dish.my_room is none)
  })
}

test "a higher count doesn't make her box bigger, and nor does dealing again" with scenarios {
  play(() => {
    sample = di_has_room_for(2)
    sample.close()
    sample.correct("Stew", 8)
    for _ in 0..2 {
      sample.deal()
      expect all_portions(sample) == with_room_for_two + ["1 Chili, 5 Stew"]
      sample.take_back()
    }
  })
}

test "a count below her number is the size of her box, and her number stays" with scenarios {
  play(() => {
    sample = di_has_room_for(2)
    sample.close()
    for (count, box) in [(1, "1 Dal"), (0, ""), (6, "2 Dal")] {
      sample.correct("Stew", count)
      expect forecasts(sample).all(it => not it.contains("di"))
      sample.deal()
      expect all_portions(sample)[3] == box and room_of(sample.di, sample.id) == 2
      sample.take_back()
    }
  })
}

test "Ann has room for 2, and Fullest boxes leaves only Di short" with scenarios {
  play(() => {
    sample = open_sample()
    set_room(sample.ann, sample.id, 2)
    expect forecasts(sample)[2] == "13 boxed, 5 spare, short: di"
    sample.close()
    sample.deal_by(:fullest)
    expect all_portions(sample) == ["1 Pie, 1 Stew", "2 Chili, 2 Pie", "3 Chili", "4 Dal", "5 Stew"]
    expect trades(sample) == [(0, 0), (0, 0), (0, 1), (1, 0)]
  })
}

test "a helper's limit is half of their number" with scenarios {
  play(() => {
    sample = sample_of([3, 2, 2, 2], [["Pie", "Stew"], ["Pie"], ["Chili"], ["Dal"]])
    set_room(sample.ann, sample.id, 2)
    way = each(Way.rounds_only, Way.varied, Way.fullest)
    sample.close()
    sample.deal_by(way)
    if way is :fullest {
      expect all_portions(sample) == ["2 Stew", "2 Pie", "2 Chili", "2 Dal", "1 Chili"]
      expect trades(sample) == [(0, 1), (1, 0), (0, 0), (0, 0)]
    } else {
      expect all_portions(sample)
        == ["1 Pie, 1 Stew", "1 Pie", "2 Chili", "2 Dal", "1 Chili, 1 Stew"]
      expect trades(sample).all(it => it == (0, 0))
    }
  })
}

// ## What's refused

test "a number is whole, and from 1 up to what's promised" with scenarios {
  play(() => {
    sample = di_has_room_for(2)
    for (number, is_accepted) in [
      ("0", false), ("7", false), ("2.5", false), ("-1", false), ("6", true),
    ] {
      expect room_of(sample.di, sample.id) == 2
      reply = sample.di.post(
        "/_calls/dishes/set_room",
        `{"id":"` + sample.id + `","change":{"was":2,"now":` + number + "}}",
      )
      expect reply.status() / 100 == if is_accepted { 2 } else { 4 }
    }

    expect room_of(sample.di, sample.id) == 6
  })
}

test "the host can't change her number, and nor can she once the list is closed" with scenarios {
  play(() => {
    sample = di_has_room_for(2)
    expect sample.hal.send(Server.dishes.set_room(sample.id, Edit.of(2, 3))) fails e
      and e.message == "You haven't got a dish in this swap."
    sample.close()
    for is_dealt in [false, true] {
      if is_dealt { sample.deal() }
      for room in [some(Room(3)), none] {
        expect set_room(sample.di, sample.id, room) fails e
          and e.message == "The host has closed the list, so what you have room for can't change."
      }
    }

    expect room_of(sample.di, sample.id) == 2
  })
}

test "her number lasts through edits to her dish, but not through leaving" with scenarios {
  play(() => {
    sample = di_has_room_for(5)
    (stew, soup) = (batch_of("Stew", 6), batch_of("Soup", 5))
    expect sample.di.send(
      Server.dishes.update(sample.id, Edit.of(stew, batch_of("Soup", 4)))
    ) fails e and e.message.starts_with("You've said that you have room for 5.")
    _ = sample.di.send(Server.dishes.update(sample.id, Edit.of(stew, soup)))
    expect room_of(sample.di, sample.id) == 5

    sample.di.send(Server.dishes.withdraw(sample.id))
    bring(sample.di, sample.link, "Stew", 6)
    expect room_of(sample.di, sample.id) is none
  })
}

test "when she gives a number as the host closes, or as she brings fewer, just one succeeds"
    with scenarios {
  play(() => {
    sample = open_sample()
    (id, seen, is_closing) = (sample.id, sample.as_seen(), each(true, false))
    fewer = Edit.of(batch_of("Stew", 6), batch_of("Stew", 4))
    simulate(only: [], () => {
      statuses = tasks.map_index(2, i => {
        if i == 0 {
          sample.di.post_call(Server.dishes.set_room(id, Edit.of(none, 5))).status() / 100
        } else if is_closing {
          sample.hal.post_call(Server.hosting.close(id, seen)).status() / 100
        } else {
          sample.di.post_call(Server.dishes.update(id, fewer)).status() / 100
        }
      })

      expect statuses.sorted() == [2, 4]
      expect (room_of(sample.di, id) == 5) == (statuses[0] == 2)
    })
  })
}

// ## Giving a number on the page

const field = "We have room for"

fn enter_room(tab: BrowserTab, typed: Str) {
  tab.type(field, typed)
  tab.click("Save what we have room for")
}

fn tick_warnings(tab: BrowserTab) -> List<Text> { tab.texts(css(".tick-summary .warning")) }

test "Di sets, changes and clears her number, and the warning goes by it"
    with scenarios, test_tabs {
  play(() => {
    sample = open_sample()
    tab = sample.page_for(sample.di)
    expect tab.value(field) == ""
    expect tick_warnings(tab) == ["That's only 4 portions, and your box holds 6."]

    enter_room(tab, "5")
    expect tick_warnings(tab) == ["That's only 4 portions, and your box holds 5."]
    for typed in ["4", "2"] {
      enter_room(tab, typed)
      expect tick_warnings(tab).is_empty()
      expect tab.has_text(css(".room"), "You'll take home up to {typed},")
    }

    tab.reload()
    expect tab.value(field) == "2" and sample.page_for(sample.ann).value(field) == ""
    expect not sample.page_for(sample.hal, "dishes").is_visible(field)

    enter_room(tab, "")
    expect room_of(sample.di, sample.id) is none
    expect tick_warnings(tab) == ["That's only 4 portions, and your box holds 6."]
    sample.close()
    sample.deal_by(:varied)
    expect all_portions(sample) == as_dealt
    expect sample.page_for(sample.hal).texts(css(".takes"))[3] == "3 of 6"
  })
}

test "the page says why a number is refused, and the saved one stays" with scenarios, test_tabs {
  play(() => {
    sample = di_has_room_for(2)
    tab = sample.page_for(sample.di)
    for (typed, reason) in [
      ("0", "Enter a whole number, from 1 up to the portions that you bring."),
      ("7", "That's more than the 6 that you're bringing."),
      ("2.5", "Enter a whole number."),
      ("two", "Enter a whole number."),
    ] {
      enter_room(tab, typed)
      expect tab.is_visible(reason) and room_of(sample.di, sample.id) == 2
    }

    tab.click("Edit your dish")
    tab.type("Portions", "1")
    tab.click("Save")
    expect tab.texts(css("dialog .field-error"))
      == ["You've said that you have room for 2. To bring fewer, lower or clear that first."]
  })
}

test "a screen that's behind doesn't undo a newer number" with scenarios, test_tabs {
  play(() => {
    sample = di_has_room_for(5)
    laptop = sample.page_for(sample.di)
    laptop.set_network(:offline)
    set_room(sample.di, sample.id, 2)  // on her phone
    enter_room(laptop, each("", "4"))
    laptop.set_network(:ok)
    wait(15s)
    expect room_of(sample.di, sample.id) == 2 and laptop.has_text(css(".room"), "up to 2,")
  })
}

fn is_marked(tab: BrowserTab) -> Bool { tab.is_visible("Not saved") }

fn refusals_on(tab: BrowserTab) -> List<Text> {
  tab.texts(css(".field-error, .form-error, #notices > *"))
}

test "leaving the field saves Di's number, or clears it" with scenarios, test_tabs {
  play(() => {
    sample = open_sample()
    tab = sample.page_for(sample.di)
    tab.type(field, "2")
    was_marked = is_marked(tab)
    tab.click("We'd eat Pie from cy (dish 3)")
    is_still_marked = is_marked(tab)
    tab.visit("/")
    expect room_of(sample.di, sample.id) == 2 and was_marked and not is_still_marked
    expect dish_named(sample.di, sample.id, "Pie").my_tick is :ticked
    expect rooms_on(sample.page_for(sample.hal))[3] == "Has room for 2"

    tab.click(css(".swap-card"))
    tab.type(field, "")
    if each(false, true) {
      tab.click(css(".brand"))
    } else {
      for target in ["Account menu", "Your swaps"] { tab.click(target) }
    }

    expect tab.address() == "/" and room_of(sample.di, sample.id) is none
  })
}

test "a number that's refused as she leaves it says that it's not saved" with scenarios, test_tabs {
  play(() => {
    sample = di_has_room_for(2)
    tab = sample.page_for(sample.di)
    tab.type(field, "7")
    tab.click(each(css("h1"), "We'd eat Pie from cy (dish 3)"))
    expect refusals_on(tab) == ["That's more than the 6 that you're bringing."]
    expect is_marked(tab) and room_of(sample.di, sample.id) == 2

    enter_room(tab, "3")
    expect room_of(sample.di, sample.id) == 3 and refusals_on(tab) == [] and not is_marked(tab)
  })
}

// What Di might type. She brings 6.
table Typed | text: Str | is_accepted: Bool {
  blank     | ""        | true
  one       | "1"       | true
  padded    | " 02"     | true
  six       | "6"       | true
  zero      | "0"       | false
  seven     | "7"       | false
  hundred   | "100"     | false
  fraction  | "2.5"     | false
  word      | "two"     | false
}

type Finish = save | enter | tab_key | press_elsewhere | tick

fn finish_by(tab: BrowserTab, finish: Finish) {
  match finish {
    :save => tab.click("Save what we have room for")
    :enter => tab.press("enter")
    :tab_key => tab.press("tab")
    :press_elsewhere => tab.click(css("h1"))
    :tick => tab.click("We'd eat Pie from cy (dish 3)")
  }
}

fn shows_saved_number(tab: BrowserTab, sample: Sample) -> Bool {
  shown = tab.value(field)
  if room_of(sample.di, sample.id) is some(room) {
    shown.trim().to_int() == Int(room)
  } else {
    shown.is_blank()
  }
}

test "however she finishes, a number is saved or refused, and marked until it's saved" (
  entries: [(Typed, Finish); 6],
) with scenarios, test_tabs {
  set_time_limit(5m)
  play(() => {
    sample = open_sample()
    tab = sample.page_for(sample.di)
    var saved: Int? = none
    for (typed, finish) in entries {
      tab.type(field, typed.text)
      expect is_marked(tab) != shows_saved_number(tab, sample)
      finish_by(tab, finish)
      wait(1s)
      if typed.is_accepted { saved = typed.text.trim().to_int() }
      expect room_of(sample.di, sample.id).map(it => Int(it)) == saved
      expect is_marked(tab) != typed.is_accepted
      expect refusals_on(tab).size == if typed.is_accepted { 0 } else { 1 }

      // A refusal mustn't pull her back, or she could never get past the field.
      if finish is :tab_key | :press_elsewhere | :tick { expect not tab.is_focused(field) }
    }

    ticks = entries.count(it => it.1 is :tick)
    expect (dish_named(sample.di, sample.id, "Pie").my_tick is :ticked) == (ticks % 2 == 1)
  })
}

test "a refusal goes once she puts back the number that's saved" with scenarios, test_tabs {
  play(() => {
    sample = di_has_room_for(2)
    (tab, finish) = (sample.page_for(sample.di), each(Finish.all))
    for typed in [each("7", "two"), "2"] {
      tab.type(field, typed)
      finish_by(tab, finish)
      wait(1s)
    }

    expect refusals_on(tab) == [] and not is_marked(tab)
  })
}

type Mishap = nothing | offline | lost_reply | late_request | changed_elsewhere | reload | back

test "whatever goes wrong, the number on her screen is either saved or marked" (
  entries: [(Typed, Mishap, Finish); 3],
) with scenarios, test_tabs {
  set_time_limit(5m)
  play(() => {
    sample = di_has_room_for(3)
    tab = sample.page_for(sample.di)
    for (typed, mishap, finish) in entries {
      tab.type(field, typed.text)
      match mishap {
        :nothing => {}
        :offline => tab.set_network(:offline, optional: true)
        :lost_reply => tab.set_network(:lost_reply(1), optional: true)
        :late_request => tab.set_network(:late_request(5s), optional: true)
        :changed_elsewhere => set_room(sample.di, sample.id, 4)
        :reload => tab.reload()
        :back => {
          tab.click(css(".brand"))
          tab.back()
        }
      }

      // The question about another device's number moves the ticks, so a press would miss them.
      finish_by(
        tab,
        if mishap is :changed_elsewhere and finish is :tick { :tab_key } else { finish },
      )
      expect is_marked(tab) or mishap is :changed_elsewhere or shows_saved_number(tab, sample)
      wait(1m)
      tab.set_network(:ok)
      wait(1m)
      expect is_marked(tab) != shows_saved_number(tab, sample)
    }
  })
}

test "however she finishes, she's asked before she replaces a newer number"
    with scenarios, test_tabs {
  play(() => {
    sample = di_has_room_for(5)
    laptop = sample.page_for(sample.di)
    laptop.type(field, "4")
    set_room(sample.di, sample.id, 2)  // on her phone
    wait(5s)
    finish_by(laptop, each(Finish.all.filter(it => it != :tick)))  // The question moves the ticks.
    wait(5s)
    expect room_of(sample.di, sample.id) == 2 and is_marked(laptop)

    (answer, room) = each(("Use theirs", 2), ("Keep mine", 4))
    laptop.click(answer)
    if room == 4 { finish_by(laptop, :save) }
    expect room_of(sample.di, sample.id) == room and laptop.value(field) == "{room}"
    expect not is_marked(laptop)
  })
}

test "leaving the field again saves a number that didn't get through" with scenarios, test_tabs {
  play(() => {
    sample = open_sample()
    tab = sample.page_for(sample.di)
    tab.set_network(:offline)
    tab.type(field, "2")
    finish_by(tab, :tab_key)
    wait(1m)
    tab.set_network(:ok)
    wait(1m)
    expect is_marked(tab) and room_of(sample.di, sample.id) is none

    tab.click(field)
    finish_by(tab, :tab_key)
    expect not is_marked(tab) and room_of(sample.di, sample.id) == 2
  })
}

test "once the list is closed, her number is shown and can't be edited" with scenarios, test_tabs {
  play(() => {
    sample = di_has_room_for(2)
    tab = sample.page_for(sample.di)
    sample.close()
    expect becomes_true(15s, () => tab.is_visible("You said that you have room for 2."))
    expect not tab.is_visible(field)
    expect not sample.page_for(sample.ann).has_text(css("main"), "room for")
  })
}

// ## The packing list and the host's table

// What a packing list says at its top, and how many gaps its picture has.
fn box_on(tab: BrowserTab) -> (Text, Int) {
  (tab.texts(css(".box-summary")).join(" "), tab.count(css(".gap")))
}

// Each number in the host's table, with its row.
fn rooms_on(desk: BrowserTab) -> List<Text> {
  [1, 2, 3, 4].map(row => desk.texts(css("tbody tr:nth-child({row}) .room")).join(" "))
}

test "with room for 2, Di's box is full, and the host sees her number at every stage"
    with scenarios, test_tabs {
  play(() => {
    sample = di_has_room_for(2)
    desk = sample.page_for(sample.hal)
    expect desk.is_visible("As things stand, every box will be full.")
    steps: List<List<Text>> = [[], ["Close the list", "Close it"], ["Deal the boxes"]]
    for buttons in steps {
      for button in buttons { desk.click(button) }
      expect rooms_on(desk) == ["", "", "", "Has room for 2"]
      expect desk.texts(css(".takes.success")) == ["5 of 5", "4 of 4", "3 of 3", "2 of 2"]
      expect desk.count(css(".takes.warning")) == 0
    }

    expect desk.is_visible("18 portions arrived: 14 in boxes, and 4 on the spare table.")
    di = sample.page_for(sample.di)
    expect box_on(di)
      == ("You brought 6, and have room for 2. You take home 2 portions of 1 dish.", 0)
    di.click("Labels")
    expect di.count(css(".labels li")) == 6
    expect box_on(sample.page_for(sample.ann))
      == ("You brought 5, and take home 5 portions of 3 dishes.", 0)
  })
}

test "with room for 5, Di is short of 5 and not of 6" with scenarios, test_tabs {
  play(() => {
    sample = di_has_room_for(5)
    desk = sample.page_for(sample.hal)
    desk.click("Close the list")
    expect desk.has_text(css("dialog"), "As things stand, di will go home short,")
    desk.click("Close it")

    (way, count, gaps) = each((Way.varied, 3, 2), (Way.fullest, 4, 1))
    desk.click(way.label)
    desk.click("Deal the boxes")
    expect all_portions(sample)[3] == "{count} Dal" and trades(sample)[3] == (count - 3, 0)
    expect desk.texts(css(".takes.warning")) == ["{count} of 5"]
    taken = "You take home {count} portions of 1 dish. The dishes that you ticked ran out."
    expect box_on(sample.page_for(sample.di))
      == ("You brought 6, and have room for 5. {taken}", gaps)
  })
}

test "a box that a low count made small isn't short, and an empty one still gives her number"
    with scenarios, test_tabs {
  play(() => {
    (dal, stew, takes, said) = each(
      (4, 1, "1 of 1", "You take home 1 portion of 1 dish."),
      (4, 0, "0 of 0", "The host counted no portions from you, so you have no box this time."),
      (0, 6, "0 of 2", "Your box is empty, since there was nothing to deal that you'd ticked."),
    )

    sample = di_has_room_for(2)
    sample.close()
    sample.correct("Dal", dal)
    sample.correct("Stew", stew)
    sample.deal()
    expect box_on(sample.page_for(sample.di))
      == ("You brought {stew}, and have room for 2. {said}", 0)
    desk = sample.page_for(sample.hal)
    expect desk.texts(css(".takes"))[3] == takes and rooms_on(desk)[3] == "Has room for 2"
  })
}
