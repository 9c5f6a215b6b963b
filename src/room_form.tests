// The field in which a cook says what they have room for, and when it's saved.
import test_tabs { BrowserTab, css }
import server/scenarios { becomes_true, wait }
import ./main { play }
import ./sample_swap { Sample, all_portions, as_dealt, di_has_room_for, open_sample }
import ./swap_steps { Hosted, dish_named, room_of, set_room }

const field = "We have room for"

fn enter_room(tab: BrowserTab, typed: Str) {
  tab.type(field, typed)
  tab.click("Save what we have room for")
}

fn tick_warnings(tab: BrowserTab) -> List<Text> { tab.texts(css(".tick-summary .warning")) }

test "Di sets, changes and clears her number, and the warning goes by it"
    with scenarios, test_tabs {
  play(() => {
    sample = open_sample()
    tab = sample.page_for(sample.di)
    expect tab.value(field) == ""
    expect tick_warnings(tab) == ["That's only 4 portions, and your box holds 6."]

    enter_room(tab, "5")
    expect tick_warnings(tab) == ["That's only 4 portions, and your box holds 5."]
    for typed in ["4", "2"] {
      enter_room(tab, typed)
      expect tick_warnings(tab).is_empty()
      expect tab.has_text(css(".room"), "You'll take home up to {typed},")
    }

    tab.reload()
    expect tab.value(field) == "2" and sample.page_for(sample.ann).value(field) == ""
    expect not sample.page_for(sample.hal, "dishes").is_visible(field)

    enter_room(tab, "")
    expect room_of(sample.di, sample.id) is none
    expect tick_warnings(tab) == ["That's only 4 portions, and your box holds 6."]
    sample.close()
    sample.deal_by(:varied)
    expect all_portions(sample) == as_dealt
    expect sample.page_for(sample.hal).texts(css(".takes"))[3] == "3 of 6"
  })
}

test "the page says why a number is refused, and the saved one stays" with scenarios, test_tabs {
  play(() => {
    sample = di_has_room_for(2)
    tab = sample.page_for(sample.di)
    for (typed, reason) in [
      ("0", "Enter a whole number, from 1 up to the portions that you bring."),
      ("7", "That's more than the 6 that you're bringing."),
      ("2.5", "Enter a whole number."),
      ("two", "Enter a whole number."),
    ] {
      enter_room(tab, typed)
      expect tab.is_visible(reason) and room_of(sample.di, sample.id) == 2
    }

    tab.click("Edit your dish")
    tab.type("Portions", "1")
    tab.click("Save")
    expect tab.texts(css("dialog .field-error"))
      == ["You've said that you have room for 2. To bring fewer, lower or clear that first."]
  })
}

test "a screen that's behind doesn't undo a newer number" with scenarios, test_tabs {
  play(() => {
    sample = di_has_room_for(5)
    laptop = sample.page_for(sample.di)
    laptop.set_network(:offline)
    set_room(sample.di, sample.id, 2)  // on her phone
    enter_room(laptop, each("", "4"))
    laptop.set_network(:ok)
    wait(15s)
    expect room_of(sample.di, sample.id) == 2 and laptop.has_text(css(".room"), "up to 2,")
  })
}

fn is_marked(tab: BrowserTab) -> Bool { tab.is_visible("Not saved") }

fn refusals_on(tab: BrowserTab) -> List<Text> {
  tab.texts(css(".field-error, .form-error, #notices > *"))
}

test "leaving the field saves Di's number, or clears it" with scenarios, test_tabs {
  play(() => {
    sample = open_sample()
    tab = sample.page_for(sample.di)
    tab.type(field, "2")
    was_marked = is_marked(tab)
    tab.click("We'd eat Pie from cy (dish 3)")
    is_still_marked = is_marked(tab)
    tab.visit("/")
    expect room_of(sample.di, sample.id) == 2 and was_marked and not is_still_marked
    expect dish_named(sample.di, sample.id, "Pie").my_tick is :ticked
    expect sample.page_for(sample.hal).texts(css("tbody tr:nth-child(4) .room"))
      == ["Has room for 2"]

    tab.click(css(".swap-card"))
    tab.type(field, "")
    if each(false, true) {
      tab.click(css(".brand"))
    } else {
      for target in ["Account menu", "Your swaps"] { tab.click(target) }
    }

    expect tab.address() == "/" and room_of(sample.di, sample.id) is none
  })
}

test "a number that's refused as she leaves it says that it's not saved" with scenarios, test_tabs {
  play(() => {
    sample = di_has_room_for(2)
    tab = sample.page_for(sample.di)
    tab.type(field, "7")
    tab.click(each(css("h1"), "We'd eat Pie from cy (dish 3)"))
    expect refusals_on(tab) == ["That's more than the 6 that you're bringing."]
    expect is_marked(tab) and room_of(sample.di, sample.id) == 2

    enter_room(tab, "3")
    expect room_of(sample.di, sample.id) == 3 and refusals_on(tab) == [] and not is_marked(tab)
  })
}

// What Di might type. She brings 6.
table Typed | text: Str | is_accepted: Bool {
  blank     | ""        | true
  one       | "1"       | true
  padded    | " 02"     | true
  six       | "6"       | true
  zero      | "0"       | false
  seven     | "7"       | false
  hundred   | "100"     | false
  fraction  | "2.5"     | false
  word      | "two"     | false
}

type Finish = save | enter | tab_key | press_elsewhere | tick

fn finish_by(tab: BrowserTab, finish: Finish) {
  match finish {
    :save => tab.click("Save what we have room for")
    :enter => tab.press("enter")
    :tab_key => tab.press("tab")
    :press_elsewhere => tab.click(css("h1"))
    :tick => tab.click("We'd eat Pie from cy (dish 3)")
  }
}

fn shows_saved_number(tab: BrowserTab, sample: Sample) -> Bool {
  shown = tab.value(field)
  if room_of(sample.di, sample.id) is some(room) {
    shown.trim().to_int() == Int(room)
  } else {
    shown.is_blank()
  }
}

test "however she finishes, a number is saved or refused, and marked until it's saved" (
  entries: [(Typed, Finish); 6],
) with scenarios, test_tabs {
  set_time_limit(5m)
  play(() => {
    sample = open_sample()
    tab = sample.page_for(sample.di)
    var saved: Int? = none
    for (typed, finish) in entries {
      tab.type(field, typed.text)
      expect is_marked(tab) != shows_saved_number(tab, sample)
      finish_by(tab, finish)
      wait(1s)
      if typed.is_accepted { saved = typed.text.trim().to_int() }
      expect room_of(sample.di, sample.id).map(it => Int(it)) == saved
      expect is_marked(tab) != typed.is_accepted
      expect refusals_on(tab).size == if typed.is_accepted { 0 } else { 1 }

      // A refusal mustn't pull her back, or she could never get past the field.
      if finish is :tab_key | :press_elsewhere | :tick { expect not tab.is_focused(field) }
    }

    ticks = entries.count(it => it.1 is :tick)
    expect (dish_named(sample.di, sample.id, "Pie").my_tick is :ticked) == (ticks % 2 == 1)
  })
}

test "a refusal goes once she puts back the number that's saved" with scenarios, test_tabs {
  play(() => {
    sample = di_has_room_for(2)
    (tab, finish) = (sample.page_for(sample.di), each(Finish.all))
    for typed in [each("7", "two"), "2"] {
      tab.type(field, typed)
      finish_by(tab, finish)
      wait(1s)
    }

    expect refusals_on(tab) == [] and not is_marked(tab)
  })
}

type Mishap = nothing | offline | lost_reply | late_request | changed_elsewhere | reload | back

test "whatever goes wrong, the number on her screen is either saved or marked" (
  entries: [(Typed, Mishap, Finish); 3],
) with scenarios, test_tabs {
  set_time_limit(5m)
  play(() => {
    sample = di_has_room_for(3)
    tab = sample.page_for(sample.di)
    for (typed, mishap, finish) in entries {
      tab.type(field, typed.text)
      match mishap {
        :nothing => {}
        :offline => tab.set_network(:offline, optional: true)
        :lost_reply => tab.set_network(:lost_reply(1), optional: true)
        :late_request => tab.set_network(:late_request(5s), optional: true)
        :changed_elsewhere => set_room(sample.di, sample.id, 4)
        :reload => tab.reload()
        :back => {
          tab.click(css(".brand"))
          tab.back()
        }
      }

      // The question about another device's number moves the ticks, so a press would miss them.
      finish_by(
        tab,
        if mishap is :changed_elsewhere and finish is :tick { :tab_key } else { finish },
      )
      expect is_marked(tab) or mishap is :changed_elsewhere or shows_saved_number(tab, sample)
      wait(1m)
      tab.set_network(:ok)
      wait(1m)
      expect is_marked(tab) != shows_saved_number(tab, sample)
    }
  })
}

test "however she finishes, she's asked before she replaces a newer number"
    with scenarios, test_tabs {
  play(() => {
    sample = di_has_room_for(5)
    laptop = sample.page_for(sample.di)
    laptop.type(field, "4")
    set_room(sample.di, sample.id, 2)  // on her phone
    wait(5s)
    finish_by(laptop, each(Finish.all.filter(it => it != :tick)))  // The question moves the ticks.
    wait(5s)
    expect room_of(sample.di, sample.id) == 2 and is_marked(laptop)

    (answer, room) = each(("Use theirs", 2), ("Keep mine", 4))
    laptop.click(answer)
    if room == 4 { finish_by(laptop, :save) }
    expect room_of(sample.di, sample.id) == room and laptop.value(field) == "{room}"
    expect not is_marked(laptop)
  })
}

test "leaving the field again saves a number that didn't get through" with scenarios, test_tabs {
  play(() => {
    sample = open_sample()
    tab = sample.page_for(sample.di)
    tab.set_network(:offline)
    tab.type(field, "2")
    finish_by(tab, :tab_key)
    wait(1m)
    tab.set_network(:ok)
    wait(1m)
    expect is_marked(tab) and room_of(sample.di, sample.id) is none

    tab.click(field)
    finish_by(tab, :tab_key)
    expect not is_marked(tab) and room_of(sample.di, sample.id) == 2
  })
}

test "once the list is closed, her number is shown and can't be edited" with scenarios, test_tabs {
  play(() => {
    sample = di_has_room_for(2)
    tab = sample.page_for(sample.di)
    sample.close()
    expect becomes_true(15s, () => tab.is_visible("You said that you have room for 2."))
    expect not tab.is_visible(field)
    expect not sample.page_for(sample.ann).has_text(css("main"), "room for")
  })
}
