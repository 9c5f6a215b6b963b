// What a cook is told when the list closes while they're entering or editing their dish.
import test_tabs { BrowserTab, css }
import server/scenarios { becomes_true, wait }
import ../share/food { Allergen }
import ./account { joined }
import ./dishes
import ./interruptions { Address, Moves, interrupt, open_dishes, wait_for_stage }
import ./main { play }
import ./sample_swap { open_sample }
import ./swap_steps { Hosted, add_late_allergens, bring, dish_named, edit_allergens }
import ./swaps

fn notices_on(tab: BrowserTab) -> List<Text> { tab.texts(css(".lost-edit p")) }

const not_saved = "Your edit wasn't saved, because the host has closed the list."

fn how_to_add(names: Str) -> Text {
  "You had checked {names}, which your dish doesn't list. To put that right, press “Add an allergen” on your dish, under Dishes."
}

test "Ann is told that closing lost her peanuts, and nothing is added until she adds them"
    with scenarios, test_tabs {
  play(() => {
    sample = open_sample()
    ann = sample.page_for(sample.ann)
    for target in ["Edit your dish", "peanuts"] { ann.click(target) }
    sample.close()
    wait_for_stage(ann, "List closed")
    sample.deal()
    wait(1m)
    expect notices_on(ann) == [Text(not_saved), how_to_add("peanuts")]

    for target in ["Dishes", "Add an allergen", "peanuts", "Add"] { ann.click(target) }
    expect sample.allergens_of("Chili") == []
    expect not sample.bo.send(Server.swaps.one(sample.id)).has_allergen_warning
    ann.click("Add for good")
    expect sample.allergens_of("Chili") == [:peanuts] and notices_on(ann) == [not_saved]
    ann.click("Dismiss the notice about your edit")
    expect notices_on(ann) == []
  })
}

test "closing tells each cook who had changed their form, and nobody else"
    with scenarios, test_tabs {
  play(() => {
    sample = open_sample()
    before = sample.hal.send(Server.dishes.list(sample.id))
    (ann, bo, cy) =
      (sample.page_for(sample.ann), sample.page_for(sample.bo), sample.page_for(sample.cy))
    for tab in [ann, bo, cy] { tab.click("Edit your dish") }
    ann.type("What's in it", "Beans and satay sauce")
    ann.click("peanuts")
    bo.type("Diet", "Meat")

    sample.close()
    for tab in [ann, bo, cy] { wait_for_stage(tab, "List closed") }
    expect notices_on(ann) == [Text(not_saved), how_to_add("peanuts")]
    expect ann.has_text(css("body"), "Beans and satay sauce")  // Stet quotes what she typed.
    expect notices_on(bo) == [not_saved]
    expect cy.count(css("dialog, .lost-edit, #notices > *")) == 0
    expect sample.hal.send(Server.dishes.list(sample.id)) == before
  })
}

test "Cancel forgets what Ann had checked in either form, so closing has nothing to tell her"
    with scenarios, test_tabs {
  play(() => {
    sample = open_sample()
    ann = sample.page_for(sample.ann)
    for target in ["Edit your dish", "peanuts", "Cancel", "Edit your dish"] { ann.click(target) }
    expect not ann.is_checked("peanuts")
    for target in ["peanuts", "Cancel"] { ann.click(target) }
    sample.close()
    wait_for_stage(ann, "List closed")
    expect ann.count(css("dialog, .lost-edit, #notices > *")) == 0
    expect dish_named(sample.bo, sample.id, "Chili").my_tick is :ticked

    for target in ["Add an allergen", "mustard", "Cancel", "Add an allergen"] { ann.click(target) }
    expect not ann.is_checked("mustard") and ann.is_disabled("Add")
    ann.click("Cancel")
    expect ann.texts(css(".mine .contents span")) == ["Vegan", "No allergens listed"]
  })
}

// What each field starts with, something else that fits, and something that doesn't.
table Field   | label: Str         | saved: Str | other: Str | unfit: Str {
  dish        | "Dish"             | "Chili"    | "Satay"    | ""
  portions    | "Portions"         | "5"        | "4"        | "0"
  diet        | "Diet"             | "Vegan"    | "Fish"     | "Choose…"
  ingredients | "What's in it"     | ""         | "Beans"    | " "
  reheating   | "How to reheat it" | ""         | "Simmer."  | " "
}

// There are few allergens here, so that one is often pressed twice. The dish has dairy and soy.
type Change = dairy | soy | peanuts | mustard | alter(Field) | spoil(Field) | restore(Field)
type Changes = List<Change> where it.size <= 5

test "closing tells a cook just when their form had changed, and names each allergen that's lost" (
  address: Address,
  changes: Changes,
  moves: Moves,
) with scenarios, test_tabs {
  set_time_limit(5m)
  play(() => {
    sample = open_sample()
    edit_allergens(sample.ann, sample.id, [:soy, :dairy])
    chili = dish_named(sample.hal, sample.id, "Chili").batch
    tab = open_dishes(sample, sample.ann, address)
    tab.click("Edit your dish")
    as_opened = form_on(tab)
    for change in changes {
      match change {
        :dairy => tab.click("dairy")
        :soy => tab.click("soy")
        :peanuts => tab.click("peanuts")
        :mustard => tab.click("mustard")
        :alter(field) => tab.type(field.label, field.other)
        :spoil(field) => tab.type(field.label, field.unfit)
        :restore(field) => tab.type(field.label, field.saved)
      }
    }

    var expected = List<Text>()
    if form_on(tab) != as_opened { expected.push(not_saved) }
    lost = ["peanuts", "mustard"].filter(name => tab.is_checked(name))
    if not lost.is_empty() { expected.push(how_to_add(lost.join(" and "))) }

    for count in [moves, 1] {
      interrupt(sample, tab, count)
      expect notices_on(tab) == expected and tab.count(css("dialog")) == 0
    }

    expect dish_named(sample.hal, sample.id, "Chili").batch == chili
  })
}

fn form_on(tab: BrowserTab) -> (List<Text>, List<Bool>) {
  (Field.all.map(it => tab.value(it.label)), Allergen.all.map(it => tab.is_checked(it.label)))
}

test "if Save and closing cross, the peanuts are either saved or named in the notice"
    with scenarios, test_tabs {
  play(() => {
    sample = open_sample()
    ann = sample.page_for(sample.ann)
    for target in ["Edit your dish", "peanuts"] { ann.click(target) }
    ann.set_network(
      each(:late_request(5s), :late_reply(5s), :lost_request(1), :lost_reply(1), :offline)
    )
    ann.click("Save")
    sample.close()
    wait(1m)
    ann.set_network(:ok)
    wait(1m)

    is_saved = sample.allergens_of("Chili") == [:peanuts]
    expect notices_on(ann) == if is_saved { [] } else { [Text(not_saved), how_to_add("peanuts")] }
    expect ann.count(css("dialog")) == 0
  })
}

test "a save that's answered late doesn't close a form that Ann has opened since"
    with scenarios, test_tabs {
  play(() => {
    sample = open_sample()
    ann = sample.page_for(sample.ann)
    for target in ["Edit your dish", "peanuts"] { ann.click(target) }
    ann.set_network(:lost_reply(1_000))
    ann.click("Save")
    wait(35s)  // A form that's being sent can't be canceled for 30 seconds.
    for target in ["Cancel", "Edit your dish", "mustard"] { ann.click(target) }
    ann.set_network(:ok)
    wait(2m)
    expect sample.allergens_of("Chili") == [:peanuts]
    expect ann.is_visible("mustard") and ann.is_checked("mustard")
  })
}

test "what Ann does on another device isn't taken for a change to her form"
    with scenarios, test_tabs {
  play(() => {
    sample = open_sample()
    edit_allergens(sample.ann, sample.id, [:soy])
    laptop = sample.page_for(sample.ann)
    laptop.click("Edit your dish")
    is_changed = each(false, true)
    if is_changed { laptop.click("peanuts") }

    laptop.set_network(:offline)
    edit_allergens(sample.ann, sample.id, [:soy, :eggs])
    sample.close()
    add_late_allergens(sample.ann, sample.id, [:sesame])
    laptop.set_network(:ok)
    wait_for_stage(laptop, "List closed")
    expect notices_on(laptop)
      == if is_changed { [Text(not_saved), how_to_add("peanuts")] } else { [] }
  })
}

test "an edit to a dish that was withdrawn isn't taken for one that closing lost"
    with scenarios, test_tabs {
  play(() => {
    sample = open_sample()
    bring(sample.hal, sample.link, "Soup", 2)
    laptop = sample.page_for(sample.hal, "dishes")
    for target in ["Edit your dish", "peanuts"] { laptop.click(target) }
    sample.hal.send(Server.dishes.withdraw(sample.id))
    expect becomes_true(15s, () => laptop.count(css("dialog")) == 0)

    laptop.set_network(:offline)
    bring(sample.hal, sample.link, "Curry", 2)
    sample.close()
    laptop.set_network(:ok)
    wait_for_stage(laptop, "List closed")
    expect laptop.is_visible("Add an allergen") and notices_on(laptop) == []
  })
}

test "a newcomer who is entering a dish is told that the list has closed"
    with scenarios, test_tabs {
  play(() => {
    sample = open_sample()
    tab = each(joined("ed"), sample.hal).open_tab("/join/{sample.link}")
    tab.click("peanuts")
    sample.close()
    wait(1m)
    expect tab.is_visible("The host has closed the list, so it's too late to join.")
  })
}
