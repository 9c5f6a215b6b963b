// How a cook gives their dish's allergens. allergen_display.tests has where they're then shown.
import calls { Edit }
import tasks
import test_tabs { BrowserTab, css }
import server/scenarios { wait }
import ../share/food { Allergen, Batch, Recipe }
import ./account { joined }
import ./curry_swap { open_curry_swap }
import ./dishes
import ./hosting
import ./interruptions { Address, Moves, interrupt, open_dishes, wait_for_stage }
import ./main { play }
import ./sample_swap { all_portions, as_dealt, closed_sample, open_sample }
import ./swap_steps { Hosted, add_late_allergens, bring, dish_named, edit_allergens }

// ## Which can be named

// These are the owner's, and aren't read from `Allergen`, which could lack one.
const names: List<Text> = [
  "gluten", "dairy", "eggs", "peanuts", "tree nuts", "soy", "sesame", "fish", "shellfish",
  "celery", "lupin", "mustard", "sulfites",
]

fn choices_on(tab: BrowserTab) -> List<Text> { tab.texts(css(".allergens label")) }

type Occasion = joining | editing | after_closing

test "whatever is in a dish, its cook can name it or is told to tell the group"
    with scenarios, test_tabs {
  set_time_limit(5m)
  play(() => {
    sample = open_sample()
    occasion = each(Occasion.all)
    if occasion is :after_closing { sample.close() }
    tab = if occasion is :joining {
      joined("ed").open_tab("/join/{sample.link}")
    } else {
      sample.page_for(sample.ann)
    }

    sending: List<Text> = match occasion {
      :joining => {
        for (field, text) in [("Dish", "Soup"), ("Portions", "2"), ("Diet", "Vegan")] {
          tab.type(field, text)
        }

        ["Add my dish"]
      }
      :editing => {
        tab.click("Edit your dish")
        ["Save"]
      }
      :after_closing => {
        tab.click("Add an allergen")
        ["Add", "Add for good"]
      }
    }

    expect choices_on(tab) == names
    expect tab.is_visible("If your dish has any other allergen, tell the group.")

    name = each(names)
    for target in [copy name] + sending { tab.click(target) }
    expect tab.texts(css(".mine .contents span")) == ["Vegan", "Contains {name}"]
  })
}

test "a dish that has nine allergens is offered the other four, and all of them fit a phone"
    with scenarios, test_tabs {
  set_time_limit(2m)
  play(() => {
    sample = open_sample()
    edit_allergens(sample.ann, sample.id, Allergen.all[..9])
    sample.close()

    ann = sample.page_for(sample.ann)
    ann.resize(320, 640)
    ann.click("Add an allergen")
    expect choices_on(ann) == ["celery", "lupin", "mustard", "sulfites"]
    for target in choices_on(ann) + ["Add", "Add for good"] { ann.click(target) }

    line = "Contains {names[..12].join(", ")}, and sulfites"
    expect ann.texts(css(".mine .contents span")) == ["Vegan", line]
    expect not ann.is_visible("Add an allergen")
    expect not ann.overflows_horizontally(css("html, .card, .alert"))
    ann.click("Labels")
    expect ann.texts(css(".labels b")) == List<Text>.filled(5, "Vegan · {line}")
    expect not ann.overflows_horizontally(css("html, .labels li"))
  })
}

// ## Adding one after closing

test "a cook is offered what isn't listed, and nothing is added until they confirm"
    with scenarios, test_tabs {
  play(() => {
    swap = open_curry_swap()
    expect not swap.page_for(swap.bob, "dishes").is_visible("Add an allergen")
    swap.close()
    expect not swap.page_for(swap.hal, "dishes").is_visible("Add an allergen")

    bob = swap.page_for(swap.bob, "dishes")
    bob.click("Add an allergen")
    expect bob.count(css("dialog input")) == 12 and not bob.has_text(css("dialog"), "dairy")
    expect bob.is_disabled("Add")
    for target in ["sesame", "eggs", "Add"] { bob.click(target) }
    expect bob.is_visible("Add eggs and sesame to Chili?")
    expect bob.is_visible("You can't take an allergen off again, even if you add it by mistake.")
    bob.press("escape")
    expect swap.allergens_of("Chili") == [:dairy]

    bob.click("Add")
    bob.set_network(each(:ok, :lost_request(1), :lost_reply(1)))
    bob.click("Add for good")
    wait(45s)
    expect bob.is_visible("Contains dairy, eggs, and sesame") and bob.count(css("dialog")) == 0

    bob.click("Add an allergen")
    expect bob.is_disabled("Add")
  })
}

test "only its own cook adds to a dish, and only once the list is closed" with scenarios {
  play(() => {
    swap = open_curry_swap()
    adding = Server.dishes.add_allergens(swap.id, [:peanuts])
    expect swap.ann.send(adding) fails e
      and e.message == "The list is still open, so edit your dish instead."

    swap.close()
    expect swap.hal.send(adding) fails e and e.message == "You haven't got a dish in this swap."
    expect joined("mal").send(adding) fails e and e.kind is :not_found
    swap.bob.send(adding)  // A request can't name a dish, so this is about his own.
    expect swap.allergens_of("Curry") == []
  })
}

test "a request that adds an allergen and changes anything else is refused" with scenarios {
  play(() => {
    swap = open_curry_swap()
    swap.close()
    chili = dish_named(swap.bob, swap.id, "Chili")
    with_soy = Recipe { ..chili.batch.recipe, allergens: [:dairy, :soy] }
    for batch in [
      Batch { ..chili.batch, recipe: Recipe { ..with_soy, allergens: [:soy] } },
      Batch { ..chili.batch, recipe: Recipe { ..with_soy, name: "Tofu chili" } },
      Batch { ..chili.batch, recipe: with_soy, portions: 3 },
    ] {
      expect swap.bob.send(Server.dishes.update(swap.id, Edit.of(chili.batch, batch))) fails e
        and e.message == "The host has closed the list, so dishes and ticks can't change."
    }

    expect dish_named(swap.bob, swap.id, "Chili") == chili
  })
}

test "a list of allergens that's full of repeats still has room for another" with scenarios {
  play(() => {
    swap = open_curry_swap()
    edit_allergens(swap.ann, swap.id, List.filled(Allergen.all.size, Allergen.soy))
    swap.close()
    add_late_allergens(swap.ann, swap.id, [:peanuts, :peanuts])
    expect swap.allergens_of("Curry") == [:peanuts, :soy]
  })
}

test "allergens that are added at once, as the host deals, are all kept" with scenarios {
  play(() => {
    swap = open_curry_swap()
    swap.close()
    trial = swap.as_seen()
    racers = [
      (swap.hal, Server.hosting.deal(swap.id, trial)),
      (swap.ann, Server.dishes.add_allergens(swap.id, [:peanuts])),
      (swap.ann, Server.dishes.add_allergens(swap.id, [:sesame])),
      (swap.bob, Server.dishes.add_allergens(swap.id, [:soy])),
    ]

    simulate(only: [], () => {
      refused = tasks.map_index(racers.size, i => racers[i].0.send(racers[i].1) fails _)
      expect not refused.has(true)
      expect swap.allergens_of("Curry") == [:peanuts, :sesame]
      expect swap.allergens_of("Chili") == [:dairy, :soy]
      expect swap.as_seen().value == trial.value
    })
  })
}

// ## Adding one while the host moves on

test "Ann goes on adding peanuts while Hal deals, takes it back and deals again"
    with scenarios, test_tabs {
  play(() => {
    sample = closed_sample()
    ann = sample.ann.open_tab("/")
    for target in [css(".swap-card"), "Add an allergen", "peanuts"] { ann.click(target) }
    sample.deal()
    wait_for_stage(ann, "Boxes dealt")
    expect ann.is_visible("peanuts") and ann.is_checked("peanuts")

    ann.click("Add")
    sample.take_back()
    wait_for_stage(ann, "List closed")
    sample.deal()
    wait_for_stage(ann, "Boxes dealt")
    ann.click("Add for good")
    expect sample.allergens_of("Chili") == [:peanuts] and all_portions(sample) == as_dealt
    expect ann.has_text(css(".reminder"), "write “peanuts” on the lids")
  })
}

test "whatever the host does meanwhile, a cook's checked allergens are there to add" (
  address: Address,
  checked: [Allergen; 2],
  moves: [Moves; 3],
  is_host: Bool,
  starts_dealt: Bool,
) with scenarios, test_tabs {
  set_time_limit(5m)
  play(() => {
    sample = open_sample()
    bring(sample.hal, sample.link, "Soup", 2)
    sample.close()
    if starts_dealt { sample.deal() }
    (cook, dish) = if is_host { (sample.hal, "Soup") } else { (sample.ann, "Chili") }
    tab = open_dishes(sample, cook, address)

    tab.click("Add an allergen")
    interrupt(sample, tab, moves[0])
    wanted = Allergen.all.filter(it => checked.has(it))
    for allergen in wanted { tab.click(allergen.label) }
    interrupt(sample, tab, moves[1])
    expect Allergen.all.filter(it => tab.is_checked(it.label)) == wanted

    tab.click("Add")
    interrupt(sample, tab, moves[2])
    expect sample.allergens_of(dish) == []
    tab.click("Add for good")
    expect sample.allergens_of(dish) == wanted
    expect tab.count(css("dialog")) == 0 and tab.is_visible(css(".reminder"))
  })
}
