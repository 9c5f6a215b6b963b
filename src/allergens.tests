// Which allergens a cook can name.
import test_tabs { BrowserTab, css }
import server/scenarios
import ../share/food { Allergen }
import ./account { joined }
import ./main { play }
import ./sample_swap { all_portions, as_dealt, open_sample }
import ./swap_steps { Hosted, dish_named, edit_allergens, tick }

// What's said of the chili's allergens on Ann's labels, and then on Bo's packing list.
fn chili_lines(ann: BrowserTab, bo: BrowserTab) -> List<Text> {
  ann.click("Labels")
  bo.reload()
  expect bo.texts(css(".pile b"))[0] == "3 × Chili"
  ann.texts(css(".labels b")) + bo.texts(css(".piles li:first-child :is(small, .late)"))
}

test "Ann's chili says that it has mustard, and then celery too" with scenarios, test_tabs {
  play(() => {
    sample = open_sample()
    ann = sample.page_for(sample.ann)
    for target in ["Edit your dish", "mustard", "Save"] { ann.click(target) }
    for cook in [sample.bo, sample.cy] {
      expect dish_named(cook, sample.id, "Chili").my_tick is :lapsed
      tick(cook, sample.id, ["Chili"])
    }

    sample.close()
    sample.deal()
    expect all_portions(sample) == as_dealt
    ann.reload()
    bo = sample.page_for(sample.bo)
    expect chili_lines(ann, bo)
      == List<Text>.filled(5, "Vegan · Contains mustard") + ["From ann · Contains mustard"]

    for target in ["Dishes", "Add an allergen", "celery", "Add", "Add for good"] {
      ann.click(target)
    }

    expect chili_lines(ann, bo)
      == List<Text>.filled(5, "Vegan · Contains celery and mustard")
        + ["From ann · Contains celery and mustard", "Added after closing: celery"]
  })
}

// These are the owner's, and aren't read from `Allergen`, which could lack one.
const names: List<Text> = [
  "gluten", "dairy", "eggs", "peanuts", "tree nuts", "soy", "sesame", "fish", "shellfish",
  "celery", "lupin", "mustard", "sulfites",
]

fn choices_on(tab: BrowserTab) -> List<Text> { tab.texts(css(".allergens label")) }

type Occasion = joining | editing | after_closing

test "whatever is in a dish, its cook can name it or is told to tell the group"
    with scenarios, test_tabs {
  set_time_limit(5m)
  play(() => {
    sample = open_sample()
    occasion = each(Occasion.all)
    if occasion is :after_closing { sample.close() }
    tab = if occasion is :joining {
      joined("ed").open_tab("/join/{sample.link}")
    } else {
      sample.page_for(sample.ann)
    }

    sending: List<Text> = match occasion {
      :joining => {
        for (field, text) in [("Dish", "Soup"), ("Portions", "2"), ("Diet", "Vegan")] {
          tab.type(field, text)
        }

        ["Add my dish"]
      }
      :editing => {
        tab.click("Edit your dish")
        ["Save"]
      }
      :after_closing => {
        tab.click("Add an allergen")
        ["Add", "Add for good"]
      }
    }

    expect choices_on(tab) == names
    expect tab.is_visible("If your dish has any other allergen, tell the group.")

    name = each(names)
    for target in [copy name] + sending { tab.click(target) }
    expect tab.texts(css(".mine .contents span")) == ["Vegan", "Contains {name}"]
  })
}

test "a dish that has nine allergens is offered the other four, and all of them fit a phone"
    with scenarios, test_tabs {
  set_time_limit(2m)
  play(() => {
    sample = open_sample()
    edit_allergens(sample.ann, sample.id, Allergen.all[..9])
    sample.close()

    ann = sample.page_for(sample.ann)
    ann.resize(320, 640)
    ann.click("Add an allergen")
    expect choices_on(ann) == ["celery", "lupin", "mustard", "sulfites"]
    for target in choices_on(ann) + ["Add", "Add for good"] { ann.click(target) }

    line = "Contains {names[..12].join(", ")}, and sulfites"
    expect ann.texts(css(".mine .contents span")) == ["Vegan", line]
    expect not ann.is_visible("Add an allergen")
    expect not ann.overflows_horizontally(css("html, .card, .alert"))
    ann.click("Labels")
    expect ann.texts(css(".labels b")) == List<Text>.filled(5, "Vegan · {line}")
    expect not ann.overflows_horizontally(css("html, .labels li"))
  })
}
