// Which allergens a cook can name.
import test_tabs { BrowserTab, css }
import server/scenarios
import ./boxes { all_portions }
import ./dishes
import ./main { play }
import ./sample_swap { dish_named, open_sample, tick }

// What's said of the chili's allergens on Ann's labels, and then on Bo's packing list.
fn chili_lines(ann: BrowserTab, bo: BrowserTab) -> List<Text> {
  ann.click("Labels")
  bo.reload()
  expect bo.texts(css(".pile b"))[0] == "3 × Chili"
  ann.texts(css(".labels b")) + bo.texts(css(".piles li:first-child :is(small, .late)"))
}

test "Ann's chili says that it has mustard, and then celery too" with scenarios, test_tabs {
  play(() => {
    sample = open_sample()
    ann = sample.page_for(sample.ann)
    for target in ["Edit your dish", "mustard", "Save"] { ann.click(target) }
    for cook in [sample.bo, sample.cy] {
      expect dish_named(cook, sample.id, "Chili").my_tick is :lapsed
      tick(cook, sample.id, ["Chili"])
    }

    sample.close()
    sample.deal()
    expect all_portions(sample) == boxes.as_dealt
    ann.reload()
    bo = sample.page_for(sample.bo)
    expect chili_lines(ann, bo)
      == List<Text>.filled(5, "Vegan · Contains mustard") + ["From ann · Contains mustard"]

    for target in ["Dishes", "Add an allergen", "celery", "Add", "Add for good"] {
      ann.click(target)
    }

    expect chili_lines(ann, bo)
      == List<Text>.filled(5, "Vegan · Contains celery and mustard")
        + ["From ann · Contains celery and mustard", "Added after closing: celery"]
  })
}
