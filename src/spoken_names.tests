// What a screen reader calls the controls that are about one dish among several.
import test_tabs { BrowserTab, css }
import server/scenarios
import ./account { joined_as }
import ./curry_swap { open_curry_swap }
import ./invitations { bring }
import ./main { play }

fn tick_box(number: Int) -> Text { css(".dish:nth-child({number}) input") }

test "two cooks called Bob both bring chili, and Ann can tell the dishes apart"
    with scenarios, test_tabs {
  play(() => {
    swap = open_curry_swap()
    bring(joined_as("Bob", "other-bob"), swap.link, "Chili", 2)
    tab = swap.page_for(swap.ann, "dishes")
    expect tab.name_of(tick_box(2)) != tab.name_of(tick_box(4))
    for number in [2, 3, 4] { tab.click(tick_box(number)) }  // This unticks the soup.

    swap.close()
    swap.deal()
    box = swap.page_for(swap.ann, "box")
    expect box.texts(css(".pile b")) == ["1 × Chili", "1 × Chili"]
    expect box.name_of(css(".piles li:first-child input"))
      != box.name_of(css(".piles li:last-child input"))
  })
}
