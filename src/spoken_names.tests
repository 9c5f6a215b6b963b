// What a screen reader calls the controls that are about one dish among several.
import calls { Edit, Seen }
import test_tabs { BrowserTab, css }
import server/scenarios { TestClient }
import ./account { joined, joined_as }
import ./curry_swap { open_curry_swap }
import ./dishes
import ./hosting
import ./main { play }
import ./swap_steps { Hosted, batch_of, bring, hosted_by }

fn tick_box(number: Int) -> Text { css(".dish:nth-child({number}) input") }

test "two cooks called Bob both bring chili, and Ann can tell the dishes apart"
    with scenarios, test_tabs {
  play(() => {
    swap = open_curry_swap()
    bring(joined_as("Bob", "other-bob"), swap.link, "Chili", 2)
    tab = swap.page_for(swap.ann, "dishes")
    expect tab.name_of(tick_box(2)) != tab.name_of(tick_box(4))
    for number in [2, 3, 4] { tab.click(tick_box(number)) }  // This unticks the soup.

    swap.close()
    swap.deal()
    box = swap.page_for(swap.ann, "box")
    expect box.texts(css(".pile b")) == ["1 × Chili", "1 × Chili"]
    expect box.name_of(css(".piles li:first-child input"))
      != box.name_of(css(".piles li:last-child input"))
  })
}

// There are few of these, so that they often sound alike. Cooks and dishes both draw from them.
table Name | text: Str {
  plain    | "Ginger"
  shouted  | "GINGER! "
  numbered | "Ginger 2"
}

test "no two controls on a screen sound alike, whatever cooks and dishes are called" (
  names: [(Name, Name); 4],
) with scenarios, test_tabs {
  set_time_limit(5m)
  play(() => {
    hal = joined("Hal")
    swap = hosted_by(hal)
    (id, link) = (swap.id, swap.link)
    var cooks = List<TestClient>()
    for seat, (cook, _) in names {
      cooks.push(joined_as(cook.text, "cook{seat}"))
      bring(cooks[seat], link, "Undecided", 3)
    }

    // Each dish gets its name after it's ticked, so there's a button to leave it unticked.
    tick_everything(cooks[0], id)
    for seat, (_, dish) in names {
      naming = Edit.of(batch_of("Undecided", 3), batch_of(dish.text, 3))
      _ = cooks[seat].send(Server.dishes.update(id, naming))
    }

    var alike =
      sounding_alike(swap.page_for(cooks[0], "dishes")) + sounding_alike(swap.page_for(hal, "host"))
    tick_everything(cooks[0], id)
    swap.close()
    alike += sounding_alike(swap.page_for(hal, "host"))
    swap.deal()
    for pane in ["box", "spare", "dishes"] {
      alike += sounding_alike(swap.page_for(cooks[0], pane))
    }

    swap.take_back()
    for dish in hal.send(Server.dishes.list(id)) {
      hal.send(Server.hosting.set_count(dish.cook_id, id, Seen.of(3), 0))
    }

    alike += sounding_alike(swap.page_for(hal, "host"))
    expect alike == []
  })
}

fn tick_everything(cook: TestClient, id: Str) {
  for dish in cook.send(Server.dishes.list(id)) {
    if not dish.is_mine { cook.send(Server.dishes.set_tick(dish.version, id, true)) }
  }
}

// The names that several controls share, as they sound, without capitals or punctuation. This
// closes the tab.
fn sounding_alike(tab: BrowserTab) -> List<Text> {
  sounds = control_names(tab).map(name => name.lower_ascii().replace("! ", "").replace("!", ""))
  tab.close()
  var shared = List<Text>()
  for sound in sounds {
    if sounds.count(it => it == sound) > 1 and not shared.has(sound) { shared.push(sound) }
  }

  shared
}

// `screen` writes a control as [its name: its text, on, disabled], where only the name is certain.
fn control_names(tab: BrowserTab) -> List<Text> {
  screen = tab.screen()
  names = screen.split('[').list()[1..].map(it => {
    it.cut(']').0.cut(':').0.replace(", on", "").replace(", disabled", "")
  })

  expect names.has("Account menu")
  names
}
