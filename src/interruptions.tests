// Steps for the scenes in which the host moves the swap on while a cook has a form open.
import test_tabs { BrowserTab, css }
import server/scenarios { TestClient, becomes_true, wait }
import ./sample_swap { Sample }
import ./swap_steps { Hosted }
import ./swaps

// Waits for the tab to hear what the host has done, and for its controls to settle.
pub fn wait_for_stage(tab: BrowserTab, stage: Str) {
  expect becomes_true(15s, () => tab.texts(css(".stages [aria-current]")) == [stage])
  wait(1s)
}

// Closes an open list, deals a closed one or takes a deal back, and returns the stage's new name.
fn move_on(sample: Sample) -> Str {
  match sample.hal.send(Server.swaps.one(sample.id)).stage {
    :open => sample.close()
    :closed => {
      sample.deal()
      return "Boxes dealt"
    }
    :dealt => sample.take_back()
  }

  "List closed"
}

// The host moves on once or several times, in quick succession.
pub fn interrupt(sample: Sample, tab: BrowserTab, moves: Int) {
  for _ in 1..moves { _ = move_on(sample) }
  wait_for_stage(tab, move_on(sample))
}

// An address may ask for a part that the swap doesn't have yet, and gets it when the stage changes.
pub table Address | query: Str {
  plain           | ""
  host            | "?show=host"
  box             | "?show=box"
  spare           | "?show=spare"
  dishes          | "?show=dishes"
  labels          | "?show=labels"
}

// Pressing the tab changes the address, so that's only done if the dishes aren't showing.
pub fn open_dishes(sample: Sample, cook: TestClient, address: Address) -> BrowserTab {
  tab = cook.open_tab("/swaps/{sample.id}{address.query}")
  if tab.count(css(".dish")) == 0 { tab.click(css("[role=tab]", text: "Dishes")) }
  tab
}

pub type Moves = Int where 1 <= it <= 3
