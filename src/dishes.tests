import test_tabs { css, open_tab }
import server/scenarios { becomes_true, wait }
import ./account { join_by_form, joined }
import ./invitations { bring, hosted_by }
import ./main { play }
import ./sample_swap { dish_named, open_sample, tick }

test "a newcomer follows the host's link, makes an account and adds a dish"
    with scenarios, test_tabs {
  play(() => {
    ann = joined("ann")
    (id, link) = hosted_by(ann)
    host = ann.open_tab("/swaps/{id}")
    expect host.value("Invitation link").starts_with("http")
    expect host.value("Invitation link").ends_with("/join/{link}")
    bring(ann, link, "Dal", 1)

    tab = open_tab("/join/{link}", browser: "bo's phone")
    join_by_form(tab, "bo")
    expect tab.is_visible("On the list: Dal") and tab.is_visible("Hosted by ann")
    tab.type("Dish", "Fish pie")
    tab.type("Portions", "0")
    tab.type("Diet", "Fish")
    tab.click("fish")
    tab.click("dairy")
    tab.click("Add my dish")
    expect tab.is_visible("Bring from 1 to 99 portions.")
    tab.type("Portions", "8")
    tab.click("Add my dish")

    expect tab.texts(css(".dish h3")) == ["Dal", "Fish pie"]
    expect tab.texts(css(".byline")) == ["1 portion from ann", "8 portions from you"]
    expect tab.texts(css(".contents span"))
      == ["Vegan", "No allergens listed", "Fish", "Contains dairy and fish"]
    expect becomes_true(15s, () => host.is_visible("8 portions from bo"))
  })
}

test "a cook ticks and unticks, and is told when that can't fill their box"
    with scenarios, test_tabs {
  play(() => {
    sample = open_sample()
    tab = sample.page_for(sample.di)
    summary = css(".tick-summary")
    expect tab.texts(summary)
      == ["You've ticked 1 of 3 dishes. That's only 4 portions, and your box holds 6."]
    tab.click("We'd eat Dal")
    expect tab.texts(summary)
      == ["You've ticked 0 of 3 dishes. Without a tick, your box will be empty."]
    tab.click("We'd eat Chili")
    tab.click("We'd eat Pie")
    tab.reload()
    expect tab.texts(summary)
      == ["You've ticked 2 of 3 dishes. Nobody but the host can tell which."]
    expect tab.is_checked("We'd eat Pie") and not tab.is_checked("We'd eat Dal")
  })
}

test "a tick that can't be saved goes back" with scenarios, test_tabs {
  play(() => {
    sample = open_sample()
    tab = sample.page_for(sample.di)
    tab.set_network(:offline)
    tab.click("We'd eat Pie")
    expect tab.is_checked("We'd eat Pie")
    wait(1m)
    expect not tab.is_checked("We'd eat Pie")
  })
}

test "nobody ticks their own dish, and a host without one doesn't tick" with scenarios, test_tabs {
  play(() => {
    sample = open_sample()
    expect not sample.page_for(sample.di).is_visible("We'd eat Stew")
    expect tick(sample.di, sample.id, ["Stew"]) fails e
      and e.message == "You can't tick your own dish."
    expect sample.page_for(sample.hal).count(css(".tick")) == 0
    expect tick(sample.hal, sample.id, ["Stew"]) fails e
      and e.message == "You haven't got a dish in this swap."
  })
}
