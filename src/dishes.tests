import test_tabs { css, open_tab }
import server/scenarios { becomes_true }
import ./account { join_by_form, joined }
import ./invitations { bring, hosted_by }
import ./main { play }

test "a newcomer follows the host's link, makes an account and adds a dish"
    with scenarios, test_tabs {
  play(() => {
    ann = joined("ann")
    (id, link) = hosted_by(ann)
    host = ann.open_tab("/swaps/{id}")
    expect host.value("Invitation link").starts_with("http")
    expect host.value("Invitation link").ends_with("/join/{link}")
    bring(ann, link, "Dal", 1)

    tab = open_tab("/join/{link}", browser: "bo's phone")
    join_by_form(tab, "bo")
    expect tab.is_visible("On the list: Dal") and tab.is_visible("Hosted by ann")
    tab.type("Dish", "Fish pie")
    tab.type("Portions", "0")
    tab.type("Diet", "Fish")
    tab.click("fish")
    tab.click("dairy")
    tab.click("Add my dish")
    expect tab.is_visible("Bring from 1 to 99 portions.")
    tab.type("Portions", "8")
    tab.click("Add my dish")

    expect tab.texts(css(".dish h3")) == ["Dal", "Fish pie"]
    expect tab.texts(css(".byline")) == ["1 portion from ann", "8 portions from you"]
    expect tab.texts(css(".contents span"))
      == ["Vegan", "No allergens listed", "Fish", "Contains dairy and fish"]
    expect becomes_true(15s, () => host.is_visible("8 portions from bo"))
  })
}
