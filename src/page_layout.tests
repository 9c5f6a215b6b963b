// These scenes measure the page, so they run in Chromium.
import test_tabs { css }
import server/scenarios
import ./account { joined }
import ./invitations { bring }
import ./main { play }
import ./sample_swap { open_sample }

test "a long name stays inside its dish's card" with scenarios, test_tabs {
  play(() => {
    sample = open_sample()
    bring(joined("margaret.featherstonehaugh.cooks.at.home"), sample.link, "Soup", 4)
    tab = sample.page_for(sample.ann)
    tab.resize(375, 800)
    expect not tab.overflows_horizontally(css(".dish"))
  })
}
