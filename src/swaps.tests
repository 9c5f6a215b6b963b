import test_tabs { css }
import server/scenarios { wait }
import ./account { joined }
import ./main { play }

// A scene starts on Monday, March 1, 2027, just after 09:00 UTC.
pub fn details_for(title: Str, day: Str = "2027-03-06") -> Details {
  Details { title, day: time.Date.parse(day) else panic("that isn't a date") }
}

test "a swap can't be set for a day that has passed everywhere" with scenarios {
  play(() => {
    ann = joined("ann")
    on_sunday = Server.swaps.start(details_for("Soup night", "2027-02-28"))
    _ = ann.send(on_sunday)  // It's still Sunday in Hawaii.
    wait(3h)
    expect ann.send(on_sunday) fails e and e.message == "That day has already passed."
  })
}

test "the home screen lists only your own swaps, with the past ones apart"
    with scenarios, test_tabs {
  play(() => {
    (ann, bo) = (joined("ann"), joined("bo"))
    for (title, day) in [
      ("May", "05-01"), ("Monday", "03-01"), ("Today", "03-03"), ("Tuesday", "03-02"),
    ] {
      _ = ann.send(Server.swaps.start(details_for(title, "2027-{day}")))
    }

    wait(48h)
    tab = ann.open_tab("/")
    expect tab.texts(css(".upcoming h3")) == ["Today", "May"]
    expect tab.texts(css(".past h3")) == ["Tuesday", "Monday"]
    expect bo.open_tab("/").is_visible("No swaps coming up")
  })
}
