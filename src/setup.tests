import test_tabs
import server/scenarios
import ./account { signed_in }
import ./main { play }
import ./people { invited }

// Scenes begin on Monday, March 1, 2027, at 4:00 am in this zone. The cutoff is noon on the school
// day before.
pub fn elm_street() -> Settings {
  Settings {
    name: "Elm Street School",
    zone_name: "America/New_York",
    cutoff_days: 1,
    cutoff_time: slots.clock_at(12 * 60),
  }
}

test "the head opens the book, and then changes the cutoff" with scenarios, test_tabs {
  play(() => {
    head = signed_in("admin")
    tab = head.open_tab("/school")
    tab.type("Your name, for the margin", "Hal Moss")
    tab.type("School's name", "Elm Street School")
    tab.type("Time zone", "new york")
    tab.click("America/New York")
    tab.click("Open the book")
    expect head.send(Server.setup.settings()) == elm_street() and tab.is_visible("Hal Moss")

    tab.visit("/school")
    tab.type("School days before", "9")
    tab.click("Save")
    expect tab.is_visible("Choose from 0 to 5 school days.")
    tab.type("School days before", "2")
    tab.click("Save")
    expect head.send(Server.setup.settings()) == Settings { ..elm_street(), cutoff_days: 2 }
  })
}

test "the book is opened once, by the head, in a real time zone" with scenarios {
  play(() => {
    (head, (office, _)) = (signed_in("admin"), invited("olga", :office))
    opening = Server.setup.open_book("Hal", elm_street())
    expect scenarios.anonymous().send(opening) fails e and e.kind is :signed_out
    expect invited("sam").0.send(opening) fails e and e.kind is :forbidden
    expect office.send(opening) fails e and e.message == "Only the head can do that."

    nowhere = Settings { ..elm_street(), zone_name: "Mars/Olympus" }
    expect head.send(Server.setup.open_book("Hal", nowhere)) fails e and e.kind is :invalid
    head.send(opening)
    expect head.send(opening) fails e and e.message == "Someone has already opened the book."
  })
}

test "the time zone can be corrected while the book has no entry" with scenarios {
  play(() => {
    head = signed_in("admin")
    head.send(Server.setup.open_book("Hal", elm_street()))
    corrected = Settings { ..elm_street(), zone_name: "America/Chicago" }
    _ = head.send(Server.setup.update(Edit.of(elm_street(), corrected)))
    expect head.send(Server.setup.settings()) == corrected
  })
}
