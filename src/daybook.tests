import test_tabs { BrowserTab, css }
import server/scenarios { becomes_true, wait }
import ./account { signed_in }
import ./cast { hours, open_school }
import ./main { play }
import ./people

with scenarios

fn names_on(tab: BrowserTab, day: Str) -> List<Text> {
  tab.texts(css(`[aria-label="` + day + `"] h3 a`))
}

test "a new book asks the head to set it up" with test_tabs {
  play(() => {
    tab = signed_in("admin").open_tab("/")
    tab.click("Set up the school")
    expect tab.address() == "/school"
  })
}

test "the office sees each day's entries in order, and a substitute only theirs" with test_tabs {
  play(() => {
    all = open_school()
    _ = all.ink(all.sam, hours(3, 12, 15))
    _ = all.pencil(all.tia, hours(3, 8, 15))
    _ = all.pencil(all.tia, hours(7, 9, 11))
    _ = all.pencil(all.sam, hours(8, 9, 10))

    office = all.olga.open_tab("/")
    expect office.texts(css(".day h2"))
      == ["Monday 1", "Tuesday 2", "Wednesday 3", "Thursday 4", "Friday 5", "Sunday 7"]
    expect names_on(office, "Wed, Mar 3") == ["Tia", "Sam"] and office.count(css(".blank")) == 4
    expect office.texts(css(".ink")) == ["Wed, Mar 3, 12:00 pm – 3:00 pm"]
    expect office.texts(css(".standing"))[0] == "In pencil · cutoff Tue, Mar 2, 12:00 pm"
    office.click("Next week")
    expect office.texts(css(".wording")) == ["Mon, Mar 8, 9:00 am – 10:00 am"]
    office.click("Find a date")
    office.type("Turn to", "2027-06-10")
    office.click("Go")
    expect office.is_visible("Week of June 7, 2027")

    expect all.sam.open_tab("/").texts(css("h3")) == ["Sam for Mr. Reed, Math"]
    expect all.sam.open_tab("/?who={cast.id_of(all.tia)}").count(css(".entry")) == 0
  })
}

test "a change strikes out the old wording, and the margin says if it was in time" with test_tabs {
  play(() => {
    all = open_school()
    id = all.ink(all.sam, hours(3, 8, 15))
    all.change(id, hours(2, 8, 14))
    cast.accept(all.sam, id)
    wait(10h)
    tab = all.sam.open_tab("/")
    all.change(id, hours(5, 8, 12))

    expect becomes_true(15s, () => tab.texts(css(".pencil")) == ["Fri, Mar 5, 8:00 am – 12:00 pm"])
    expect tab.texts(css(".ink del"))
      == ["Wed, Mar 3, 8:00 am – 3:00 pm", "Tue, Mar 2, 8:00 am – 2:00 pm"]
    expect tab.texts(css(".entry .stamp")) == ["6 h still owed"]
    expect tab.texts(css(".signature")).last() == "Olga changed Mon, Mar 1, 2027, 2:00 pm"
    expect tab.texts(css(".verdict")) == [
      "In time: 31 h 59 min before the cutoff of Tue, Mar 2, 12:00 pm",
      "Late: 2 h after the cutoff of Mon, Mar 1, 12:00 pm",
    ]

    expect tab.texts(css(".moved del")) == ["Sam, 8:00 am – 2:00 pm", "Sam, 8:00 am – 3:00 pm"]
    expect tab.texts(css(".moved .stamp")) == ["6 h still owed"]
  })
}

test "a day that a booking has left shows all the hours that it left owed there" with test_tabs {
  play(() => {
    all = open_school()
    id = all.ink(all.sam, hours(1, 8, 15))
    all.change(id, hours(1, 8, 9))
    cast.accept(all.sam, id)
    all.change(id, hours(10, 8, 9))

    tab = all.olga.open_tab("/")
    expect tab.texts(css(".moved .stamp")) == ["7 h still owed", "1 h still owed"]
    expect tab.texts(css(".moved del")) == ["Sam, 8:00 am – 3:00 pm", "Sam, 8:00 am – 9:00 am"]
  })
}

test "pencil is flagged if it overlaps that substitute's ink" with test_tabs {
  play(() => {
    all = open_school()
    _ = all.ink(all.sam, hours(3, 8, 12))
    _ = all.pencil(all.sam, hours(3, 11, 15))
    _ = all.pencil(all.sam, hours(3, 12, 15))
    _ = all.pencil(all.tia, hours(3, 11, 15))
    expect all.olga.open_tab("/").texts(css(".clash"))
      == ["This overlaps 8:00 am – 12:00 pm, which is already in ink."]
  })
}

test "another's entry and a week past the calendar's end aren't found" with test_tabs {
  play(() => {
    all = open_school()
    id = all.pencil(all.sam, hours(3, 8, 12))
    expect all.tia.open_tab("/entries/{id.substitute_id}/1")
      .is_visible("There's no such entry in your book.")
    expect all.tia.open_tab("/?date=9999-12-31").is_visible("The book doesn't go that far.")
  })
}

test "unanswered offers are listed by date, and lapsed ones only for the office" with test_tabs {
  play(() => {
    all = open_school()
    expect all.sam.open_tab("/pencil").is_visible("Nothing is waiting for an answer.")
    for when in [hours(24, 8, 15), hours(1, 5, 6), hours(3, 8, 12)] {
      _ = all.pencil(all.sam, when)
    }

    _ = all.pencil(all.tia, hours(4, 8, 15))
    _ = all.ink(all.sam, hours(5, 8, 15))
    wait(3h)

    phone = all.sam.open_tab("/")
    phone.click("You have 2 offers to answer")
    expect phone.texts(css(".wording"))
      == ["Wed, Mar 3, 8:00 am – 12:00 pm", "Wed, Mar 24, 8:00 am – 3:00 pm"]

    office = all.olga.open_tab("/pencil")
    expect office.texts(css("h3 a")) == ["Sam", "Sam", "Tia", "Sam"]
    expect office.texts(css(".standing"))[0] == "Lapsed without an answer"
    expect office.texts(css(".count")) == ["4"] and phone.texts(css(".count")) == ["2"]
  })
}

type Ending = enabled | canceled | over

test "a disabled substitute's ink stands, and is marked for as long as it matters" with test_tabs {
  play(() => {
    all = open_school()
    (id, _) = (all.ink(all.sam, hours(2, 8, 15)), all.ink(all.tia, hours(2, 8, 15)))
    all.olga.send(Server.people.set_disabled(id.substitute_id, true))
    cast.wait_until(2, 14, minute: 59)
    tab = all.olga.open_tab("/")
    expect tab.texts(css(".stranded")) == ["Substitute disabled"]
    shown = cast.entry(all.olga, id)
    expect shown.is_stranded and shown.standing is :inked and shown.lines[0].notes.size == 2
    expect all.minutes_due() == 2 * 7 * 60

    match each(Ending.all) {
      :enabled => all.olga.send(Server.people.set_disabled(id.substitute_id, false))
      :canceled => all.cancel(id)
      :over => cast.wait_until(2, 15)
    }

    expect becomes_true(5s, () => tab.count(css(".stranded")) == 0)
  })
}

test "the mark is wherever the office sees the entry, but not on a lapsed offer" with test_tabs {
  play(() => {
    all = open_school()
    (_, offer) = (all.pencil(all.sam, hours(1, 5, 7)), all.pencil(all.sam, hours(3, 8, 15)))
    shortened = all.ink(all.sam, hours(1, 8, 15))
    all.change(shortened, hours(1, 8, 12))
    cast.accept(all.sam, shortened)
    all.olga.send(Server.people.set_disabled(offer.substitute_id, true))
    cast.wait_until(1, 6)

    tab = all.olga.open_tab("/pencil")
    expect tab.count(css(".entry")) == 2
    expect tab.texts(css(".entry:has(.stranded) .wording")) == ["Wed, Mar 3, 8:00 am – 3:00 pm"]
    tab.visit("/entries/{offer.substitute_id}/{offer.number}")
    expect tab.is_visible("Substitute disabled")
    tab.click("Cancel Sam, Wed, Mar 3, 8:00 am – 3:00 pm")
    expect tab.has_text(css("dialog"), "Substitute disabled")
    tab.click("Leave it")
    tab.visit("/months/{offer.substitute_id}")
    expect tab.texts(css(".hours")) == [
      "8:00 am – 12:00 pm Mr. Reed, Math Substitute disabled",
      "8:00 am – 3:00 pm Mr. Reed, Math",
    ]
  })
}

test "each link in the header leads to its screen" with test_tabs {
  play(() => {
    tab = open_school().hal.open_tab("/account")
    links: List<(Text, Text)> = [
      ("Daybook", "/"), ("In pencil", "/pencil"), ("Month's end", "/months"),
      ("People", "/people"), ("School", "/school"),
    ]
    for (label, address) in links {
      tab.click(label)
      expect tab.address() == address and tab.texts(css("nav [aria-current]")) == [label]
    }
  })
}
