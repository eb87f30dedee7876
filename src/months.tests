import test_tabs { css }
import server/scenarios { TestClient, wait }
import ./booking { Standing }
import ./bookings { Hours }
import ./cast { Cast, hours, month_for, open_school, seen }
import ./main { play }
import ./payslip { Totals }
import ./people

with scenarios

// Sam has 5 + 4 hours in ink. He's owed 7 and 6, of which 4 are also in ink. Tia has 3 in ink.
fn busy_month() -> Cast {
  all = open_school()
  _ = all.ink(all.sam, hours(31, 8, 13))
  _ = all.ink(all.tia, hours(1, 9, 12))
  _ = all.pencil(all.sam, hours(10, 8, 15))
  all.cancel(all.ink(all.sam, hours(9, 8, 15)))
  all.cancel(all.ink(all.sam, hours(1, 8, 15)))

  shortened = all.ink(all.sam, hours(2, 8, 14))
  wait(9h)
  all.change(shortened, hours(2, 8, 12))
  cast.accept(all.sam, shortened)
  all
}

fn totals_in(person: TestClient, month: time.Month) -> List<Totals> {
  month_for(person, month).statements.map(statement => statement.totals)
}

test "a month counts ink and what's owed, once each, and a substitute gets only theirs" {
  play(() => {
    all = busy_month()
    sams = Totals { inked: 9 * 60, owed: 13 * 60, overlap: 4 * 60, total: 18 * 60 }
    tias = Totals { inked: 3 * 60, owed: 0, overlap: 0, total: 3 * 60 }
    expect totals_in(all.olga, 3) == [sams, tias]
    expect totals_in(all.tia, 3) == [tias] and totals_in(all.olga, 4).is_empty()
  })
}

test "hours that are moved late to another month are owed in the one that they left" {
  play(() => {
    all = open_school()
    id = all.ink(all.sam, hours(1, 8, 15))
    all.change(id, Hours { ..hours(1, 8, 10), date: time.Date { year: 2027, month: 4, day: 1 } })
    cast.accept(all.sam, id)
    expect totals_in(all.olga, 3) == [Totals { inked: 0, owed: 420, overlap: 0, total: 420 }]
    expect totals_in(all.olga, 4) == [Totals { inked: 120, owed: 0, overlap: 0, total: 120 }]
  })
}

// Sam's items for March, each as the note that it links to, its day and its length in hours.
fn sams_items(all: Cast) -> List<Text> {
  month_for(all.sam, 3).statements[0].items.map(item => {
    (note, slot) = (item.cited.note, item.cited.slot)
    "{note.number} {note.act.name}: day {slot.date.day}, {slot.minutes() / 60} h"
  })
}

test "a remark takes nothing out of the total, whether the hours are inked or owed" {
  play(() => {
    all = open_school()
    (inked, owed) = (all.ink(all.sam, hours(3, 8, 12)), all.ink(all.sam, hours(1, 8, 15)))
    all.cancel(owed)
    for id in [inked, owed] {
      all.sam.send(Server.bookings.add_remark(id, "Which room?"))
      all.olga.send(Server.bookings.add_remark(id, "Room 4."))
    }

    expect totals_in(all.olga, 3) == [Totals { inked: 240, owed: 420, overlap: 0, total: 660 }]
    expect sams_items(all) == ["3 canceled: day 1, 7 h", "2 accepted: day 3, 4 h"]
  })
}

test "what a late change left owed stays owed, however the booking ends" {
  play(() => {
    all = open_school()
    id = all.ink(all.sam, hours(1, 8, 15))
    all.change(id, hours(10, 8, 12))
    standing = each(Standing.all)
    match standing {
      :penciled => {}
      :inked => cast.accept(all.sam, id)
      :declined => all.sam.send(Server.bookings.decline(seen(all.sam, id), ""))
      :canceled => all.cancel(id)
      :no_show | :overruled => {
        cast.accept(all.sam, id)
        cast.wait_until(10, 8)
        all.mark_no_show(id)
        if standing is :overruled { all.overrule(id) }
      }
      :withdrawn => {
        cast.accept(all.sam, id)
        all.sam.send(Server.bookings.withdraw(seen(all.sam, id), ""))
      }
    }

    expect cast.entry(all.sam, id).standing == standing
    inked = if standing is :inked { 240 } else { 0 }
    owed = if standing is :overruled { 660 } else { 420 }
    expect totals_in(all.olga, 3) == [Totals { inked, owed, overlap: 0, total: inked + owed }]
    expect sams_items(all)[0] == "3 changed: day 1, 7 h"
  })
}

test "a booking that's inked and called off late twice is owed both times" {
  play(() => {
    all = open_school()
    id = all.ink(all.sam, hours(1, 8, 15))
    all.change(id, hours(2, 8, 12))
    cast.accept(all.sam, id)
    wait(9h)
    all.cancel(id)
    expect totals_in(all.olga, 3) == [Totals { inked: 0, owed: 660, overlap: 0, total: 660 }]
    expect sams_items(all) == ["3 changed: day 1, 7 h", "5 canceled: day 2, 4 h"]
  })
}

test "the current month is the school's, though it's already the next one in UTC" {
  play(() => {
    _ = open_school()
    wait(24h * 30 + 18h)  // This is 11 pm on March 31.
    head = account.signed_in("admin")
    expect head.send(Server.months.statements(none)).month.month == 3
    wait(1h)
    expect head.send(Server.months.statements(none)).month.month == 4
  })
}

test "the payroll sheet keeps the minutes of an hour" with test_tabs {
  play(() => {
    all = open_school()
    all.cancel(all.ink(all.sam, Hours { ..hours(1, 8, 12), start: slots.clock_at(8 * 60 + 15) }))
    _ = all.ink(all.sam, Hours { ..hours(1, 11, 13), start: slots.clock_at(11 * 60 + 20) })
    tab = all.olga.open_tab("/months")
    tab.click("Download for payroll")
    expect tab.downloads()[0].text().lines()[1..]
      == ["Sam,sam@example.com,1.67,3.75,0.67,4.75,0.00,0.00,4.75,0.00"]
  })
}

test "the office's totals link to the notes that left hours owed" with test_tabs {
  play(() => {
    tab = busy_month().olga.open_tab("/months")
    expect tab.texts(css(".worked dd")) == ["12 h", "13 h", "4 h", "21 h"]
    expect tab.is_visible("Not counted: 1 entry still in pencil")
    expect tab.texts(css("tbody tr:has(a)")) == [
      "Sam Mon, Mar 1, canceled Tue, Mar 2, changed 9 h 13 h 4 h 18 h — — 18 h —",
      "Tia — 3 h — — 3 h — — 3 h —",
    ]

    tab.click("Download for payroll")
    expect tab.downloads()[0].text().lines()[1..] == [
      "Sam,sam@example.com,9.00,13.00,4.00,18.00,0.00,0.00,18.00,0.00",
      "Tia,tia@example.com,3.00,0.00,0.00,3.00,0.00,0.00,3.00,0.00",
    ]

    tab.click("Tue, Mar 2, changed")
    expect tab.texts(css(".margin [aria-current] .signature"))
      == ["Olga changed Mon, Mar 1, 2027, 1:00 pm"]
    tab.back()
    tab.click("Tia")
    expect tab.texts(css(".worked dd")) == ["3 h", "0 h", "0 h", "3 h"]
  })
}

test "a substitute's statement lists the hours that count, each with its note" with test_tabs {
  play(() => {
    tab = busy_month().sam.open_tab("/months")
    expect tab.texts(css(".worked dd")) == ["9 h", "13 h", "4 h", "18 h"]
    expect tab.texts(css("td div > b")) == ["7 h", "4 h", "2 h", "5 h"]
    expect tab.texts(css(".signature span"))
      == ["Olga canceled", "Sam accepted", "Olga changed", "Sam accepted"]
    expect tab.is_visible("after 4 h of overlap")

    tab.click("Next month")
    expect tab.is_visible("April 2027")
      and tab.is_visible("No hours are in ink or owed this month.")
  })
}

test "a statement lists a standing no-show as nothing, and an overruled one as owed"
    with test_tabs {
  play(() => {
    all = open_school()
    id = all.ink(all.sam, hours(2, 8, 15))
    cast.wait_until(2, 8)
    all.mark_no_show(id)
    all.sam.send(Server.bookings.add_remark(id, "I did come."))
    tab = all.sam.open_tab("/months")
    expect tab.texts(css(".total dd")) == ["0 h"]
    expect tab.texts(css("tbody tr:has(a)")) == [
      "Tue, Mar 2 8:00 am – 3:00 pm Mr. Reed, Math Olga marked a no-show Tue, Mar 2, 2027, 8:00 am Didn't come 0 h",
    ]
    expect tab.attribute(css(".cited"), "href") == "/entries/{id.substitute_id}/1?note=3"
    expect tab.texts(css("del")) == ["8:00 am – 3:00 pm"] and tab.count(css("td .owed")) == 0
    expect tab.texts(css("table:has(.cited) th button")) == ["Date"]

    _ = all.ink(all.sam, hours(2, 10, 15))
    all.overrule(id)
    tab.reload()
    expect tab.texts(css(".signature span")) == ["Sam accepted", "Hal overruled the no-show"]
    expect all.olga.open_tab("/months").texts(css(".late-links a")) == ["Tue, Mar 2, overruled"]
    expect cast.sheet(all.olga, 3).1 == ["Sam 5.00,7.00,5.00,7.00,0.00,0.00,7.00,0.00"]
  })
}

test "the office tells namesakes apart by their addresses" with test_tabs {
  play(() => {
    all = open_school()
    _ = all.ink(all.sam, hours(2, 8, 15))
    tias = all.ink(all.tia, hours(3, 8, 12))
    all.rename(all.tia, "Sam")

    tab = all.olga.open_tab("/months")
    expect tab.texts(css("tbody tr:has(a)")) == [
      "Sam sam@example.com — 7 h — — 7 h — — 7 h —",
      "Sam tia@example.com — 4 h — — 4 h — — 4 h —",
    ]
    tab.click("Download for payroll")
    expect tab.downloads()[0].text().replace("\u{feff}", "").lines() == [
      "Substitute,Email,Hours in ink,Hours still owed,Overlap,Total hours,Adjustments,Brought forward,Hours to pay,Carried forward",
      "Sam,sam@example.com,7.00,0.00,0.00,7.00,0.00,0.00,7.00,0.00",
      "Sam,tia@example.com,4.00,0.00,0.00,4.00,0.00,0.00,4.00,0.00",
    ]

    tab.visit("/months/{tias.substitute_id}")
    expect tab.is_visible("Statement for Sam, tia@example.com")
    tab.visit("/")
    tab.click("Offer Fri, Mar 5")
    expect tab.texts(css("dialog option"))[1..]
      == ["Sam, sam@example.com (free)", "Sam, tia@example.com (free)"]
    expect all.tia.open_tab("/months").is_visible("Statement for Sam")
  })
}

fn addresses_shown(all: Cast) -> List<Text> {
  all.olga.send(Server.months.statements(none)).statements.filter_map(it => it.told_apart_by)
}

test "a namesake may be spelled loosely, disabled or unbooked, but has to be a substitute" {
  play(() => {
    all = open_school()
    _ = all.ink(all.sam, hours(2, 8, 15))
    all.rename(all.olga, "Sam")
    expect addresses_shown(all).is_empty()

    all.rename(all.tia, " SAM ")
    all.olga.send(Server.people.set_disabled(cast.id_of(all.tia), true))
    expect addresses_shown(all) == ["sam@example.com"]
  })
}

test "a sorted list or statement keeps each link with its row" with test_tabs {
  play(() => {
    (all, id) = cast.with_the_booking()
    _ = all.ink(all.sam, hours(3, 8, 12))
    _ = all.ink(all.tia, hours(3, 8, 12))
    tab = all.olga.open_tab("/months")
    expect tab.texts(css("tbody div > a, tbody b")) == ["Sam", "11 h", "Tia", "4 h"]
    tab.click("Hours to pay")
    expect tab.texts(css("tbody div > a, tbody b")) == ["Tia", "4 h", "Sam", "11 h"]
    tab.click("Tia")
    expect tab.is_visible("Statement for Tia") and tab.texts(css(".to-pay dd")) == ["4 h"]

    tab.visit("/months/{id.substitute_id}")
    expect tab.texts(css("td div > b")) == ["7 h", "4 h"]
    tab.click("Counted")
    expect tab.texts(css("td div > b")) == ["4 h", "7 h"]
    expect tab.attribute(css(".cited", text: "Sam accepted Mon, Mar 1, 2027, 9:01 am"), "href")
      == "/entries/{id.substitute_id}/2?note=2"
    expect tab.texts(css("tbody tr:has(a[href$='/2?note=2'])"))[0].starts_with("Wed, Mar 3")
  })
}
