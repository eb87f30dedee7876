// The people in most scenes, and short ways for them to act.
import calls { Edit, Seen }
import time
import tzdata
import zone
import server/scenarios { TestClient }
import ../share/slots
import ./account { signed_in }
import ./booking { Cover }
import ./bookings { Bookmark, EntryId, Hours, Version }
import ./closing
import ./entries { Entry }
import ./months { Month }
import ./people { invited }
import ./setup { elm_street }

// Hal is the head, Olga is the office, and Sam and Tia are substitutes.
pub data Cast { hal: TestClient, olga: TestClient, sam: TestClient, tia: TestClient }

pub fn open_school() -> Cast {
  hal = signed_in("admin")
  hal.send(Server.setup.open_book("Hal", elm_street()))
  Cast { hal, olga: invited("Olga", :office).0, sam: invited("Sam").0, tia: invited("Tia").0 }
}

// Sam is in ink for Tuesday, March 2, 8:00 to 3:00, for Mr. Reed, Math. That was at 9:00 am on
// Monday, a minute ago, and his mail has gone.
pub fn with_the_booking() -> (Cast, EntryId) {
  all = open_school()
  wait_until(1, 9)
  id = all.ink(all.sam, hours(2, 8, 15))
  scenarios.wait(1m)
  (all, id)
}

// Waits until the school's clock shows this time.
pub fn wait_until(day: Int, hour: Int, minute: Int = 0, month: time.Month = 3) {
  here = tzdata.load("America/New_York") else panic("no such zone")
  local = zone.LocalTime { date: date_in(month, day), time: slots.clock_at(hour * 60 + minute) }
  :unique(at) = here.to_moment(local) else panic("the clocks change then")
  scenarios.wait(at - Clock.now())
}

// The same for a wait of weeks. A session lasts 30 days, so they sign in again.
pub fn Cast.skip_to(edit self, month: time.Month, day: Int, hour: Int = 9, minute: Int = 0) {
  wait_until(day, hour, minute, month)
  self = Cast {
    hal: signed_in("admin"),
    olga: signed_in("olga"),
    sam: signed_in("sam"),
    tia: signed_in("tia"),
  }
}

pub fn in_2027(month: time.Month) -> time.YearMonth { time.YearMonth { year: 2027, month } }

fn date_in(month: time.Month, day: Int) -> time.Date {
  time.Date.of(2027, month, day) else panic("no such day")
}

pub fn id_of(person: TestClient) -> Text { person.send(Server.account.me()).id }

pub fn math() -> Cover { Cover { teacher: "Mr. Reed", lesson: "Math" } }

pub fn science() -> Cover { Cover { teacher: "Ms. Cole", lesson: "Science" } }

// These are on a day in March.
pub fn hours(day: Int, from_hour: Int, to_hour: Int) -> Hours {
  Hours {
    date: date_in(3, day),
    start: slots.clock_at(from_hour * 60),
    end: slots.clock_at(to_hour * 60),
  }
}

// These are in any month, and the box is checked that lets them be over.
pub fn hours_on(month: time.Month, day: Int, from_hour: Int, to_hour: Int) -> Hours {
  Hours { ..hours(1, from_hour, to_hour), date: date_in(month, day), is_already_worked: true }
}

pub fn month_for(person: TestClient, month: time.Month) -> Month {
  person.send(Server.months.statements(in_2027(month)))
}

pub fn link_to(id: EntryId) -> Text { "https://app.example/entries/{id.substitute_id}/{id.number}" }

pub fn entry(person: TestClient, id: EntryId) -> Entry { person.send(Server.entries.one(id)) }

pub fn seen(person: TestClient, id: EntryId) -> Seen<Version> { Seen.of(entry(person, id).version) }

// The part of a view that's sent with a correction.
pub fn bookmark(shown: Seen<Version>) -> Seen<Bookmark> { Seen.of(shown.value.bookmark) }

pub fn accept(substitute: TestClient, id: EntryId) {
  substitute.send(Server.bookings.accept(seen(substitute, id)))
}

pub fn Cast.pencil(self, substitute: TestClient, when: Hours) -> EntryId {
  @olga.send(Server.bookings.offer(id_of(substitute), math(), when, ""))
}

pub fn Cast.ink(self, substitute: TestClient, when: Hours) -> EntryId {
  id = @pencil(substitute, when)
  accept(substitute, id)
  id
}

pub fn Cast.change(self, id: EntryId, when: Hours) {
  @olga.send(Server.bookings.change(seen(@olga, id), when, ""))
}

pub fn Cast.correct(self, id: EntryId, cover: Cover, remark: Text = "") {
  @olga.send(Server.bookings.correct(bookmark(seen(@olga, id)), cover, remark))
}

pub fn Cast.cancel(self, id: EntryId) { @olga.send(Server.bookings.cancel(seen(@olga, id), "")) }

pub fn Cast.mark_no_show(self, id: EntryId) {
  @olga.send(Server.bookings.mark_no_show(seen(@olga, id), "Didn't come"))
}

pub fn Cast.overrule(self, id: EntryId) {
  @hal.send(Server.bookings.overrule(seen(@hal, id), "He was in the gym"))
}

// What Olga has in view when she's about to close a month.
pub fn Cast.look_at(self, month: time.Month) -> Seen<closing.Version> {
  Seen.of(match @olga.send(Server.closing.preview(in_2027(month))) {
    :ready(shown) => shown.version
    :refused(_) => closing.Version { month: in_2027(month), digest: "" }
  })
}

pub fn Cast.close(self, month: time.Month) { @olga.send(Server.closing.close(@look_at(month))) }

// The payroll sheet's file name, and its rows without their addresses.
pub fn sheet(clerk: TestClient, month: time.Month) -> (Text, List<Text>) {
  tab = clerk.open_tab("/months?month={in_2027(month)}")
  tab.click("Download for payroll")
  file = tab.downloads().last() else panic("nothing was downloaded")
  tab.close()  // An open tab would keep asking for changes through a wait of weeks.
  rows = file.text().lines()[1..].map(line => {
    cells = line.split(',').list()
    "{cells[0]} {cells[2..].join(",")}"
  })

  (file.name, rows)
}

pub fn Cast.minutes_due(self) -> Int {
  @olga.send(Server.months.statements(none)).statements.sum(it => it.totals.total)
}

pub fn Cast.rename(self, person: TestClient, name: Str) {
  me = person.send(Server.account.me())
  _ = @hal.send(Server.people.rename(me.id, Edit.of(me.name, name)))
}
