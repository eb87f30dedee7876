// The book's pages, a week at a time.
import calls
import time
import server/backend { Now, Request, User }
import ../share/slots { Slot }
import ./access { Accounts }
import ./bookings { EntryId }
import ./entries
import ./entries { Entry }
import ./school
import ./state { database, State }

pub data Week { monday: time.Date, today: time.Date, days: List<Day> }

pub data Day { key date: time.Date, entries: List<Entry>, moved: List<Moved> }

// A wording that's left on a day when its booking is moved to another.
pub data Moved { id: EntryId, substitute: Text, slot: Slot, to: time.Date, is_owed: Bool }

// With no date this is the current week, or on a weekend the coming one. With a `substitute_id`, it
// has only their entries.
export query week(
  user: User,
  now: Now,
  request: Request,
  date: time.Date?,
  substitute_id: Text,
) -> Week {
  claim if succeeds {
    week_in(_, _, user, now, date, substitute_id) returned result
  }

  accounts = access.accounts()
  database.read(request, db => week_in(db, accounts, user, now, date, substitute_id))
}

fn week_in(
  db: State,
  accounts: Accounts,
  user: User,
  now: Moment,
  date: time.Date?,
  substitute_id: Str,
) -> Week {
  // A substitute's pages have only their own entries, whoever they ask for.
  claim if succeeds and db.is_in_order() and user.role == 0 {
    every day in result.days { day.is_all_for(user.id) }
  }

  (viewer, today) = (access.viewer(user), access.school_of(db).today(now))
  monday = (date else school.school_day_from(today)).monday()
  sunday = monday.plus_days(6) else fail calls.not_found("The book doesn't go that far.")
  rows = access.bookings_between(db, viewer, monday, sunday)
    .filter(((key, _)) => substitute_id.is_empty() or key.0 == substitute_id)

  listed = in_order(entries.shown(db, accounts, viewer, now, rows))
  Week { monday, today, days: pages_for(monday.through(sunday), listed) }
}

// The office also gets the offers that have lapsed, so that it can cancel them or write them up.
export query in_pencil(user: User, now: Now, request: Request) -> List<Entry> {
  claim if succeeds { offers_in(_, _, user, now) returned result }

  accounts = access.accounts()
  database.read(request, db => offers_in(db, accounts, user, now))
}

fn offers_in(db: State, accounts: Accounts, user: User, now: Moment) -> List<Entry> {
  claim if succeeds and db.is_in_order() and user.role == 0 {
    every entry in result { entry.id.substitute_id == user.id }
  }

  if db.school is none { return [] }

  viewer = access.viewer(user)
  listed = entries.shown(db, accounts, viewer, now, access.penciled_bookings(db, viewer))
  in_order(listed.filter(entry => entry.may_answer or entry.may_manage))
}

fn pages_for(dates: [time.Date], listed: [Entry]) -> List<Day> {
  claim every id: Text {
    if listed.all(entry => entry.id.substitute_id == id) { result.all(day => day.is_all_for(id)) }
  }

  // Owed hours are on the page for the day that they were to be worked, wherever the entry is now.
  claim every day in result {
    every entry in listed {
      every line in entry.lines {
        if line.is_owed and line.slot.date == day.date { day.shows_owed(entry, line.slot) }
      }
    }
  }

  days = dates.map(day => Day {
    date: day,
    entries: listed.filter(entry => entry.version.slot.date == day),
    moved: listed.flat_map(entry => moved_off(day, entry)),
  })

  days.filter(day => school.is_school_day(day.date) or day.has_writing())
}

spec fn Day.is_all_for(self, id: Str) -> Bool {
  @entries.all(entry => entry.id.substitute_id == id)
    and @moved.all(it => it.id.substitute_id == id)
}

spec fn Day.shows_owed(self, entry: Entry, slot: Slot) -> Bool {
  @entries.any(it => it.id == entry.id)
    or @moved.any(it => it.id == entry.id and it.slot == slot and it.is_owed)
}

fn Day.has_writing(self) -> Bool { not (@entries.is_empty() and @moved.is_empty()) }

fn in_order(listed: [Entry]) -> List<Entry> {
  listed.sorted_by(
    entry => (entry.version.slot.date, entry.version.slot.start, entry.substitute[..])
  )
}

// The day keeps each wording that's owed, or else the last that it had.
fn moved_off(day: time.Date, entry: Entry) -> List<Moved> {
  to = entry.version.slot.date
  on_day = entry.lines.filter(line => line.slot.date == day)
  if to == day or on_day.is_empty() { return [] }

  var kept = on_day.filter(line => line.is_owed)
  if kept.is_empty() { kept.push(on_day[on_day.size - 1]) }
  kept.map(line => {
    Moved { id: entry.id, substitute: entry.substitute, slot: line.slot, to, is_owed: line.is_owed }
  })
}
