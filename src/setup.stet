// The head opens the book by describing the school, and can change its cutoff later.
import calls { Edit }
import time
import tzdata
import server/backend { Staff }
import ../share/slots
import ./access
import ./school { School, SchoolDays, SchoolName }
import ./state { State, UserName }

pub data Settings {
  name: SchoolName,
  zone_name: Text?,
  cutoff_days: SchoolDays,
  cutoff_time: time.TimeOfDay,
}

// This is none until the book has been opened.
export query settings(staff: Staff, db: State) -> Settings? {
  access.check_head(staff)
  db.school.map(saved => shown(saved))
}

export query zone_names(staff: Staff, _db: State) -> List<Text> {
  access.check_head(staff)
  tzdata.names()
}

// The first head's account comes with no real name, and the margin needs one.
export mutation open_book(staff: Staff, edit db: State, your_name: UserName, chosen: Settings) {
  access.check_head(staff)
  if db.school is not none { fail calls.invalid("Someone has already opened the book.") }
  db.school = checked(chosen)
  db.names.put(staff.id, your_name)
}

export mutation update(staff: Staff, edit db: State, change: Edit<Settings>) -> Settings {
  access.check_head(staff)
  saved = access.school_of(db)
  changed = checked(change.over(shown(saved)))
  if changed.zone_name != saved.zone_name and db.bookings.size() > 0 {
    fail calls.invalid("The book has entries, so its time zone can't be changed.")
  }

  db.school = changed
  shown(changed)
}

fn shown(saved: School) -> Settings {
  School { name, zone_name, cutoff_days, cutoff_minute } = saved
  Settings { name, zone_name, cutoff_days, cutoff_time: slots.clock_at(cutoff_minute) }
}

fn checked(chosen: Settings) -> School {
  zone_name = chosen.zone_name else ""
  if tzdata.load(zone_name) is none { fail calls.invalid("Choose a time zone from the list.") }

  School {
    name: chosen.name,
    zone_name,
    cutoff_days: chosen.cutoff_days,
    cutoff_minute: slots.minute_of(chosen.cutoff_time),
  }
}
