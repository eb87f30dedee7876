// The school's calendar and its cutoff.
import time
import tzdata
import zone
import ../share/slots { Minute, Slot }
import ./booking { Wording }

pub type SchoolName = Text
  where not it.is_blank() and it.char_count() <= 80, "Enter a name of up to 80 characters."

pub type SchoolDays = Int where 0 <= it <= 5, "Choose from 0 to 5 school days."

// A booking's cutoff is at `cutoff_minute`, `cutoff_days` school days before it.
pub data School {
  name: SchoolName,
  zone_name: Text,
  cutoff_days: SchoolDays,
  cutoff_minute: Minute,
}

pub fn School.time_zone(self) -> zone.Zone {
  tzdata.load(@zone_name) else panic("the zone was looked up before it was saved")
}

pub fn School.today(self, now: Moment) -> time.Date { @time_zone().to_local(now).date }

pub fn School.wording_for(self, slot: Slot) -> Wording {
  claim result.slot == slot

  here = @time_zone()
  cutoff = instant(here, plus_school_days(slot.date, -@cutoff_days), @cutoff_minute)
  Wording {
    slot,
    cutoff: min(cutoff, instant(here, slot.date, slot.start)),
    ends_at: instant(here, slot.date, slot.end),
  }
}

// This isn't saved with the wording, since the zone is fixed once the book has an entry. A start
// that the clocks skip could be put off past the end, as in 2:30 to 3:00.
pub fn start_of(wording: Wording, here: zone.Zone) -> Moment {
  claim result <= wording.ends_at

  min(instant(here, wording.slot.date, wording.slot.start), wording.ends_at)
}

pub fn is_school_day(date: time.Date) -> Bool { date.weekday() <= 5 }

pub fn school_day_from(date: time.Date) -> time.Date {
  if is_school_day(date) { date } else { plus_school_days(date, 1) }
}

// This goes back if `count` is negative.
pub fn plus_school_days(date: time.Date, count: Int) -> time.Date {
  direction = if count < 0 { -1 } else { 1 }
  var day = date, left = count.abs()
  while left > 0 {
    day = day.plus_days(direction) else panic("bookings are within a year of today")
    if is_school_day(day) { left -= 1 }
  }

  day
}

// When the clocks change, a time that comes twice is its first, and one that's skipped is put off.
fn instant(here: zone.Zone, date: time.Date, minute: Minute) -> Moment {
  match here.to_moment(zone.LocalTime { date, time: slots.clock_at(minute) }) {
    :unique(at) | :ambiguous(at, _) | :skipped(_, at) => at
  }
}
