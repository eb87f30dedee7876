// A stretch of one day, by the school's clock.
import time

// A time of day, counted from midnight.
pub type Minute = Int where 0 <= it < 1_440

pub fn minute_of(clock: time.TimeOfDay) -> Minute { clock.hour * 60 + clock.minute }

pub fn clock_at(minute: Minute) -> time.TimeOfDay {
  time.TimeOfDay.from_ms_since_midnight(minute * 60_000)
}

// The minute `end` isn't part of the slot, so another may begin then.
pub data Slot { date: time.Date, start: Minute, end: Minute } where start < end

pub fn Slot.minutes(self) -> Int { @end - @start }

pub fn Slot.covers(self, date: time.Date, minute: Int) -> Bool {
  @date == date and @start <= minute < @end
}

pub fn Slot.overlaps(self, other: Slot) -> Bool {
  // Slots overlap just when some minute is in both.
  claim if result {
    other.covers(@date, max(@start, other.start)) and @covers(@date, max(@start, other.start))
  } else {
    every minute in @start..@end { not other.covers(@date, minute) }
  }

  @date == other.date and @start < other.end and other.start < @end
}

// The hours that most bookings are for.
pub table Session | label: Str  | start: Minute | end: Minute {
  full_day        | "Full day"  | 8 * 60 + 30   | 15 * 60 + 30
  morning         | "Morning"   | 8 * 60 + 30   | 12 * 60
  afternoon       | "Afternoon" | 12 * 60       | 15 * 60 + 30
}

pub fn Session.on(self, date: time.Date) -> Slot { Slot { date, start: @start, end: @end } }
