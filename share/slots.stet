// A stretch of one day, by the school's clock.
import time

// A time of day, counted from midnight.
pub type Minute = Int where 0 <= it < 1_440

pub fn minute_of(clock: time.TimeOfDay) -> Minute { clock.hour * 60 + clock.minute }

pub fn clock_at(minute: Minute) -> time.TimeOfDay {
  time.TimeOfDay.from_ms_since_midnight(minute * 60_000)
}
