// How the book writes dates, times and lengths of time, on the page and in messages alike.
import time
import ./slots { Minute, Slot }

const weekdays = ["Monday", "Tuesday", "Wednesday", "Thursday", "Friday", "Saturday", "Sunday"]

pub fn weekday(date: time.Date) -> Text { weekdays[date.weekday() - 1] }

pub fn month(month: time.YearMonth) -> Text { "{time.month_names[month.month - 1]} {month.year}" }

pub fn month_and_day(date: time.Date) -> Text { "{time.month_names[date.month - 1]} {date.day}" }

pub fn full_date(date: time.Date) -> Text { "{weekday(date)}, {month_and_day(date)}, {date.year}" }

pub fn day(date: time.Date) -> Text {
  "{weekday(date).first_bytes(3)}, {time.month_names[date.month - 1].first_bytes(3)} {date.day}"
}

pub fn clock(minute: Minute) -> Text {
  half = if minute < 12 * 60 { "am" } else { "pm" }
  "{(minute / 60 + 11) % 12 + 1}:{(minute % 60).zero_pad(2)} {half}"
}

pub fn hours(slot: Slot) -> Text { "{clock(slot.start)} – {clock(slot.end)}" }

pub fn day_and_hours(slot: Slot) -> Text { "{day(slot.date)}, {hours(slot)}" }

pub fn length(minutes: Int) -> Text {
  sign = if minutes < 0 { "-" } else { "" }
  match (minutes.abs() / 60, minutes.abs() % 60) {
    (whole, 0) => "{sign}{whole} h"
    (0, rest) => "{sign}{rest} min"
    (whole, rest) => "{sign}{whole} h {rest} min"
  }
}

// The address is given only for someone who has a namesake.
pub fn person(name: Str, email: Text?) -> Text {
  if email is some(address) { "{name}, {address}" } else { name }
}

expect [0, 510, 720, 1_439].map(it => clock(it)) == ["12:00 am", "8:30 am", "12:00 pm", "11:59 pm"]
expect [0, 45, 420, 210].map(it => length(it)) == ["0 h", "45 min", "7 h", "3 h 30 min"]
expect [-45, -420, -210].map(it => length(it)) == ["-45 min", "-7 h", "-3 h 30 min"]
expect day(time.Date { year: 2027, month: 3, day: 7 }) == "Sun, Mar 7"
