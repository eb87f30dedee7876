pub fn march(day: Int) -> time.Date { time.Date.of(2027, 3, day) else panic("no such day") }

pub fn slot_on(day: Int, from_hour: Int, to_hour: Int) -> Slot {
  Slot { date: march(day), start: from_hour * 60, end: to_hour * 60 }
}

pub fn moment(text: Str) -> Moment { time.parse(text) else panic("not a time") }

pub fn new_york(cutoff_days: SchoolDays = 1) -> School {
  School { name: "Elm", zone_name: "America/New_York", cutoff_days, cutoff_minute: 12 * 60 }
}

test "the cutoff counts school days, by the school's clock" {
  expect new_york().wording_for(slot_on(3, 8, 15)).cutoff == moment("2027-03-02T12:00:00-05:00")
  expect new_york().wording_for(slot_on(3, 8, 15)).ends_at == moment("2027-03-03T15:00:00-05:00")
  expect new_york(2).wording_for(slot_on(2, 8, 15)).cutoff == moment("2027-02-26T12:00:00-05:00")
}

test "the cutoff for a weekend or a Monday is on Friday, even if the clocks change between" {
  wording = new_york().wording_for(slot_on(each(13, 14, 15), 8, 15))
  expect wording.cutoff == moment("2027-03-12T12:00:00-05:00")
  expect new_york().wording_for(slot_on(16, 8, 15)).cutoff == moment("2027-03-15T12:00:00-04:00")
}

test "a cutoff on the day itself is no later than the start" {
  expect new_york(0).wording_for(slot_on(3, 8, 15)).cutoff == moment("2027-03-03T08:00:00-05:00")
  expect new_york(0).wording_for(slot_on(3, 13, 15)).cutoff == moment("2027-03-03T12:00:00-05:00")
}

test "a time that comes twice is its first, and one that's skipped is put off" {
  at_night = School { ..new_york(0), cutoff_minute: 2 * 60 + 30 }
  expect at_night.wording_for(slot_on(14, 8, 15)).cutoff == moment("2027-03-14T03:30:00-04:00")

  in_fall = Slot { date: time.Date { year: 2027, month: 11, day: 7 }, start: 90, end: 600 }
  expect at_night.wording_for(in_fall).cutoff == moment("2027-11-07T01:30:00-04:00")
}

test "hours begin by the school's clock when that changes, and never after they end" {
  fall = time.Date { year: 2027, month: 11, day: 7 }
  (slot, start) = each(
    (slot_on(14, 1, 4), "2027-03-14T01:00:00-05:00"),
    (Slot { date: march(14), start: 150, end: 300 }, "2027-03-14T03:30:00-04:00"),
    (Slot { date: march(14), start: 150, end: 180 }, "2027-03-14T03:00:00-04:00"),
    (Slot { date: fall, start: 90, end: 240 }, "2027-11-07T01:30:00-04:00"),
  )

  expect start_of(new_york().wording_for(slot), new_york().time_zone()) == moment(start)
}

type DaysAway = Int where -366 <= it <= 366

test "any cutoff is at the head's time, that many weekdays before, and never after the start" (
  away: DaysAway,
  begins: Minute,
  cutoff_days: SchoolDays,
  cutoff_minute: Minute,
) {
  date = march(1).plus_days(away) else panic("it's within a year")
  slot = Slot { date, start: min(begins, 1_438), end: 1_439 }

  // These change their clocks only on a Sunday, if at all.
  for zone_name in ["America/New_York", "Asia/Kathmandu", "Australia/Lord_Howe"] {
    tried = School { name: "Elm", zone_name, cutoff_days, cutoff_minute }
    local = tried.time_zone().to_local(tried.wording_for(slot).cutoff)
    if cutoff_days > 0 {
      weekdays = local.date.through(date).count(day => day < date and day.weekday() <= 5)
      expect weekdays == cutoff_days and local.date.weekday() <= 5
      expect slots.minute_of(local.time) == cutoff_minute
    } else {
      // A time that the clocks skip is put off, by as much as they jump.
      put_off = slots.minute_of(local.time) - min(cutoff_minute, slot.start)
      may_be_skipped = date.weekday() == 7 and 120 <= min(cutoff_minute, slot.start) < 180
      expect local.date == date and (put_off == 0 or (may_be_skipped and 0 < put_off <= 60))
    }
  }
}

expect new_york().today(moment("2027-03-02T03:00:00Z")) == march(1)
