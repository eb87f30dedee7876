pub fn march(day: Int) -> time.Date { time.Date.of(2027, 3, day) else panic("no such day") }

pub fn slot_on(day: Int, from_hour: Int, to_hour: Int) -> Slot {
  Slot { date: march(day), start: from_hour * 60, end: to_hour * 60 }
}

pub fn moment(text: Str) -> Moment { time.parse(text) else panic("not a time") }

pub fn new_york(cutoff_days: SchoolDays = 1) -> School {
  School { name: "Elm", zone_name: "America/New_York", cutoff_days, cutoff_minute: 12 * 60 }
}

test "the cutoff counts school days, by the school's clock" {
  expect new_york().wording_for(slot_on(3, 8, 15)).cutoff == moment("2027-03-02T12:00:00-05:00")
  expect new_york().wording_for(slot_on(3, 8, 15)).ends_at == moment("2027-03-03T15:00:00-05:00")
  expect new_york(2).wording_for(slot_on(2, 8, 15)).cutoff == moment("2027-02-26T12:00:00-05:00")
}

test "the cutoff for a weekend or a Monday is on Friday, even if the clocks change between" {
  wording = new_york().wording_for(slot_on(each(13, 14, 15), 8, 15))
  expect wording.cutoff == moment("2027-03-12T12:00:00-05:00")
  expect new_york().wording_for(slot_on(16, 8, 15)).cutoff == moment("2027-03-15T12:00:00-04:00")
}

test "a cutoff on the day itself is no later than the start" {
  expect new_york(0).wording_for(slot_on(3, 8, 15)).cutoff == moment("2027-03-03T08:00:00-05:00")
  expect new_york(0).wording_for(slot_on(3, 13, 15)).cutoff == moment("2027-03-03T12:00:00-05:00")
}

expect new_york().today(moment("2027-03-02T03:00:00Z")) == march(1)
