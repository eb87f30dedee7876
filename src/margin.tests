import ./booking { Cover, Signature }
import ./school { moment, new_york, slot_on }

// The time that the margin gives for a note on a booking for March 1, 2027.
fn signed(at: Moment) -> Text {
  cover = Cover { teacher: "Mr. Reed", lesson: "Math" }
  signature = Signature { author_id: "olga", name: "Olga", at }
  saved = Booking.offered(cover, new_york().wording_for(slot_on(1, 8, 15)), signature, "")
  var db = State {}
  db.names.put("olga", "Olga")
  note_at(db, ("sam", 1), saved, 1, new_york().time_zone()).at
}

test "a note that's a year late doesn't read as the next day's" {
  expect signed(moment("2028-03-02T09:00:00-05:00")) == "Thu, Mar 2, 2028, 9:00 am"
}

test "the hour that comes twice says which it was" {
  expect signed(moment("2027-11-07T01:30:00-04:00")) == "Sun, Nov 7, 2027, 1:30 am EDT"
  expect signed(moment("2027-11-07T01:30:00-05:00")) == "Sun, Nov 7, 2027, 1:30 am EST"
}

type MinuteOfYear = Int where 0 <= it < 365 * 1_440

test "notes that are a minute or more apart never have the same time" (minute: MinuteOfYear) {
  drawn = moment("2027-01-01T00:00:00Z") + 1m * minute
  clocks_change = new_york().time_zone().next_change(drawn) else panic("they do twice a year")

  // Some part of a date or a time comes round again after each of these. The last is 28 years.
  gaps = [1m, 1h, 12h, 24h, 24h * 7, 24h * 28, 24h * 10_227]
  for at in [drawn, clocks_change - 1m * (minute % 60 + 1)] {
    for gap in gaps { expect signed(at) != signed(at + gap) }
  }
}
