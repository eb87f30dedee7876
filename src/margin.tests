import ./booking { Cover, Signature }
import ./school { moment, new_york, slot_on }

// The time that the margin gives for a note on a booking for March 1, 2027.
fn signed(at: Moment) -> Text {
  cover = Cover { teacher: "Mr. Reed", lesson: "Math" }
  signature = Signature { author_id: "olga", name: "Olga", at }
  saved = Booking.offered(cover, new_york().wording_for(slot_on(1, 8, 15)), signature, "")
  var db = State {}
  db.names.put("olga", "Olga")
  note_at(db, ("sam", 1), saved.notes(), 0, new_york().time_zone()).at
}

test "a note that's a year late doesn't read as the next day's" {
  expect signed(moment("2028-03-02T09:00:00-05:00")) == "Thu, Mar 2, 2028, 9:00 am"
}
