// Writing in the book. Each note takes its author and its time from the transaction.
import calls
import server/backend { Tx }
import server/private_rows { Private }
import ../share/slots { Slot }
import ../share/words
import ./access { Viewer }
import ./booking { Booking, Cover, Refusal, Remark, Signature, Step, Wording }
import ./state { BookingKey, State }

pub fn offer(
  edit db: State,
  tx: Tx,
  substitute_id: Str,
  cover: Cover,
  wording: Wording,
  remark: Remark,
) -> BookingKey {
  claim if succeeds { db.has_one_fair_note(old db, result, tx) }
  claim if (old db).has_no_double_booking() { db.has_no_double_booking() }

  access.check_may_offer(tx, substitute_id)
  key: BookingKey = (substitute_id, db.bookings.count_under(substitute_id) + 1)
  offered = Booking.offered(cover, wording, signature(db, tx), remark)
  db.bookings.insert(key, Private(substitute_id, offered))
  key
}

pub fn take_step(
  edit db: State,
  tx: Tx,
  key: BookingKey,
  decisions_seen: Int,
  step: Step,
  remark: Remark,
) {
  claim if fails { identical(db, old db) } else { db.has_one_fair_note(old db, key, tx) }
  claim if (old db).has_no_double_booking() { db.has_no_double_booking() }
  claim if succeeds { (old db).booking_at(key)?.decision_count() == decisions_seen }
  claim if succeeds and step is :accept { db.inked_at(key) == (old db).booking_at(key)?.slot() }
  claim if succeeds and step is :correct(cover) { db.booking_at(key)?.latest.corrected_to == cover }

  author = access.author(tx)
  saved = access.booking(db, author, key)
  if not access.may_take(author, key, step) { fail calls.forbidden(whose_step(step)) }

  here = access.school_of(db).time_zone()
  written = saved.after(step, decisions_seen, signature(db, tx), remark, here) catch refusal {
    fail calls.invalid(explain(refusal))
  }

  save_unless_clashing(edit db, author, key, written)
}

fn save_unless_clashing(edit db: State, author: Viewer, key: BookingKey, written: Booking) {
  claim if (old db).has_no_double_booking() { db.has_no_double_booking() }

  if written.inked_slot() is some(slot) and clash(db, author, key, slot) is some(other) {
    fail calls.invalid(
      "You're already inked in for {words.day_and_hours(other)}, which overlaps this."
    )
  }

  db.bookings.put(key, Private(key.0, written))
}

// Returns the hours of another inked booking of this substitute's that overlap `slot`, if any.
fn clash(db: State, viewer: Viewer, key: BookingKey, slot: Slot) -> Slot? {
  claim if result is none {
    every other: BookingKey {
      if other.0 == key.0 and other != key and db.inked_at(other) is some(inked) {
        not inked.overlaps(slot)
      }
    }
  }

  claim if result is some(inked) {
    inked.overlaps(slot)
      and any other: BookingKey { other.0 == key.0 and db.inked_at(other) == inked }
  }

  rows = db.bookings.all().under(key.0).to_list()
  (_, found) = try rows.first_where(((other, stored)) => {
    other != key and inked_slot(viewer, stored) is some(inked) and inked.overlaps(slot)
  })

  inked_slot(viewer, found)
}

fn inked_slot(viewer: Viewer, stored: Private<Booking>) -> Slot? {
  (access.open(viewer, stored) else panic("a booking's owner is in its key")).inked_slot()
}

pub fn signature(db: State, tx: Tx) -> Signature {
  name = db.names.get(tx.user_id) else panic("every account is added with a name")
  Signature { author_id: tx.user_id, name, at: tx.now }
}

table whose_step(step: Step) -> Str {
  :accept or :decline or :withdraw => "Only the substitute can answer for their booking."
  :overrule                        => "Only the head can do that, and not to a booking of their own."
  else                             => "Only the office can do that, and not to a booking of their own."
}

pub table explain(refusal: Refusal) -> Str {
  :stale         => "This booking has changed since you saw it, so nothing was saved. Read it again."
  :not_in_pencil => "This booking isn't in pencil, so there's nothing to answer."
  :not_in_ink    => "This booking isn't in ink, so there's nothing to withdraw from."
  :struck_out    => "This booking has been struck out. Offer a new one instead."
  :begun         => "Those hours have begun, so the offer has lapsed. To work them, ask the office to pencil it in again."
  :over          => "Those hours are over, so the offer has lapsed. If you worked them, tell the office."
  :unchanged     => "That's the date and the hours that it already has."
  :same_cover    => "That's the teacher and the class that it already has."
  :not_agreed    => "This booking isn't in ink, so it can't be marked a no-show."
  :not_begun     => "Those hours haven't begun, so it's too soon to mark a no-show."
  :not_a_no_show => "This booking has no standing no-show to overrule."
  :no_reason     => "Give a reason, for the margin."
}
