// What the office and the substitutes do to bookings.
import calls { Seen }
import time
import server/backend { Staff, Tx }
import ../share/slots { Slot }
import ./access
import ./access { Viewer }
import ./booking { Booking, Cover, Remark, Step, Wording }
import ./month_rules { is_due }
import ./notices
import ./register
import ./school { School }
import ./state { BookingKey, State }

pub data EntryId { substitute_id: Text, number: Int }

pub fn EntryId.new(key: BookingKey) -> EntryId { EntryId { substitute_id: key.0, number: key.1 } }
pub fn EntryId.key(self) -> BookingKey { (@substitute_id, @number) }

// How far someone had read in an entry's margin. It's stale once any note but a remark has been
// written. A correction rests on this alone, since it costs nothing on either side of the cutoff.
pub data Bookmark { id: EntryId, decisions_seen: Int }

fn Bookmark.new(key: BookingKey, saved: Booking) -> Bookmark {
  Bookmark { id: EntryId(key), decisions_seen: saved.decision_count() }
}

// What any other decision rests on. It's also stale once `would_be_owed` has changed. That's for
// the office, whose decision to call a booking off depends on whether the cutoff has passed, and
// for a head who may overrule.
pub data Version { bookmark: Bookmark, slot: Slot, would_be_owed: Bool }

pub fn Version.key(self) -> BookingKey { @bookmark.id.key() }

pub fn version(viewer: Viewer, key: BookingKey, saved: Booking, now: Moment) -> Version {
  Version {
    bookmark: Bookmark(key, saved),
    slot: saved.slot(),
    would_be_owed: would_owe(viewer, key, saved, :cancel, now)
      or would_owe(viewer, key, saved, :overrule, now),
  }
}

fn would_owe(viewer: Viewer, key: BookingKey, saved: Booking, step: Step, now: Moment) -> Bool {
  access.may_take(viewer, key, step) and saved.owed_by(step, now) is not none
}

// A date and hours as they were typed. Hours that are over need `is_already_worked`, so that a
// mistyped date isn't paid for.
pub data Hours {
  date: time.Date,
  start: time.TimeOfDay,
  end: time.TimeOfDay,
  is_already_worked: Bool = false,
}

export mutation offer(
  _: Staff,
  edit db: State,
  edit tx: Tx,
  substitute_id: Text,
  cover: Cover,
  hours: Hours,
  remark: Remark,
) -> EntryId {
  wording = wording_for(access.school_of(db), hours, tx.now)
  key = register.offer(edit db, tx, substitute_id, cover, wording, remark)
  notices.tell_of_note(db, edit tx, key)
  EntryId(key)
}

export mutation change(
  _: Staff,
  edit db: State,
  edit tx: Tx,
  seen: Seen<Version>,
  hours: Hours,
  remark: Remark,
) {
  wording = wording_for(access.school_of(db), hours, tx.now)
  decide(edit db, tx, seen, :change(wording), remark)
  notices.tell_of_note(db, edit tx, seen.value.key())
}

export mutation correct(
  _: Staff,
  edit db: State,
  edit tx: Tx,
  seen: Seen<Bookmark>,
  cover: Cover,
  remark: Remark,
) {
  spec key = seen.value.id.key()
  claim if (old db).booking_at(key)?.decision_count() != seen.value.decisions_seen {
    identical(db, old db)
  }

  claim if succeeds {
    (old db).booking_at(key)?.decision_count() == seen.value.decisions_seen
      and db.booking_at(key)?.cover() == cover
  }

  // A correction never changes anyone's hours, or what they're owed.
  claim if succeeds { db.booking_at(key)?.latest.owed is none }
  claim every other: BookingKey { db.inked_at(other) == (old db).inked_at(other) }
  claim every id: Text {
    every month: time.YearMonth {
      every slot: Slot {
        is_due(db, id, month, slot) == is_due(old db, id, month, slot)
      }
    }
  }

  Bookmark { id, decisions_seen } = seen.value
  current = Bookmark(id.key(), access.booking(db, access.author(tx), id.key()))
  seen.check_unchanged(current, register.explain(:stale))
  register.take_step(edit db, tx, id.key(), decisions_seen, :correct(cover), remark)
  notices.tell_of_note(db, edit tx, id.key())
}

export mutation cancel(_: Staff, edit db: State, edit tx: Tx, seen: Seen<Version>, remark: Remark) {
  decide(edit db, tx, seen, :cancel, remark)
  notices.tell_of_note(db, edit tx, seen.value.key())
}

export mutation mark_no_show(
  _: Staff,
  edit db: State,
  edit tx: Tx,
  seen: Seen<Version>,
  remark: Remark,
) {
  decide(edit db, tx, seen, :mark_no_show, remark)
  notices.tell_of_note(db, edit tx, seen.value.key())
}

export mutation overrule(
  staff: Staff,
  edit db: State,
  edit tx: Tx,
  seen: Seen<Version>,
  remark: Remark,
) {
  access.check_head(staff)
  decide(edit db, tx, seen, :overrule, remark)
  notices.tell_of_note(db, edit tx, seen.value.key())
}

export mutation accept(edit db: State, edit tx: Tx, seen: Seen<Version>) {
  spec key = seen.value.key()

  // A stale acceptance is refused, and a refusal changes nothing.
  claim if (old db).booking_at(key)?.decision_count() != seen.value.bookmark.decisions_seen {
    fails
  }

  claim if fails { identical(db, old db) }

  // Nobody is inked into hours or a class other than those that they were looking at.
  claim if succeeds { db.inked_at(key) == seen.value.slot }
  claim if succeeds {
    db.booking_at(key)?.cover() == (old db).booking_at(key)?.cover()
  }

  // A fair acceptance is never refused.
  claim if (old db).is_in_order()
      and key.0 == tx.user_id
      and is_on_offer(old db, seen.value, tx.now) {
    succeeds
  }

  decide(edit db, tx, seen, :accept, "")
}

// Whether this is a booking's latest wording, in pencil, for hours that are free. They haven't
// begun, or else they had when it was penciled and aren't over.
spec fn is_on_offer(db: State, shown: Version, now: Moment) -> Bool {
  saved = db.booking_at(shown.key()) else return false
  settings = db.school else return false
  latest = saved.latest
  start = school.start_of(latest.wording, settings.time_zone())
  is_late_arrival = every note in saved.earlier + [latest] {
    note.standing_number != latest.standing_number or note.signature.at >= start
  }

  is_free = every other: BookingKey {
    if other.0 == shown.key().0 and db.inked_at(other) is some(inked) {
      not inked.overlaps(shown.slot)
    }
  }

  is_latest =
    shown.bookmark.decisions_seen == saved.decision_count() and shown.slot == latest.wording.slot
  is_latest
    and not shown.would_be_owed
    and latest.standing is :penciled
    and (now < start or (is_late_arrival and now < latest.wording.ends_at))
    and is_free
}

export mutation decline(edit db: State, edit tx: Tx, seen: Seen<Version>, remark: Remark) {
  decide(edit db, tx, seen, :decline, remark)
  notices.tell_of_note(db, edit tx, seen.value.key())
}

export mutation withdraw(edit db: State, edit tx: Tx, seen: Seen<Version>, remark: Remark) {
  decide(edit db, tx, seen, :withdraw, remark)
  notices.tell_of_note(db, edit tx, seen.value.key())
}

// Nothing is ever removed, so this keeps one person from filling the server with remarks.
const max_remarks = 20

// A remark decides nothing, so it needs no Version, and makes nobody's stale.
export mutation add_remark(edit db: State, edit tx: Tx, id: EntryId, remark: Remark) {
  saved = access.booking(db, access.author(tx), id.key())
  if remark.is_blank() { fail calls.invalid("Write a remark first.", field: "remark") }

  written =
    saved.notes().count(note => note.act is :remarked and note.signature.author_id == tx.user_id)
  if written >= max_remarks {
    fail calls.invalid("There's no room for more of your remarks here.")
  }

  register.take_step(edit db, tx, id.key(), saved.decision_count(), :remark, remark)
}

fn decide(edit db: State, tx: Tx, seen: Seen<Version>, step: Step, remark: Remark) {
  spec was = (old db).booking_at(seen.value.key())

  // Each of these decisions, and not just an acceptance, is refused unless it's up to date.
  claim if fails {
    identical(db, old db)
  } else {
    was?.decision_count() == seen.value.bookmark.decisions_seen
  }

  // The office is never left owing hours that it wasn't warned of.
  claim if succeeds and db.booking_at(seen.value.key())?.latest.owed is not none {
    seen.value.would_be_owed
  }

  (author, key) = (access.author(tx), seen.value.key())
  current = version(author, key, access.booking(db, author, key), tx.now)
  is_same_wording = current.bookmark == seen.value.bookmark and current.slot == seen.value.slot
  seen.check_unchanged(
    current,
    if is_same_wording { cutoff_passed } else { register.explain(:stale) },
  )
  register.take_step(edit db, tx, key, seen.value.bookmark.decisions_seen, step, remark)
}

const cutoff_passed = "The cutoff has passed since you looked, so the agreed hours would still be owed. Nothing was saved."

fn wording_for(school: School, hours: Hours, now: Moment) -> Wording {
  (start, end) = (slots.minute_of(hours.start), slots.minute_of(hours.end))
  if end <= start { fail calls.invalid("The end has to be after the start.") }

  if time.days_between(school.today(now), hours.date).abs() > 366 {
    fail calls.invalid("Choose a date within a year of today.", field: "date")
  }

  wording = school.wording_for(Slot { date: hours.date, start, end })
  if wording.ends_at <= now and not hours.is_already_worked {
    fail calls.invalid("Those hours are over. If they were worked, check the box that says so.")
  }

  wording
}
