// What has to be true of each change to a booking. `State.rules` holds every mutation to these.
// They check the code in booking.stet, so they deliberately call none of it. `before` is none for a
// booking that's new.
import ./booking { Booking, Note }
import ./school { School }

pub fn adds_one_note(before: Booking?, after: Booking) -> Bool {
  was = before else return after.earlier.is_empty()
  after.offered_for == was.offered_for and after.earlier == was.earlier + [was.latest]
}

pub fn is_signed(after: Booking, author_id: Str, name: Text?, now: Moment) -> Bool {
  signature = after.latest.signature
  signature.author_id == author_id and signature.name == name and signature.at == now
}

pub fn is_by_right_side(
  after: Booking,
  is_substitute: Bool,
  is_office: Bool,
  is_head: Bool,
) -> Bool {
  match after.latest.act {
    :accepted | :declined | :withdrew => is_substitute
    :offered | :changed | :corrected | :canceled | :marked_no_show =>
      is_office and not is_substitute
    :overruled => is_head and not is_substitute
    :remarked => is_office or is_substitute
  }
}

// A note does just what it says. In particular, only accepting what's in pencil makes ink, and only
// a correction changes the teacher or class.
pub fn does_what_it_says(before: Booking?, after: Booking) -> Bool {
  note = after.latest
  if (note.corrected_to is not none) != (note.act is :corrected) { return false }

  was = before?.latest else return note.act is :offered and note.standing is :penciled
  keeps_wording = note.wording == was.wording
  match note.act {
    :offered => false
    :accepted => keeps_wording and was.standing is :penciled and note.standing is :inked
    :declined => keeps_wording and was.standing is :penciled and note.standing is :declined
    :withdrew => keeps_wording and was.standing is :inked and note.standing is :withdrawn
    :changed => note.standing is :penciled
    :canceled => keeps_wording and note.standing is :canceled
    :remarked | :corrected => keeps_wording and note.standing == was.standing
    :marked_no_show => keeps_wording and was.standing is :inked and note.standing is :no_show
    :overruled => keeps_wording and was.standing is :no_show and note.standing is :overruled
  }
}

// Once a booking is struck out, only a remark can be added to it, or the overruling of a no-show.
pub fn stays_struck_out(before: Booking?, after: Booking) -> Bool {
  was = before?.latest else return true
  was.standing is :penciled | :inked or after.latest.act is :remarked | :overruled
}

// A no-show is marked once the hours have begun. It has a reason, and so does its overruling.
pub fn is_fair_to_no_shows(after: Booking, settings: School?) -> Bool {
  note = after.latest
  if note.act is not :marked_no_show | :overruled { return true }

  here = (settings else return false).time_zone()
  has_begun = note.signature.at >= school.start_of(note.wording, here)
  not note.remark.is_blank() and (has_begun or note.act is :overruled)
}

// Hours that have begun are accepted only if they had begun when they were penciled, and the same
// goes for hours that are over.
pub fn is_accepted_in_time(before: Booking?, after: Booking, settings: School?) -> Bool {
  was = before else return true
  if after.latest.act is not :accepted { return true }

  here = (settings else return false).time_zone()
  (wording, accepted_at) = (was.latest.wording, after.latest.signature.at)
  (start, end) = (school.start_of(wording, here), wording.ends_at)
  (was.earlier + [was.latest]).all(note => {
    is_penciling =
      note.act is :offered | :changed and note.standing_number == was.latest.standing_number
    at = note.signature.at
    not (is_penciling and (at < start <= accepted_at or at < end <= accepted_at))
  })
}

// The number shows which acceptance a month's total counts, and when an offer was penciled.
pub fn numbers_each_standing(before: Booking?, after: Booking) -> Bool {
  note = after.latest
  was = before?.latest else return note.standing_number == 1
  if note.act is :remarked | :corrected {
    note.standing_number == was.standing_number
  } else {
    note.standing_number > was.standing_number
  }
}

pub fn marks_what_is_owed(before: Booking?, after: Booking) -> Bool {
  note = after.latest
  was = before?.latest else return note.owed is none
  calls_off_ink = was.standing is :inked and note.act is :changed | :canceled
  if (calls_off_ink and note.signature.at > was.wording.cutoff) or note.act is :overruled {
    note.owed == was.wording.slot
  } else {
    note.owed is none
  }
}

// A month's total finds ink by its acceptance. So a booking in ink has one acceptance with its
// latest standing number, for the hours that it stands for, and any other booking has none.
pub fn is_in_order(saved: Booking) -> Bool {
  (earlier, latest) = (saved.earlier, saved.latest)
  acceptances =
    earlier.count(note => note.act is :accepted and note.standing_number == latest.standing_number)
  is_inked_once = match (latest.standing, latest.act) {
    (:inked, :accepted) => acceptances == 0
    (:inked, _) => acceptances == 1
    (_, :accepted) => false
    (_, _) => acceptances == 0
  }

  is_inked_once and fits(latest, saved) and earlier.all(note => fits(note, saved))
}

// Owed hours are those of an earlier wording, so the booking is found under their date.
fn fits(note: Note, saved: Booking) -> Bool {
  is_current =
    note.standing_number == saved.latest.standing_number and note.wording == saved.latest.wording
  if not is_current and note.standing_number >= saved.latest.standing_number { return false }

  owed = note.owed else return true
  note.act is not :accepted and saved.earlier.any(past => past.wording.slot == owed)
}

pub fn are_double_booked(one: Booking, other: Booking) -> Bool {
  (a, b) = (one.latest.wording.slot, other.latest.wording.slot)
  are_apart = a.date != b.date or a.end <= b.start or b.end <= a.start
  one.latest.standing is :inked and other.latest.standing is :inked and not are_apart
}
