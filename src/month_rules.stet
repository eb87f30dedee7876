// What a month's total has to be. These definitions check the code in months.stet, so they
// deliberately call none of it.
import time
import ../share/slots { Slot }
import ./booking { Booking }
import ./state { BookingKey, State }

// Each minute of the month counts once, however many of the hours that are due have it.
pub spec fn minutes_due(db: State, substitute_id: Str, month: time.YearMonth) -> Int {
  range_list(0, most_minutes).count(minute => {
    any slot: Slot {
      is_due(db, substitute_id, month, slot) and has_minute(slot, minute)
    }
  })
}

// Hours belong to the month in which they were to be worked.
pub spec fn is_due(db: State, substitute_id: Str, month: time.YearMonth, slot: Slot) -> Bool {
  is_in(month, slot) and any key: BookingKey {
    key.0 == substitute_id and db.booking_at(key) is some(saved) and pays_for(saved, slot)
  }
}

pub spec fn is_in(month: time.YearMonth, slot: Slot) -> Bool {
  slot.date.year == month.year and slot.date.month == month.month
}

// A booking is paid for the hours that it stands in ink for, and for any that a note left owed.
pub spec fn pays_for(saved: Booking, slot: Slot) -> Bool {
  (saved.latest.standing is :inked and saved.latest.wording.slot == slot)
    or saved.latest.owed == slot
    or saved.earlier.any(note => note.owed == slot)
}

// Whether the margin note with this number, counting from 1, inked these hours or left them owed.
pub spec fn is_note_behind(saved: Booking, number: Int, slot: Slot, is_owed: Bool) -> Bool {
  note = (saved.earlier + [saved.latest]).get(number - 1) else return false
  if is_owed { return note.owed == slot }

  note.act is :accepted and note.revision == saved.latest.revision and note.wording.slot == slot
}

// A month's minutes are numbered from midnight on its first day.
pub const most_minutes = 31 * 1_440

pub spec fn midnight_of(slot: Slot) -> Int { (slot.date.day - 1) * 1_440 }

pub spec fn has_minute(slot: Slot, minute: Int) -> Bool {
  slot.start <= minute - midnight_of(slot) < slot.end
}
