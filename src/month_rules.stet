// What a month's total has to be. These definitions check the code in months.stet, so they
// deliberately call none of it.
import ../share/slots { Slot }
import ./booking { Booking }

// A booking is paid for the hours that it stands in ink for, and for any that a note left owed.
pub spec fn pays_for(saved: Booking, slot: Slot) -> Bool {
  (saved.latest.standing is :inked and saved.latest.wording.slot == slot)
    or saved.latest.owed == slot
    or saved.earlier.any(note => note.owed == slot)
}

// Whether the margin note with this number, counting from 1, inked these hours or left them owed.
pub spec fn is_note_behind(saved: Booking, number: Int, slot: Slot, is_owed: Bool) -> Bool {
  note = (saved.earlier + [saved.latest]).get(number - 1) else return false
  if is_owed { return note.owed == slot }

  note.act is :accepted and note.revision == saved.latest.revision and note.wording.slot == slot
}

// A month's minutes are numbered from midnight on its first day.
pub const most_minutes = 31 * 1_440

pub spec fn midnight_of(slot: Slot) -> Int { (slot.date.day - 1) * 1_440 }

pub spec fn has_minute(slot: Slot, minute: Int) -> Bool {
  slot.start <= minute - midnight_of(slot) < slot.end
}
