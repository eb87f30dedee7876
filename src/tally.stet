// Adding up hours that may overlap, as they do when owed hours are booked again.
import ../share/slots { Slot }
import ./month_rules { has_minute, midnight_of, most_minutes }

// Returns how many of a slot's minutes are already in one of the `earlier` ones.
pub fn overlap(slot: Slot, earlier: [Slot]) -> Int {
  claim result == taken_before(slot, earlier, slot.end)
  claim 0 <= result <= slot.minutes()

  // Nothing is taken off hours that overlap no others.
  claim if earlier.all(other => not other.overlaps(slot)) { result == 0 }

  // Hours that have been counted aren't counted again.
  claim every other in earlier {
    if other.overlaps(slot) {
      result >= min(slot.end, other.end) - max(slot.start, other.start)
    }
  }

  // The first open month adds up all the closed ones again, and few hours overlap any others.
  if earlier.all(other => not other.overlaps(slot)) { return 0 }

  var repeated = 0
  for minute in slot.start..slot.end {
    invariant repeated == taken_before(slot, earlier, minute)
    invariant 0 <= repeated <= minute - slot.start
    invariant every other in earlier {
      if other.overlaps(slot) {
        repeated >= min(minute, other.end) - max(slot.start, other.start)
      }
    }

    if earlier.any(other => other.covers(slot.date, minute)) { repeated += 1 }
  }

  repeated
}

// How many of the slot's minutes before `end` are in one of the others.
pub spec fn taken_before(slot: Slot, others: [Slot], end: Int) -> Int {
  range_list(slot.start, end).count(minute => {
    others.any(other => other.date == slot.date and other.start <= minute < other.end)
  })
}

// How many of a month's minutes before `end` are in at least one of its slots.
pub spec fn different_minutes(booked: [Slot], end: Int) -> Int {
  range_list(0, end).count(minute => booked.any(slot => has_minute(slot, minute)))
}

// Another slot in the same month adds just those of its minutes that aren't taken.
pub proof fn adds_what_is_new(earlier: [Slot], slot: Slot, end: Int) {
  require end >= 0
  require every other in earlier {
    other.date.year == slot.date.year and other.date.month == slot.date.month
  }

  spec reached = max(slot.start, min(slot.end, end - midnight_of(slot)))
  claim different_minutes(earlier + [slot], end)
    == different_minutes(earlier, end) + reached - slot.start - taken_before(slot, earlier, reached)

  if end > 0 { adds_what_is_new(earlier, slot, end - 1) }
}
