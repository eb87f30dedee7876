// Adding up hours that may overlap, as they do when owed hours are booked again.
import ../share/slots { Slot }

// Returns how many of a slot's minutes are already in one of the `earlier` ones.
pub fn overlap(slot: Slot, earlier: [Slot]) -> Int {
  claim 0 <= result <= slot.minutes()

  // Nothing is taken off hours that overlap no others.
  claim if earlier.all(other => not other.overlaps(slot)) { result == 0 }

  // Hours that have been counted aren't counted again.
  claim every other in earlier {
    if other.overlaps(slot) {
      result >= min(slot.end, other.end) - max(slot.start, other.start)
    }
  }

  var repeated = 0
  for minute in slot.start..slot.end {
    invariant 0 <= repeated <= minute - slot.start
    invariant if earlier.all(other => not other.overlaps(slot)) { repeated == 0 }
    invariant every other in earlier {
      if other.overlaps(slot) {
        repeated >= min(minute, other.end) - max(slot.start, other.start)
      }
    }

    if earlier.any(other => other.covers(slot.date, minute)) { repeated += 1 }
  }

  repeated
}
