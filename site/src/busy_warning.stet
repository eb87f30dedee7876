// What the forms say of a substitute who already has something at the hours that are being typed.
import ../../share/slots { Slot }
import ../../share/words
import ../../src/bookings { EntryId }
import ../../src/roster { Substitute }

pub type Availability = inked(Slot) | has_offer | free

pub fn availability(substitute: Substitute, wanted: Slot) -> Availability {
  if substitute.inked.first_where(it => it.overlaps(wanted)) is some(inked) { return :inked(inked) }
  if substitute.penciled.any(it => it.overlaps(wanted)) { :has_offer } else { :free }
}

pub view BusyWarning(changing: EntryId, slot: Slot) {
  live everyone = Server.roster.on_day(slot.date, changing)

  substitute = @everyone?.first_where(it => it.id == changing.substitute_id) else return
  who = words.person(substitute.name, substitute.told_apart_by)
  warning = match availability(substitute, slot) {
    :inked(inked) => "{who} is already inked {words.hours(inked)}."
    :has_offer => "{who} has another offer."
    :free => return
  }

  <div class="alert busy" role="status">{warning}</div>
}
