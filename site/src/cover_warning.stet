// Warns the office that a teacher already has cover for the hours that it's typing.
import ../../share/slots { Slot }
import ../../share/words
import ../../src/bookings { EntryId }
import ../../src/roster
import ./entry { DisabledMark }

pub view CoverWarning(teacher: Text, slot: Slot, changing: EntryId? = none) {
  live others = Server.roster.other_cover(teacher, slot, changing)

  if @others is some(others) and not others.is_empty() {
    <div class="alert other-cover" role="status">
      <b>"This teacher's class would be booked twice."</b>
      for other in others {
        who = words.person(other.name, other.told_apart_by)
        medium = if other.is_inked { "ink" } else { "pencil" }
        <p>
          "{who} is in {medium} from {words.clock(other.slot.start)} to {words.clock(other.slot.end)}."
          if other.is_stranded { " " <DisabledMark/> }
        </p>
      }
    </div>
  }
}
