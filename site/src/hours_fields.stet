// The fields for a booking's date and hours, which the forms that offer and change one share.
import time
import ../../share/slots { Session, Slot }
import ./layout { Field }

// The fields' values so far. Each is none while it's blank.
pub data TypedHours { date: time.Date?, start: time.TimeOfDay?, end: time.TimeOfDay? }

pub fn TypedHours.new(slot: Slot) -> TypedHours {
  TypedHours { date: slot.date, start: slots.clock_at(slot.start), end: slots.clock_at(slot.end) }
}

pub fn TypedHours.slot(self) -> Slot? {
  (start, end) = (slots.minute_of(try @start), slots.minute_of(try @end))
  if start < end { Slot { date: try @date, start, end } } else { none }
}

pub view HoursFields(edit typed: TypedHours, today: time.Date) {
  <div class="fields">
    <Field label="Date" name="date" type="date" value={edit @typed.date} required/>
    <Field label="From" name="start" type="time" value={edit @typed.start} required/>
    <Field label="Until" name="end" type="time" value={edit @typed.end} required/>
  </div>
  <div class="segmented" role="group" aria-label="Usual hours">
    for session in Session.all {
      (start, end) = (slots.clock_at(session.start), slots.clock_at(session.end))
      <button
        type="button"
        aria-pressed={@typed.start == start and @typed.end == end}
        on.click={@typed = TypedHours { date: @typed.date, start, end }}
      >
        {session.label}
      </button>
    }
  </div>
  <label hidden={not (@typed.date is some(date) and date <= today)}>
    <input type="checkbox" name="is_already_worked"/>
    "These hours have already been worked"
  </label>
}
