// A booking's history as the page draws it: a line for each wording, with its notes beside it.
import zone
import ../share/slots { Slot }
import ../share/words
import ./account
import ./booking { Act, Booking, Cover, Note }
import ./state { BookingKey, State }

pub data Line {
  slot: Slot,
  was_inked: Bool = false,
  is_struck: Bool = false,
  is_owed: Bool = false,
  notes: List<MarginNote> = [],
}

// `number` counts from 1. Only a note that calls off inked hours has a verdict, and only an
// acceptance has `accepted_for`, which is the teacher and class as they then stood.
//
// `name` is as it was signed. The head can give anyone any name, so that alone doesn't say who
// wrote the note, and `name_now` and `is_by_office` go by the author's account.
pub data MarginNote {
  key number: Int,
  act: Act,
  name: Text,
  name_now: Text,
  is_by_office: Bool,
  at: Text,
  remark: Text,
  verdict: Verdict?,
  correction: Correction?,
  accepted_for: Cover?,
}

pub data Correction { before: Cover, after: Cover }

// `distance` is how far the note was from the cutoff, as in "2 h after".
pub data Verdict { is_late: Bool, distance: Text, cutoff: Text }

pub fn lines(db: State, key: BookingKey, saved: Booking, here: zone.Zone) -> List<Line> {
  var drawn = List<Line>()
  for index, note in saved.notes() {
    if note.act is :changed | :canceled | :declined | :withdrew | :marked_no_show | :overruled {
      edit struck = drawn[drawn.size - 1]
      struck.is_struck = true
      struck.is_owed = note.owed is not none
    }

    if note.act is :offered | :changed { drawn.push(Line { slot: note.wording.slot }) }

    edit line = drawn[drawn.size - 1]
    if note.act is :accepted { line.was_inked = true }
    line.notes.push(note_at(db, key, saved, index + 1, here))
  }

  drawn
}

pub fn note_at(
  db: State,
  key: BookingKey,
  saved: Booking,
  number: Int,
  here: zone.Zone,
) -> MarginNote {
  note = saved.note(number)
  MarginNote {
    number,
    act: note.act,
    name: note.signature.name,
    name_now: account.name_of(db, note.signature.author_id),
    is_by_office: note.signature.author_id != key.0,
    at: full_stamp(note.signature.at, here),
    remark: note.remark,
    verdict: if number > 1 { verdict(saved.note(number - 1), note, here) } else { none },
    correction: note.corrected_to.map(after => Correction {
      before: saved.cover_at(number - 1),
      after,
    }),
    accepted_for: if note.act is :accepted { saved.cover_at(number) } else { none },
  }
}

fn verdict(previous: Note, note: Note, here: zone.Zone) -> Verdict? {
  if previous.standing is not :inked or note.act is not :changed | :canceled { return none }

  (at, cutoff) = (note.signature.at, previous.wording.cutoff)
  is_late = note.owed is not none
  distance = if is_late { "{roughly(at - cutoff)} after" } else { "{roughly(cutoff - at)} before" }
  Verdict { is_late, distance, cutoff: stamp(cutoff, here) }
}

fn roughly(gap: Duration) -> Text {
  if gap < 1m { return "less than a minute" }
  if gap < 48h { words.length(gap.ms() / 60_000) } else { "{gap.ms() / 86_400_000} days" }
}

pub fn stamp(at: Moment, here: zone.Zone) -> Text {
  local = here.to_local(at)
  "{words.day(local.date)}, {words.clock(slots.minute_of(local.time))}"
}

// A note can be written at any time, so this has the year. In the hour that comes twice when the
// clocks go back, it also says which, as in "EDT".
pub fn full_stamp(at: Moment, here: zone.Zone) -> Text {
  local = here.to_local(at)
  clock = words.clock(slots.minute_of(local.time))
  which = if here.to_moment(local) is :ambiguous(..) { " {here.offset_at(at).name}" } else { "" }
  "{words.day(local.date)}, {local.date.year}, {clock}{which}"
}

expect [59s, 61m, 71h].map(gap => roughly(gap)) == ["less than a minute", "1 h 1 min", "2 days"]
