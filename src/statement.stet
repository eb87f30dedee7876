// One substitute's month as it's shown: their payslip, with the margin note behind every figure.
import time
import zone { Zone }
import ../share/slots { Slot }
import ./access { Accounts, Viewer }
import ./account
import ./booking { Cover }
import ./bookings { EntryId }
import ./margin { MarginNote }
import ./payroll
import ./payslip { NoteId, Pay, Payslip, Totals }
import ./state { BookingKey, State }
import ./statement_rules { has_covers, has_item_for, is_cover_on, note_cited_by, shows }

// `unanswered` is how many of their entries are still in pencil, and so aren't counted. Only the
// office gets the rest. `stranded` has the entries that count on them though they're disabled, and
// `told_apart_by` is their address again, if another substitute has their name.
pub data Statement {
  key substitute_id: Text,
  name: Text,
  items: List<Item>,
  no_shows: List<Citation>,
  totals: Totals,
  adjustments: List<AdjustmentLine>,
  pay: Pay,
  unanswered: Int,
  stranded: List<EntryId> = [],
  email: Text?,
  told_apart_by: Text?,
}

// A margin note, and the hours that it inked, left owed or ended.
pub data Citation { id: EntryId, cover: Cover, slot: Slot, note: MarginNote }

// Hours that count. `overlap` is how many of their minutes another item has counted.
pub data Item { cited: Citation, is_owed: Bool, overlap: Int }

// What a closed month has gained or lost, and the notes behind that.
pub data AdjustmentLine { key month: time.YearMonth, minutes: Int, notes: List<Citation> }

pub fn statement_for(
  db: State,
  accounts: Accounts,
  namesakes: Map<Text, Text>,
  viewer: Viewer,
  substitute_id: Str,
  slip: Payslip,
  here: Zone,
) -> Statement {
  claim result.substitute_id == substitute_id and shows(result, slip)
  claim has_covers(db, result, slip)
  claim viewer.is_office or result.email is none
  claim result.told_apart_by == namesakes.get(substitute_id)
  claim every slot: Slot {
    has_item_for(result.items, slot) == payroll.lists(slip.dues, slot)
  }

  Statement {
    substitute_id,
    name: account.name_of(db, substitute_id),
    items: slip.dues.map(due => Item {
      cited: cite(db, viewer, substitute_id, slip, due.note, here, counted: due.slot),
      is_owed: due.is_owed,
      overlap: due.overlap,
    }),
    no_shows: slip.no_shows.map(note => cite(db, viewer, substitute_id, slip, note, here)),
    totals: slip.totals,
    adjustments: slip.adjustments.map(it => AdjustmentLine {
      month: it.month,
      minutes: it.minutes,
      notes: it.notes.map(note => cite(db, viewer, substitute_id, slip, note, here)),
    }),
    pay: slip.pay,
    unanswered: slip.unanswered,
    email: accounts.get(viewer, substitute_id)?.name,
    told_apart_by: namesakes.get(substitute_id),
  }
}

// The teacher and class go by the payslip, so a later correction doesn't change a closed month. So
// do the hours, if it has `counted` any for this note.
fn cite(
  db: State,
  viewer: Viewer,
  substitute_id: Str,
  slip: Payslip,
  id: NoteId,
  here: Zone,
  counted: Slot? = none,
) -> Citation {
  claim result.id.substitute_id == substitute_id and note_cited_by(result) == id
  claim is_cover_on(db, slip, result)
  claim if counted is some(slot) { result.slot == slot }

  key: BookingKey = (substitute_id, id.entry)
  saved = access.booking(db, viewer, key) catch _ { panic("a booking is never removed") }
  Citation {
    id: EntryId(key),
    cover: saved.cover_at(slip.cover_note(id.entry)),
    slot: counted else saved.slot_decided_by(id.number),
    note: margin.note_at(db, key, saved, id.number, here),
  }
}
