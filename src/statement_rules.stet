// What a month's statements have to show. These definitions check the code in months.stet and
// statement.stet, so they deliberately call none of it.
import time { YearMonth }
import server/backend { User }
import ../share/slots { Slot }
import ./booking { Booking }
import ./month_rules { is_due, is_in, minutes_due, pays_for }
import ./payslip { Due, NoteId, Payslip }
import ./state { BookingKey, State }
import ./statement { Citation, Item, Statement }

// A closed month shows just the payslips that its closing saved, and each that the user may see.
pub spec fn shows_what_was_closed(
  db: State,
  user: User,
  month: YearMonth,
  statements: [Statement],
) -> Bool {
  are_as_saved = every statement in statements { is_as_saved(db, month, statement) }
  are_as_saved and every id: Text {
    if (user.role > 0 or id == user.id) and closed_payslip(db, id, month) is not none {
      has_statement_for(statements, id)
    }
  }
}

// In an open month, nobody who is due anything is left off the office's list, or goes without their
// own statement.
pub spec fn shows_what_is_due(
  db: State,
  user: User,
  month: YearMonth,
  statements: [Statement],
) -> Bool {
  are_right = every statement in statements { is_right(db, month, statement) }
  are_right and every id: Text {
    every slot: Slot {
      if (user.role > 0 or id == user.id) and is_due(db, id, month, slot) {
        has_statement_for(statements, id)
      }
    }
  }
}

pub spec fn has_statement_for(statements: [Statement], id: Str) -> Bool {
  statements.any(statement => statement.substitute_id == id)
}

pub spec fn has_nobody_twice(statements: [Statement]) -> Bool {
  every id: Text {
    statements.count(statement => statement.substitute_id == id) <= 1
  }
}

// Nobody has more statements than places in this list.
pub spec fn are_among(statements: [Statement], ids: [Text]) -> Bool {
  every id: Text {
    statements.count(statement => statement.substitute_id == id) <= ids.count(it => it == id)
  }
}

// A substitute never gets another's. They're told no address, and not whether they have a namesake.
pub spec fn tell_only_of(statements: [Statement], id: Str) -> Bool {
  every statement in statements {
    statement.substitute_id == id and statement.email is none and statement.told_apart_by is none
  }
}

// A statement lists just the hours that are due, and its total is how many minutes they cover.
spec fn is_right(db: State, month: YearMonth, statement: Statement) -> Bool {
  id = statement.substitute_id
  statement.totals.total == minutes_due(db, id, month)
    and month_rules.is_netted(statement.totals.total, statement.pay)
    and every slot: Slot {
      has_item_for(statement.items, slot) == is_due(db, id, month, slot)
    }
}

pub spec fn has_item_for(items: [Item], slot: Slot) -> Bool {
  items.any(item => item.cited.slot == slot)
}

pub spec fn is_as_saved(db: State, month: YearMonth, statement: Statement) -> Bool {
  slip = closed_payslip(db, statement.substitute_id, month) else return false
  shows(statement, slip) and has_covers(db, statement, slip)
}

pub spec fn closed_payslip(db: State, id: Str, month: YearMonth) -> Payslip? {
  db.payslips_of(id).first_where(slip => slip.month == month)
}

pub spec fn shows(statement: Statement, slip: Payslip) -> Bool {
  statement.totals == slip.totals
    and statement.pay == slip.pay
    and statement.unanswered == slip.unanswered
    and statement.items.map(item => due_shown_by(item)) == slip.dues
    and statement.no_shows.map(cited => note_cited_by(cited)) == slip.no_shows
    and statement.adjustments.map(it => (it.month, it.minutes))
      == slip.adjustments.map(it => (it.month, it.minutes))
}

// Each teacher and class is as it stood at a note that the payslip names, which no later note
// changes.
pub spec fn has_covers(db: State, statement: Statement, slip: Payslip) -> Bool {
  opaque

  statement.items.all(item => is_cover_on(db, slip, item.cited))
    and statement.no_shows.all(cited => is_cover_on(db, slip, cited))
    and statement.adjustments.all(line => line.notes.all(cited => is_cover_on(db, slip, cited)))
}

// `cover_at` would panic below zero, and the prover has to know that it doesn't.
pub spec fn is_cover_on(db: State, slip: Payslip, cited: Citation) -> Bool {
  number = slip.cover_note(cited.id.number)
  number >= 0 and db.booking_at(cited.id.key())?.cover_at(number) == cited.cover
}

spec fn due_shown_by(item: Item) -> Due {
  Due {
    note: note_cited_by(item.cited),
    slot: item.cited.slot,
    is_owed: item.is_owed,
    overlap: item.overlap,
  }
}

pub spec fn note_cited_by(cited: Citation) -> NoteId {
  NoteId { entry: cited.id.number, number: cited.note.number }
}

// Whether these rows, which may be anyone's, have just what this substitute is due for the month.
pub spec fn has_rows(db: State, id: Str, month: YearMonth, rows: [(BookingKey, Booking)]) -> Bool {
  month_rules.are_in_order(rows) and every slot: Slot {
    if is_in(month, slot) {
      is_due(db, id, month, slot) == has_row_paying(rows, id, slot)
    }
  }
}

pub spec fn has_row_paying(rows: [(BookingKey, Booking)], substitute_id: Str, slot: Slot) -> Bool {
  rows.any(row => row.0.0 == substitute_id and pays_for(row.1, slot))
}
