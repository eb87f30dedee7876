// Closing a month for payroll, which saves each substitute's payslip as it stands.
import calls { Seen }
import codec
import sha256
import time { YearMonth }
import server/backend { Now, Request, Staff, Tx, User }
import server/private_rows { Private }
import ./access
import ./access { Viewer }
import ./account
import ./month_rules { are_ledgers_sound, counted_for, is_balanced, minutes_due }
import ./names
import ./notices
import ./payroll
import ./payslip { Ledger, Payslip }
import ./register
import ./state { database, State }

pub type Refusal = not_over | closed | out_of_turn(first_open: YearMonth)

// Returns why a month can't be closed now, or none if it can.
pub fn refusal(db: State, month: YearMonth, now: Moment) -> Refusal? {
  claim if succeeds { (result is some(:closed)) == db.is_closed(month) }
  claim if succeeds and result is some(:out_of_turn(first)) {
    db.is_first_open(first) and first < month
  }

  if db.is_closed(month) { return :closed }
  if month >= access.school_of(db).today(now).year_month() { return :not_over }

  last = db.closed_through else return none
  if db.is_first_open(month) { return none }
  :out_of_turn(last.plus_months(1) else panic("a later month is open"))
}

table explain(refusal: Refusal) -> Str {
  :not_over       => "That month isn't over yet."
  :closed         => "That month is already closed."
  :out_of_turn(_) => "Months close in order, and an earlier one is still open."
}

// What the office had in view. A first closing can take years of hours, so this has their digest.
pub data Version { month: YearMonth, digest: Text }

// `earlier` has the other months that have entries, which a first closing takes with it.
pub data Preview {
  version: Version,
  payees: List<Payee>,
  unanswered: Int,
  is_first: Bool,
  earlier: List<EarlierMonth>,
}

pub data Payee { key id: Text, name: Text, told_apart_by: Text?, to_pay: Int }
pub data EarlierMonth { key month: YearMonth, to_pay: Int }

pub type Outlook = ready(Preview) | refused(Refusal)

export query preview(staff: Staff, now: Now, request: Request, month: YearMonth) -> Outlook {
  (accounts, viewer) = (access.accounts(), access.viewer(User.of_staff(staff)))
  database.read(request, db => {
    if refusal(db, month, now) is some(reason) { return Outlook.refused(reason) }

    (closing, namesakes) = (to_close(db, viewer, month), names.namesakes(db, accounts, viewer))
    var payees = List<Payee>(), unanswered = 0, earlier = Map<YearMonth, Int>()
    for id, slips in closing {
      for slip in slips {
        to_pay = slip.pay.to_pay
        if slip.month != month {
          earlier.get_or_insert(slip.month, 0) += to_pay
          continue
        }

        name = account.name_of(db, id)
        payees.push(Payee { id, name, told_apart_by: namesakes.get(id), to_pay })
        unanswered += slip.unanswered
      }
    }

    Outlook.ready(Preview {
      version: version_of(month, closing),
      payees: payees.sorted_by(payee => (payee.name, payee.told_apart_by else "")),
      unanswered,
      is_first: db.closed_through is none,
      earlier: earlier.keys().sorted().map(it => EarlierMonth { month: it, to_pay: earlier[it] }),
    })
  })
}

export mutation close(_: Staff, edit db: State, edit tx: Tx, seen: Seen<Version>) {
  claim if fails { identical(db, old db) } else { db.closed_through == seen.value.month }

  // No hour is paid twice or lost. The payslips count just what each closed month is due, and all
  // that they count is paid or carried forward.
  claim if succeeds and tx.role > 0 and (old db).is_in_order() and are_ledgers_sound(old db) {
    every id: Text { settles(old db, id, seen.value.month, db.payslips_of(id)) }
  }

  (month, author) = (seen.value.month, access.author(tx))
  if refusal(db, month, tx.now) is some(reason) { fail calls.invalid(explain(reason)) }

  prove if db.is_in_order() and are_ledgers_sound(db) and author.is_office {
    can_settle(db, author, month)
  }

  closing = to_close(db, author, month)
  seen.check_unchanged(version_of(month, closing), hours_changed)
  signature = register.signature(db, tx)
  for id, slips in closing {
    slip = slips.first_where(it => it.month == month) else continue
    notices.tell_pay(db, edit tx, id, slip, signature)
  }

  add_payslips(edit db, author, closing)
  db.closings.insert(month.first_day(), signature)
  db.closed_through = month
  prove every id: Text {
    identical(db.payslips_of(id), (old db).payslips_of(id) + (closing.get(id) else []))
  }
}

spec fn settles(db: State, id: Str, last: YearMonth, payslips: [Payslip]) -> Bool {
  opaque

  is_balanced(payslips) and every month: YearMonth {
    counted_for(month, payslips) == if month <= last { minutes_due(db, id, month) } else { 0 }
  }
}

fn add_payslips(edit db: State, author: Viewer, closing: Map<Text, List<Payslip>>) {
  claim identical(db, State { ..old db, ledgers: db.ledgers })
  claim every id: Text { has_added(old db, db, id, closing.get(id)) }

  for id, slips in closing {
    invariant identical(db, State { ..old db, ledgers: db.ledgers })
    invariant every it: Text {
      has_added(old db, db, it, if _rest.has(it) { none } else { closing.get(it) })
    }

    payslips = access.ledger(db, author, id).payslips + slips
    db.ledgers.put(id, Private(id, Ledger { payslips }))
  }
}

spec fn has_added(before: State, after: State, id: Str, added: List<Payslip>?) -> Bool {
  slips = added else return identical(after.ledgers.row(id), before.ledgers.row(id))
  after.ledgers.row(id)?.owner == id
    and identical(after.payslips_of(id), before.payslips_of(id) + slips)
}

const hours_changed = "Some hours have changed since you looked, or an entry has been replaced, corrected or marked a no-show, so nothing was closed. Read them again."

// The payslips that closing this month would add, by substitute.
fn to_close(db: State, viewer: Viewer, month: YearMonth) -> Map<Text, List<Payslip>> {
  claim every _, slips in result { slips.all(slip => is_closed_with(db, month, slip.month)) }
  claim if can_settle(db, viewer, month) {
    every id: Text {
      settles(db, id, month, db.payslips_of(id) + (result.get(id) else []))
    }
  }

  ids = access.substitute_ids(db, viewer)
  var closing = Map<Text, List<Payslip>>()
  for done, id in ids {
    invariant every _, slips in closing { slips.all(slip => is_closed_with(db, month, slip.month)) }
    invariant every it: Text { closing.has(it) == ids[..done].has(it) }
    invariant if can_settle(db, viewer, month) {
      every it, slips in closing { settles(db, it, month, db.payslips_of(it) + slips) }
    }

    closing[id] = payslips_to_add(db, viewer, id, month)
  }

  closing
}

fn payslips_to_add(db: State, viewer: Viewer, id: Str, month: YearMonth) -> List<Payslip> {
  claim result.all(slip => is_closed_with(db, month, slip.month))
  claim if can_settle(db, viewer, month) { settles(db, id, month, db.payslips_of(id) + result) }

  theirs = access.bookings_of(db, viewer, id)
  if db.closed_through is none { return payroll.first_payslips(month, theirs) }

  slip = payroll.next_payslip(month, theirs, access.ledger(db, viewer, id)) else return []
  [slip]
}

spec fn is_closed_with(db: State, month: YearMonth, other: YearMonth) -> Bool {
  other == month or (db.closed_through is none and other < month)
}

spec fn can_settle(db: State, viewer: Viewer, month: YearMonth) -> Bool {
  viewer.is_office
    and db.is_in_order()
    and are_ledgers_sound(db)
    and (db.closed_through is none or db.is_first_open(month))
}

// A note never changes, so it stands for its hours. This leaves out remarks, names and pencil, so
// that those don't stop a closing.
fn version_of(month: YearMonth, closing: Map<Text, List<Payslip>>) -> Version {
  var seen = sha256.Sha256()
  for id, slips in closing {
    for slip in slips {
      // A new field won't compile until it's listed here. The figures follow from the rest.
      Payslip {
        month: _,
        dues,
        no_shows,
        totals: _,
        unanswered: _,
        adjustments,
        pay: _,
        corrections,
      } = slip

      for due in dues { seen.add("{id} item {due.note.entry} {due.note.number}\n") }
      for note in no_shows { seen.add("{id} no-show {note.entry} {note.number}\n") }
      for note in corrections { seen.add("{id} corrected {note.entry} {note.number}\n") }
      for it in adjustments {
        seen.add("{id} adjusted {it.month} {it.minutes}\n")
        for note in it.notes { seen.add("{id} by {note.entry} {note.number}\n") }
      }
    }
  }

  Version { month, digest: codec.hex(seen.digest()) }
}
