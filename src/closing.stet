// Closing a month for payroll, which saves each substitute's payslip as it stands.
import calls { Seen }
import codec
import sha256
import time { YearMonth }
import server/backend { Now, Request, Staff, Tx, User }
import server/private_rows { Private }
import ./access
import ./access { Viewer }
import ./account
import ./names
import ./notices
import ./payroll
import ./payslip { Ledger, Payslip }
import ./register
import ./state { database, State }

pub type Refusal = not_over | closed | out_of_turn

// Returns why a month can't be closed now, or none if it can.
pub fn refusal(db: State, month: YearMonth, now: Moment) -> Refusal? {
  if db.is_closed(month) { return :closed }
  if month >= access.school_of(db).today(now).year_month() { return :not_over }
  if db.closed_through is none or db.is_first_open(month) { none } else { :out_of_turn }
}

table explain(refusal: Refusal) -> Str {
  :not_over    => "That month isn't over yet."
  :closed      => "That month is already closed."
  :out_of_turn => "Months close in order, and an earlier one is still open."
}

// What the office had in view. A first closing can take years of hours, so this has their digest.
pub data Version { month: YearMonth, digest: Text }

// `earlier` has the other months that have entries, which a first closing takes with it.
pub data Preview {
  version: Version,
  payees: List<Payee>,
  unanswered: Int,
  is_first: Bool,
  earlier: List<EarlierMonth>,
}

pub data Payee { key id: Text, name: Text, told_apart_by: Text?, to_pay: Int }
pub data EarlierMonth { key month: YearMonth, to_pay: Int }

// This is none if the month can't be closed now.
export query preview(staff: Staff, now: Now, request: Request, month: YearMonth) -> Preview? {
  (accounts, viewer) = (access.accounts(), access.viewer(User.of_staff(staff)))
  database.read(request, db => {
    if refusal(db, month, now) is not none { return none }

    (closing, namesakes) = (to_close(db, viewer, month), names.namesakes(db, accounts, viewer))
    var payees = List<Payee>(), unanswered = 0, earlier = Map<YearMonth, Int>()
    for (id, slips) in closing {
      for slip in slips {
        to_pay = slip.pay.to_pay
        if slip.month != month {
          earlier.get_or_insert(slip.month, 0) += to_pay
          continue
        }

        name = account.name_of(db, id)
        payees.push(Payee { id, name, told_apart_by: namesakes.get(id), to_pay })
        unanswered += slip.unanswered
      }
    }

    Preview {
      version: version_of(month, closing),
      payees: payees.sorted_by(payee => (payee.name, payee.told_apart_by else "")),
      unanswered,
      is_first: db.closed_through is none,
      earlier: earlier.keys().sorted().map(it => EarlierMonth { month: it, to_pay: earlier[it] }),
    }
  })
}

export mutation close(_: Staff, edit db: State, edit tx: Tx, seen: Seen<Version>) {
  (month, author) = (seen.value.month, access.author(tx))
  if refusal(db, month, tx.now) is some(reason) { fail calls.invalid(explain(reason)) }

  closing = to_close(db, author, month)
  seen.check_unchanged(version_of(month, closing), hours_changed)
  signature = register.signature(db, tx)
  for (id, slips) in closing {
    payslips = access.ledger(db, author, id).payslips + slips
    db.ledgers.put(id, Private(id, Ledger { payslips }))
    if slips.last() is some(slip) and slip.month == month {
      notices.tell_pay(db, edit tx, id, slip, signature)
    }
  }

  db.closings.insert(month.first_day(), signature)
  db.closed_through = month
}

const hours_changed =
  "Some hours have changed since you looked, so nothing was closed. Read them again."

// The payslips that closing this month would add, for each substitute who would get any.
fn to_close(db: State, viewer: Viewer, month: YearMonth) -> List<(Text, List<Payslip>)> {
  access.substitute_ids(db, viewer).filter_map(id => {
    theirs = access.bookings_of(db, viewer, id)
    slips = if db.closed_through is none {
      payroll.first_payslips(month, theirs)
    } else {
      [month].filter_map(it => payroll.next_payslip(it, theirs, access.ledger(db, viewer, id)))
    }

    if slips.is_empty() { none } else { (id, slips) }
  })
}

// This leaves out remarks, names and pencil, so that those don't stop a closing.
fn version_of(month: YearMonth, closing: [(Text, List<Payslip>)]) -> Version {
  var hours = sha256.Sha256()
  for (id, slips) in closing {
    for slip in slips {
      for due in slip.dues {
        hours.add("{id} {due.slot.date} {due.slot.start} {due.slot.end} {due.is_owed}\n")
      }

      for it in slip.adjustments { hours.add("{id} {it.month} {it.minutes}\n") }
    }
  }

  Version { month, digest: codec.hex(hours.digest()) }
}
