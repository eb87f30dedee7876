// A month's list, which has a statement of what each substitute is due.
import time
import zone
import server/backend { Now, Request, User }
import server/members { Member }
import ../share/slots { Slot }
import ./access { Accounts, Viewer }
import ./account
import ./book_rules
import ./booking { Booking }
import ./bookings { EntryId }
import ./closing
import ./entries
import ./margin
import ./month_rules { is_due, is_in, minutes_due }
import ./names
import ./payroll
import ./payslip { Payslip }
import ./state { BookingKey, database, State }
import ./statement { Statement, statement_for }
import ./statement_rules { closed_payslip, has_covers, has_row_paying, has_rows, is_right, shows }

pub data Month {
  month: time.YearMonth,
  statements: List<Statement>,
  closed: Closed?,
  may_close: Bool,
}

// `name` is as it was signed.
pub data Closed { name: Text, name_now: Text, at: Text }

// With no month this is the current one. A substitute gets only their own statement.
export query statements(user: User, now: Now, request: Request, chosen: time.YearMonth?) -> Month {
  claim if succeeds { statements_in(_, _, user, now, chosen) returned result }

  accounts = access.accounts()
  database.read(request, db => statements_in(db, accounts, user, now, chosen))
}

fn statements_in(
  db: State,
  accounts: Accounts,
  user: User,
  now: Moment,
  chosen: time.YearMonth?,
) -> Month {
  claim succeeds == (db.school is not none)
  claim if succeeds and chosen is some(asked) { result.month == asked }

  claim if succeeds and db.is_in_order() and not db.is_closed(result.month) {
    every statement in result.statements { is_right(db, result.month, statement) }
  }

  // A closed month shows just the payslips that its closing saved.
  claim if succeeds and db.is_closed(result.month) {
    every statement in result.statements {
      closed_payslip(db, statement.substitute_id, result.month) is some(slip)
        and shows(statement, slip)
        and has_covers(db, statement, slip)
    }
  }

  claim if succeeds and db.is_closed(result.month) {
    every id: Text {
      if (user.role > 0 or id == user.id) and closed_payslip(db, id, result.month) is not none {
        result.statements.any(statement => statement.substitute_id == id)
      }
    }
  }

  // Nobody who is due anything is left off the office's list, or goes without their own statement.
  claim if succeeds and db.is_in_order() and not db.is_closed(result.month) {
    every id: Text {
      every slot: Slot {
        if (user.role > 0 or id == user.id) and is_due(db, id, result.month, slot) {
          result.statements.any(statement => statement.substitute_id == id)
        }
      }
    }
  }

  // Nobody is on the list twice.
  claim if succeeds {
    every id: Text {
      result.statements.count(statement => statement.substitute_id == id) <= 1
    }
  }

  // A substitute never gets another's.
  claim if succeeds and db.is_in_order() and user.role == 0 {
    every statement in result.statements { statement.substitute_id == user.id }
  }

  // A substitute is told no address, and not whether they have a namesake.
  claim if succeeds and user.role == 0 {
    every statement in result.statements {
      statement.email is none and statement.told_apart_by is none
    }
  }

  here = access.school_of(db).time_zone()
  month = chosen else here.to_local(now).date.year_month()

  // A closed month is read from the ledgers, whatever has since been written on its days.
  rows = if db.is_closed(month) { [] } else { rows_for(db, user, month) }
  viewer = access.viewer(user)
  namesakes = names.namesakes(db, accounts, viewer)

  ids = access.substitute_ids(db, viewer)
  var found = List<Statement>()
  for done, substitute_id in ids {
    invariant every id: Text {
      found.count(it => it.substitute_id == id) <= ids[..done].count(it => it == id)
    }

    invariant every it in found {
      if db.is_closed(month) {
        closed_payslip(db, it.substitute_id, month) is some(saved)
          and shows(it, saved)
          and has_covers(db, it, saved)
      } else if db.is_in_order() {
        is_right(db, month, it)
      }
    }

    invariant every id in ids[..done] {
      if db.is_closed(month) and closed_payslip(db, id, month) is not none {
        found.any(it => it.substitute_id == id)
      }
    }

    invariant every id in ids[..done] {
      every slot: Slot {
        if db.is_in_order() and not db.is_closed(month) and is_due(db, id, month, slot) {
          found.any(it => it.substitute_id == id)
        }
      }
    }

    slip = payslip_of(db, viewer, substitute_id, month, rows) else continue
    statement = statement_for(db, viewer, substitute_id, slip, here)
    member = accounts.get(viewer, substitute_id)
    found.push(with_account(statement, member, namesakes, rows, now, here))
  }

  Month {
    month,
    statements: found.sorted_by(it => (it.name, it.email else "")),
    closed: closing_of(db, month, here),
    may_close: viewer.is_office and closing.refusal(db, month, now) is none,
  }
}

fn closing_of(db: State, month: time.YearMonth, here: zone.Zone) -> Closed? {
  signed = try db.closings.all().from(month.first_day()).limit(1).values().first()
  Closed {
    name: signed.name,
    name_now: account.name_of(db, signed.author_id),
    at: margin.full_stamp(signed.at, here),
  }
}

// This is none if they aren't on the month's list.
fn payslip_of(
  db: State,
  viewer: Viewer,
  id: Str,
  month: time.YearMonth,
  rows: [(BookingKey, Booking)],
) -> Payslip? {
  spec is_known =
    db.is_in_order() and (viewer.is_office or viewer.id == id) and has_rows(db, id, month, rows)
  claim if db.is_closed(month) { identical(result, closed_payslip(db, id, month)) }
  claim if is_known and not db.is_closed(month) {
    if result is some(slip) {
      slip.totals.total == minutes_due(db, id, month)
        and month_rules.is_netted(slip.totals.total, slip.pay)
        and every slot: Slot {
          payroll.lists(slip.dues, slot) == is_due(db, id, month, slot)
        }
    } else {
      every slot: Slot { not is_due(db, id, month, slot) }
    }
  }

  if db.is_closed(month) {
    access.ledger(db, viewer, id).payslips.first_where(slip => slip.month == month)
  } else if db.is_first_open(month) {
    payroll.next_payslip(month, access.bookings_of(db, viewer, id), access.ledger(db, viewer, id))
  } else {
    theirs = rows.filter(((key, _)) => key.0 == id)
    prove if is_known { month_rules.has_the_month(db, id, month, theirs) }
    prove if is_known {
      month_rules.minutes_in(month, theirs) == minutes_due(db, id, month)
    } by {
      month_rules.has_the_minutes(db, id, month, theirs)
    }

    payroll.payslip_for(month, theirs)
  }
}

// Adds what only the office is told. For anyone else, there's no `member`.
fn with_account(
  statement: Statement,
  member: Member?,
  namesakes: Map<Text, Text>,
  rows: [(BookingKey, Booking)],
  now: Moment,
  here: zone.Zone,
) -> Statement {
  claim identical(result, Statement {
    ..statement,
    stranded: result.stranded,
    email: result.email,
    told_apart_by: result.told_apart_by,
  })

  claim if member is none { identical(result, statement) }

  (id, email) = (statement.substitute_id, member?.name else return statement)
  stranded = rows
    .filter(((key, saved)) => key.0 == id and entries.is_stranded(saved, member, now, here))
    .map(((key, _)) => EntryId(key))
  Statement { ..statement, stranded, email, told_apart_by: namesakes.get(id) }
}

fn rows_for(db: State, user: User, month: time.YearMonth) -> List<(BookingKey, Booking)> {
  claim if db.is_in_order() {
    every row in result {
      book_rules.is_in_order(row.1) and (user.role > 0 or row.0.0 == user.id)
    }
  }

  claim if db.is_in_order() {
    every id: Text {
      every slot: Slot {
        if (user.role > 0 or id == user.id) and is_in(month, slot) {
          is_due(db, id, month, slot) == has_row_paying(result, id, slot)
        }
      }
    }
  }

  access.bookings_between(db, access.viewer(user), month.first_day(), month.last_day())
}
