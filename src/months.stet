// A month's list, which has a statement of what each substitute is due.
import time { YearMonth }
import zone { Zone }
import server/backend { Now, Request, User }
import ../share/slots { Slot }
import ./access { Accounts, Viewer }
import ./account
import ./book_rules
import ./booking { Booking }
import ./bookings { EntryId }
import ./closing
import ./entries
import ./margin
import ./month_rules { is_due, is_in, minutes_due }
import ./names
import ./payroll
import ./payslip { Payslip }
import ./state { BookingKey, database, State }
import ./statement { Statement, statement_for }
import ./statement_rules {
  are_among, closed_payslip, has_nobody_twice, has_row_paying, has_rows, has_statement_for,
  is_as_saved, shows_what_is_due, shows_what_was_closed, tell_only_of,
}

pub data Month { month: YearMonth, statements: List<Statement>, closed: Closed?, may_close: Bool }

// `name` is as it was signed.
pub data Closed { name: Text, name_now: Text, at: Text }

// With no month this is the current one. A substitute gets only their own statement.
export query statements(user: User, now: Now, request: Request, chosen: YearMonth?) -> Month {
  claim if succeeds { statements_in(_, _, user, now, chosen) returned result }

  accounts = access.accounts()
  database.read(request, db => statements_in(db, accounts, user, now, chosen))
}

fn statements_in(
  db: State,
  accounts: Accounts,
  user: User,
  now: Moment,
  chosen: YearMonth?,
) -> Month {
  claim succeeds == (db.school is not none)
  claim if succeeds and chosen is some(asked) { result.month == asked }

  claim if succeeds {
    if db.is_closed(result.month) {
      shows_what_was_closed(db, user, result.month, result.statements)
    } else if db.is_in_order() {
      shows_what_is_due(db, user, result.month, result.statements)
    }
  }

  claim if succeeds { has_nobody_twice(result.statements) }
  claim if succeeds and user.role == 0 { tell_only_of(result.statements, user.id) }

  (viewer, here) = (access.viewer(user), access.school_of(db).time_zone())
  month = chosen else here.to_local(now).date.year_month()
  listed = if db.is_closed(month) {
    closed_statements(db, accounts, user, month, here)
  } else {
    open_statements(db, accounts, user, month, now, here)
  }

  Month {
    month,
    statements: listed.sorted_by(it => (it.name, it.email else "")),
    closed: closing_of(db, month, here),
    may_close: viewer.is_office and closing.refusal(db, month, now) is none,
  }
}

fn closing_of(db: State, month: YearMonth, here: Zone) -> Closed? {
  signed = try db.closings.all().from(month.first_day()).limit(1).values().first()
  Closed {
    name: signed.name,
    name_now: account.name_of(db, signed.author_id),
    at: margin.full_stamp(signed.at, here),
  }
}

// A closed month is read from the ledgers, whatever has since been written on its days.
fn closed_statements(
  db: State,
  accounts: Accounts,
  user: User,
  month: YearMonth,
  here: Zone,
) -> List<Statement> {
  claim shows_what_was_closed(db, user, month, result) and has_nobody_twice(result)
  claim if user.role == 0 { tell_only_of(result, user.id) }

  viewer = access.viewer(user)
  (ids, namesakes) = (access.substitute_ids(db, viewer), names.namesakes(db, accounts, viewer))
  var found = List<Statement>()
  for done, id in ids {
    invariant are_among(found, ids[..done])
    invariant every it in found { is_as_saved(db, month, it) }
    invariant every it in ids[..done] {
      closed_payslip(db, it, month) is none or has_statement_for(found, it)
    }

    payslips = access.ledger(db, viewer, id).payslips
    slip = payslips.first_where(it => it.month == month) else continue
    found.push(statement_for(db, accounts, namesakes, viewer, id, slip, here))
  }

  found
}

// An open month is worked out from the bookings as they stand.
fn open_statements(
  db: State,
  accounts: Accounts,
  user: User,
  month: YearMonth,
  now: Moment,
  here: Zone,
) -> List<Statement> {
  claim if db.is_in_order() { shows_what_is_due(db, user, month, result) }
  claim has_nobody_twice(result)
  claim if user.role == 0 { tell_only_of(result, user.id) }

  (viewer, rows) = (access.viewer(user), rows_for(db, user, month))
  (ids, namesakes) = (access.substitute_ids(db, viewer), names.namesakes(db, accounts, viewer))
  var found = List<Statement>()
  for done, id in ids {
    invariant are_among(found, ids[..done])
    invariant every it in ids[..done] {
      every slot: Slot {
        if db.is_in_order() and is_due(db, it, month, slot) { has_statement_for(found, it) }
      }
    }

    slip = open_payslip(db, viewer, id, month, rows) else continue
    member = accounts.get(viewer, id)
    stranded = rows
      .filter(((key, saved)) => key.0 == id and entries.is_stranded(saved, member, now, here))
      .map(((key, _)) => EntryId(key))
    statement = statement_for(db, accounts, namesakes, viewer, id, slip, here)
    found.push(Statement { ..statement, stranded })
  }

  found
}

// This is none if they aren't on the month's list.
fn open_payslip(
  db: State,
  viewer: Viewer,
  id: Str,
  month: YearMonth,
  rows: [(BookingKey, Booking)],
) -> Payslip? {
  spec is_known =
    db.is_in_order() and (viewer.is_office or viewer.id == id) and has_rows(db, id, month, rows)
  claim if is_known {
    if result is some(slip) {
      slip.totals.total == minutes_due(db, id, month)
        and month_rules.is_netted(slip.totals.total, slip.pay)
        and every slot: Slot {
          payroll.lists(slip.dues, slot) == is_due(db, id, month, slot)
        }
    } else {
      every slot: Slot { not is_due(db, id, month, slot) }
    }
  }

  if db.is_first_open(month) {
    payroll.next_payslip(month, access.bookings_of(db, viewer, id), access.ledger(db, viewer, id))
  } else {
    theirs = rows.filter(((key, _)) => key.0 == id)
    prove if is_known { month_rules.has_the_month(db, id, month, theirs) }
    prove if is_known {
      month_rules.minutes_in(month, theirs) == minutes_due(db, id, month)
    } by {
      month_rules.has_the_minutes(db, id, month, theirs)
    }

    payroll.payslip_for(month, theirs)
  }
}

fn rows_for(db: State, user: User, month: YearMonth) -> List<(BookingKey, Booking)> {
  claim if db.is_in_order() {
    every row in result {
      book_rules.is_in_order(row.1) and (user.role > 0 or row.0.0 == user.id)
    }
  }

  claim if db.is_in_order() {
    every id: Text {
      every slot: Slot {
        if (user.role > 0 or id == user.id) and is_in(month, slot) {
          is_due(db, id, month, slot) == has_row_paying(result, id, slot)
        }
      }
    }
  }

  access.bookings_between(db, access.viewer(user), month.first_day(), month.last_day())
}
