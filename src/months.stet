// What each substitute is due for a month, with the margin note behind every figure.
import time
import zone
import server/backend { Now, Request, User }
import server/members { Member }
import ../share/slots { Slot }
import ./access { Accounts }
import ./account
import ./book_rules
import ./booking { Booking, Cover }
import ./bookings { EntryId }
import ./entries
import ./margin { MarginNote }
import ./month_rules { is_due, is_in, minutes_due, most_minutes, pays_for }
import ./names
import ./state { BookingKey, database, State }
import ./tally

pub data Month { month: time.YearMonth, statements: List<Statement> }

// `unanswered` is how many of their entries are still in pencil, and so aren't counted. Only the
// office gets the rest. `stranded` has the entries that count on them though they're disabled, and
// `told_apart_by` is their address again, if another substitute has their name.
pub data Statement {
  key substitute_id: Text,
  name: Text,
  items: List<Item>,
  totals: Totals,
  unanswered: Int,
  stranded: List<EntryId> = [],
  email: Text? = none,
  told_apart_by: Text? = none,
}

// Hours that count, and the note that inked them or left them owed. `overlap` is how many of their
// minutes another item has counted.
pub data Item {
  id: EntryId,
  cover: Cover,
  slot: Slot,
  is_owed: Bool,
  note: MarginNote,
  overlap: Int = 0,
}

// These are in minutes.
pub data Totals { inked: Int, owed: Int, overlap: Int, total: Int }

// With no month this is the current one. A substitute gets only their own statement.
export query statements(user: User, now: Now, request: Request, chosen: time.YearMonth?) -> Month {
  claim if succeeds { statements_in(_, _, user, now, chosen) returned result }

  accounts = access.accounts()
  database.read(request, db => statements_in(db, accounts, user, now, chosen))
}

fn statements_in(
  db: State,
  accounts: Accounts,
  user: User,
  now: Moment,
  chosen: time.YearMonth?,
) -> Month {
  claim succeeds == (db.school is not none)
  claim if succeeds and chosen is some(asked) { result.month == asked }

  claim if succeeds and db.is_in_order() {
    every statement in result.statements { is_right(db, result.month, statement) }
  }

  // Nobody who is due anything is left off the office's list, or goes without their own statement.
  claim if succeeds and db.is_in_order() {
    every id: Text {
      every slot: Slot {
        if (user.role > 0 or id == user.id) and is_due(db, id, result.month, slot) {
          result.statements.any(statement => statement.substitute_id == id)
        }
      }
    }
  }

  // Nobody is on the list twice.
  claim if succeeds {
    every id: Text {
      result.statements.count(statement => statement.substitute_id == id) <= 1
    }
  }

  // A substitute never gets another's.
  claim if succeeds and db.is_in_order() and user.role == 0 {
    every statement in result.statements { statement.substitute_id == user.id }
  }

  // A substitute is told no address, and not whether they have a namesake.
  claim if succeeds and user.role == 0 {
    every statement in result.statements {
      statement.email is none and statement.told_apart_by is none
    }
  }

  here = access.school_of(db).time_zone()
  month = chosen else here.to_local(now).date.year_month()
  rows = rows_for(db, user, month)
  viewer = access.viewer(user)
  namesakes = names.namesakes(db, accounts, viewer)

  var found = List<Statement>()
  for substitute_id in Set.of(rows.map(((key, _)) => key.0)) {
    statement = statement_for(db, substitute_id, month, rows, here)
    member = accounts.get(viewer, substitute_id)
    found.push(with_account(statement, member, namesakes, rows, now, here))
  }

  Month { month, statements: found.sorted_by(it => (it.name, it.email else "")) }
}

// Adds what only the office is told. For anyone else, there's no `member`.
fn with_account(
  statement: Statement,
  member: Member?,
  namesakes: Map<Text, Text>,
  rows: [(BookingKey, Booking)],
  now: Moment,
  here: zone.Zone,
) -> Statement {
  claim result.substitute_id == statement.substitute_id
  claim identical(result.items, statement.items) and result.totals == statement.totals
  claim if member is none { identical(result, statement) }

  (id, email) = (statement.substitute_id, member?.name else return statement)
  stranded = rows
    .filter(((key, saved)) => key.0 == id and entries.is_stranded(saved, member, now, here))
    .map(((key, _)) => EntryId(key))
  Statement { ..statement, stranded, email, told_apart_by: namesakes.get(id) }
}

// A statement lists just the hours that are due, and its total is how many minutes they cover.
spec fn is_right(db: State, month: time.YearMonth, statement: Statement) -> Bool {
  id = statement.substitute_id
  statement.totals.total == minutes_due(db, id, month)
    and every slot: Slot { lists(statement.items, slot) == is_due(db, id, month, slot) }
}

fn rows_for(db: State, user: User, month: time.YearMonth) -> List<(BookingKey, Booking)> {
  claim if db.is_in_order() {
    every row in result {
      book_rules.is_in_order(row.1) and (user.role > 0 or row.0.0 == user.id)
    }
  }

  claim if db.is_in_order() {
    every id: Text {
      every slot: Slot {
        if (user.role > 0 or id == user.id) and is_in(month, slot) {
          is_due(db, id, month, slot) == is_paid_by(result, id, slot)
        }
      }
    }
  }

  access.bookings_between(db, access.viewer(user), month.first_day(), month.last_day())
}

fn statement_for(
  db: State,
  substitute_id: Str,
  month: time.YearMonth,
  rows: [(BookingKey, Booking)],
  here: zone.Zone,
) -> Statement {
  spec has_the_month = rows.all(row => book_rules.is_in_order(row.1)) and every slot: Slot {
    if is_in(month, slot) {
      is_due(db, substitute_id, month, slot) == is_paid_by(rows, substitute_id, slot)
    }
  }

  claim result.substitute_id == substitute_id
  claim result.email is none and result.told_apart_by is none
  claim if has_the_month { is_right(db, month, result) }

  theirs = rows.filter(((key, _)) => key.0 == substitute_id)
  all_items = items_of_each(db, theirs, here)
  items = with_overlaps(all_items.filter(item => item.slot.date.year_month() == month))
  prove if has_the_month {
    every slot: Slot {
      lists(all_items, slot) == is_paid_by(rows, substitute_id, slot)
    }
  }

  prove if has_the_month {
    every slot: Slot { lists(items, slot) == is_due(db, substitute_id, month, slot) }
  }

  prove if has_the_month {
    tally.different_minutes(items.map(item => item.slot), most_minutes)
      == minutes_due(db, substitute_id, month)
  } by {
    covers_what_is_due(db, substitute_id, month, items)
  }

  unanswered = theirs.count(((_, saved)) => is_penciled_in(month, saved))
  name = account.name_of(db, substitute_id)
  Statement { substitute_id, name, totals: totals_of(items), items, unanswered }
}

proof fn covers_what_is_due(db: State, id: Str, month: time.YearMonth, items: [Item]) {
  require every slot: Slot { lists(items, slot) == is_due(db, id, month, slot) }

  spec booked = items.map(item => item.slot)
  claim tally.different_minutes(booked, most_minutes) == minutes_due(db, id, month)

  count_same(
    range_list(0, most_minutes),
    minute => booked.any(slot => month_rules.has_minute(slot, minute)),
    minute => any slot: Slot {
      is_due(db, id, month, slot) and month_rules.has_minute(slot, minute)
    },
  )
}

fn items_of_each(db: State, rows: [(BookingKey, Booking)], here: zone.Zone) -> List<Item> {
  claim if rows.all(row => book_rules.is_in_order(row.1)) {
    every slot: Slot {
      lists(result, slot) == rows.any(row => pays_for(row.1, slot))
    }
  }

  var items = List<Item>()
  for done, (key, saved) in rows {
    invariant if rows.all(row => book_rules.is_in_order(row.1)) {
      every slot: Slot {
        lists(items, slot) == rows[..done].any(row => pays_for(row.1, slot))
      }
    }

    items.append(items_of(db, key, saved, here))
  }

  items
}

fn is_penciled_in(month: time.YearMonth, saved: Booking) -> Bool {
  saved.latest.standing is :penciled and saved.slot().date.year_month() == month
}

fn items_of(db: State, key: BookingKey, saved: Booking, here: zone.Zone) -> List<Item> {
  // No hours that are due are left out, and no others are put in.
  claim if book_rules.is_in_order(saved) {
    every slot: Slot { lists(result, slot) == pays_for(saved, slot) }
  }

  // Each item links to the note behind it, and no note is listed twice.
  claim every item in result {
    item.id == EntryId { substitute_id: key.0, number: key.1 }
      and month_rules.is_note_behind(saved, item.note.number, item.slot, item.is_owed)
  }

  claim every i in 1..result.size { result[i - 1].note.number < result[i].note.number }

  notes = saved.notes()
  var items = List<Item>()
  for index, note in notes {
    invariant every item in items { item.note.number <= index }
    invariant every i in 1..items.size { items[i - 1].note.number < items[i].note.number }
    invariant every past in notes[..index] {
      if past.owed is some(owed) {
        lists(items, owed)
      } else if past.act is :accepted and past.revision == saved.latest.revision {
        lists(items, past.wording.slot)
      }
    }

    still_stands = note.act is :accepted and note.revision == saved.latest.revision
    if not still_stands and note.owed is none { continue }

    items.push(Item {
      id: EntryId(key),
      cover: saved.cover,
      slot: note.owed else note.wording.slot,
      is_owed: note.owed is not none,
      note: margin.note_at(db, key, notes, index, here),
    })
  }

  items
}

// Each day's ink goes first, so that any overlap comes off what's owed.
fn with_overlaps(unsorted: [Item]) -> List<Item> {
  claim every slot: Slot { lists(result, slot) == lists(unsorted, slot) }

  claim if is_one_month(unsorted) {
    result.sum(counted) == tally.different_minutes(result.map(item => item.slot), most_minutes)
  }

  var items = unsorted.sorted_by(item => (item.slot.date, item.is_owed, item.slot.start))
  booked = items.map(item => item.slot)
  for index in 0..items.size {
    invariant items.map(item => item.slot) == booked
    invariant if is_one_month(unsorted) {
      items[..index].sum(counted) == tally.different_minutes(booked[..index], most_minutes)
    }

    items[index].overlap = tally.overlap(booked[index], booked[..index])
    prove if is_one_month(unsorted) {
      tally.different_minutes(booked[..index + 1], most_minutes)
        == tally.different_minutes(booked[..index], most_minutes) + counted(items[index])
    } by {
      tally.adds_what_is_new(booked[..index], booked[index], most_minutes)
    }
  }

  items
}

fn totals_of(items: [Item]) -> Totals {
  claim result.total == items.sum(counted)

  inked = items.filter(item => not item.is_owed).sum(item => item.slot.minutes())
  owed = items.filter(item => item.is_owed).sum(item => item.slot.minutes())
  overlap = items.sum(item => item.overlap)
  Totals { inked, owed, overlap, total: inked + owed - overlap }
}

spec fn counted(item: Item) -> Int { item.slot.end - item.slot.start - item.overlap }

spec fn is_one_month(items: [Item]) -> Bool {
  every a in items {
    every b in items {
      a.slot.date.year == b.slot.date.year and a.slot.date.month == b.slot.date.month
    }
  }
}

spec fn lists(items: [Item], slot: Slot) -> Bool { items.any(item => item.slot == slot) }

spec fn is_paid_by(rows: [(BookingKey, Booking)], substitute_id: Str, slot: Slot) -> Bool {
  rows.any(row => row.0.0 == substitute_id and pays_for(row.1, slot))
}
