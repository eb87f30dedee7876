// What each substitute is due for a month, with the margin note behind every figure.
import time
import zone
import server/backend { Now, User }
import ../share/slots { Slot }
import ./access
import ./account
import ./book_rules
import ./booking { Booking, Cover }
import ./bookings { EntryId }
import ./margin { MarginNote }
import ./month_rules
import ./state { BookingKey, State }
import ./tally

pub data Month { month: time.YearMonth, statements: List<Statement> }

// `unanswered` is how many of their entries are still in pencil, and so aren't counted.
pub data Statement {
  key substitute_id: Text,
  name: Text,
  items: List<Item>,
  totals: Totals,
  unanswered: Int,
}

// Hours that count, and the note that inked them or left them owed. `overlap` is how many of their
// minutes another item has counted.
pub data Item {
  id: EntryId,
  cover: Cover,
  slot: Slot,
  is_owed: Bool,
  note: MarginNote,
  overlap: Int = 0,
}

// These are in minutes.
pub data Totals { inked: Int, owed: Int, overlap: Int, total: Int }

// With no month this is the current one. A substitute gets only their own statement.
export query statements(user: User, now: Now, db: State, chosen: time.YearMonth?) -> Month {
  here = access.school_of(db).time_zone()
  month = chosen else here.to_local(now).date.year_month()
  rows = access.bookings_between(db, access.viewer(user), month.first_day(), month.last_day())

  var found = List<Statement>()
  for substitute_id in Set.of(rows.map(((key, _)) => key.0)) {
    theirs = rows.filter(((key, _)) => key.0 == substitute_id)
    all_items = theirs.flat_map(((key, saved)) => items_of(key, saved, here))
    items = with_overlaps(all_items.filter(item => item.slot.date.year_month() == month))
    unanswered = theirs.count(((_, saved)) => is_penciled_in(month, saved))
    name = account.name_of(db, substitute_id)
    found.push(Statement { substitute_id, name, totals: totals_of(items), items, unanswered })
  }

  Month { month, statements: found.sorted_by(statement => statement.name[..]) }
}

fn is_penciled_in(month: time.YearMonth, saved: Booking) -> Bool {
  saved.latest.standing is :penciled and saved.slot().date.year_month() == month
}

fn items_of(key: BookingKey, saved: Booking, here: zone.Zone) -> List<Item> {
  // No hours that are due are left out, and no others are put in.
  claim if book_rules.is_in_order(saved) {
    every slot: Slot {
      result.any(item => item.slot == slot) == month_rules.pays_for(saved, slot)
    }
  }

  // Each item links to the note behind it, and no note is listed twice.
  claim every item in result {
    item.id == EntryId { substitute_id: key.0, number: key.1 }
      and month_rules.is_note_behind(saved, item.note.number, item.slot, item.is_owed)
  }

  claim every i in 1..result.size { result[i - 1].note.number < result[i].note.number }

  notes = saved.notes()
  var items = List<Item>()
  for index, note in notes {
    invariant every item in items { item.note.number <= index }
    invariant every i in 1..items.size { items[i - 1].note.number < items[i].note.number }
    invariant every past in notes[..index] {
      if past.owed is some(owed) {
        items.any(item => item.slot == owed)
      } else if past.act is :accepted and past.revision == saved.latest.revision {
        items.any(item => item.slot == past.wording.slot)
      }
    }

    still_stands = note.act is :accepted and note.revision == saved.latest.revision
    if not still_stands and note.owed is none { continue }

    items.push(Item {
      id: EntryId(key),
      cover: saved.cover,
      slot: note.owed else note.wording.slot,
      is_owed: note.owed is not none,
      note: margin.note_at(notes, index, here),
    })
  }

  items
}

// Each day's ink goes first, so that any overlap comes off what's owed.
fn with_overlaps(unsorted: [Item]) -> List<Item> {
  claim every slot: Slot {
    result.any(item => item.slot == slot) == unsorted.any(item => item.slot == slot)
  }

  claim if is_one_month(unsorted) {
    result.sum(counted)
      == tally.different_minutes(result.map(item => item.slot), month_rules.most_minutes)
  }

  var items = unsorted.sorted_by(item => (item.slot.date, item.is_owed, item.slot.start))
  booked = items.map(item => item.slot)
  for index in 0..items.size {
    invariant items.map(item => item.slot) == booked
    invariant if is_one_month(unsorted) {
      items[..index].sum(counted)
        == tally.different_minutes(booked[..index], month_rules.most_minutes)
    }

    items[index].overlap = tally.overlap(booked[index], booked[..index])
    prove if is_one_month(unsorted) {
      tally.different_minutes(booked[..index + 1], month_rules.most_minutes)
        == tally.different_minutes(booked[..index], month_rules.most_minutes)
          + counted(items[index])
    } by {
      tally.adds_what_is_new(booked[..index], booked[index], month_rules.most_minutes)
    }
  }

  items
}

fn totals_of(items: [Item]) -> Totals {
  claim result.total == items.sum(counted)

  inked = items.filter(item => not item.is_owed).sum(item => item.slot.minutes())
  owed = items.filter(item => item.is_owed).sum(item => item.slot.minutes())
  overlap = items.sum(item => item.overlap)
  Totals { inked, owed, overlap, total: inked + owed - overlap }
}

spec fn counted(item: Item) -> Int { item.slot.end - item.slot.start - item.overlap }

spec fn is_one_month(items: [Item]) -> Bool {
  every a in items {
    every b in items {
      a.slot.date.year == b.slot.date.year and a.slot.date.month == b.slot.date.month
    }
  }
}
