// Works out a substitute's payslip from their bookings.
import time
import ../share/slots { Slot }
import ./book_rules
import ./booking { Booking, Standing }
import ./month_rules {
  adjusted_for, are_in_order, counted_for, is_balanced, is_in, is_paid_by, minutes_in, most_minutes,
  pays_for,
}
import ./payslip { Adjustment, Due, Ledger, NoteId, Pay, Payslip, Totals }
import ./state { BookingKey }
import ./tally

// What the first closing saves, since it takes each earlier month with it.
pub fn first_payslips(last: time.YearMonth, theirs: [(BookingKey, Booking)]) -> List<Payslip> {
  claim result.all(slip => slip.month <= last) and is_balanced(result)
  claim if are_in_order(theirs) {
    every month: time.YearMonth {
      counted_for(month, result) == if month <= last { minutes_in(month, theirs) } else { 0 }
    }
  }

  in_turn = months_of(theirs).filter(month => month <= last)
  prove are_different(in_turn)
  var payslips = List<Payslip>()
  for done, month in in_turn {
    invariant payslips.all(slip => slip.month <= last)
      and is_balanced(payslips)
      and month_rules.last_carried(payslips) == 0
    invariant if are_in_order(theirs) {
      every it: time.YearMonth {
        counted_for(it, payslips)
          == if in_turn[..done].has(it) { minutes_in(it, theirs) } else { 0 }
      }
    }

    prove not in_turn[..done].has(month)
    slip = payslip_for(month, theirs) else continue
    prove every it: time.YearMonth {
      counted_for(it, payslips + [slip])
        == counted_for(it, payslips) + (if it == month { slip.totals.total } else { 0 })
    }

    payslips.push(slip)
  }

  payslips
}

// The months that these bookings are or were in.
fn months_of(theirs: [(BookingKey, Booking)]) -> List<time.YearMonth> {
  claim are_different(result)
  claim if are_in_order(theirs) {
    every month: time.YearMonth { result.has(month) or minutes_in(month, theirs) == 0 }
  }

  months = in_order(theirs.flat_map(((_, saved)) => months_in(saved)))
  prove if are_in_order(theirs) {
    every slot: Slot {
      if is_paid_by(theirs, slot) { months.has(slot.date.year_month()) }
    }
  }

  months
}

fn in_order(months: [time.YearMonth]) -> List<time.YearMonth> {
  claim are_different(result)
  claim every month: time.YearMonth { result.has(month) == months.has(month) }

  Set.of(months).keys().sorted()
}

spec fn are_different(months: [time.YearMonth]) -> Bool {
  every i in 0..months.size {
    every j in 0..i { months[j] != months[i] }
  }
}

// The payslip for the first open month, which makes up for what has changed in the closed ones. So
// this needs all of their bookings.
pub fn next_payslip(
  month: time.YearMonth,
  theirs: [(BookingKey, Booking)],
  ledger: Ledger,
) -> Payslip? {
  claim is_for(month, theirs, result)
  claim (result?.pay.brought_forward else 0) == month_rules.last_carried(ledger.payslips)
  claim if are_in_order(theirs) {
    makes_up(month, theirs, ledger, if result is some(slip) { slip.adjustments } else { [] })
  }

  payslip_for(
    month,
    theirs,
    adjustments: adjustments_before(month, theirs, ledger),
    brought_forward: ledger.balance(),
  )
}

// This is none if they aren't on the month's list.
pub fn payslip_for(
  month: time.YearMonth,
  theirs: [(BookingKey, Booking)],
  adjustments: List<Adjustment> = [],
  brought_forward: Int = 0,
) -> Payslip? {
  claim is_for(month, theirs, result)
  claim if result is some(slip) {
    identical(slip.adjustments, adjustments) and slip.pay.brought_forward == brought_forward
  } else {
    adjustments.is_empty() and brought_forward == 0
  }

  entered = theirs.filter(((_, saved)) => months_in(saved).has(month))
  if entered.is_empty() and adjustments.is_empty() and brought_forward == 0 { return none }

  dues = counted_in(month, dues_of_each(entered))
  prove if are_in_order(theirs) {
    every slot: Slot {
      lists(dues, slot) == (is_in(month, slot) and is_paid_by(theirs, slot))
    }
  }

  prove if are_in_order(theirs) { dues.sum(counted) == minutes_in(month, theirs) } by {
    covers_what_is_due(month, theirs, dues)
  }

  (totals, no_shows) = (totals_of(dues), no_shows_in(month, entered))
  cited = dues.map(due => due.note) + no_shows + adjustments.flat_map(it => it.notes)
  Payslip {
    month,
    totals,
    dues,
    no_shows,
    unanswered: entered.count(((_, saved)) => stands_in(month, saved, :penciled)),
    adjustments,
    pay: Pay(totals.total, adjustments.sum(it => it.minutes), brought_forward),
    corrections: corrections_of(cited, theirs),
  }
}

// A payslip lists just the hours that are due, and its total is how many minutes they cover.
pub spec fn is_for(
  month: time.YearMonth,
  theirs: [(BookingKey, Booking)],
  found: Payslip?,
) -> Bool {
  slip = found
    else return not are_in_order(theirs)
      or (minutes_in(month, theirs) == 0
        and every slot: Slot { not (is_in(month, slot) and is_paid_by(theirs, slot)) })
  slip.month == month
    and slip.totals.total >= 0
    and slip.pay.adjusted == slip.adjustments.sum(it => it.minutes)
    and month_rules.is_netted(slip.totals.total, slip.pay)
    and (not are_in_order(theirs)
      or (slip.totals.total == minutes_in(month, theirs) and every slot: Slot {
        lists(slip.dues, slot) == (is_in(month, slot) and is_paid_by(theirs, slot))
      }))
}

// The adjustments bring what's counted for each closed month to what it's due now.
pub spec fn makes_up(
  first_open: time.YearMonth,
  theirs: [(BookingKey, Booking)],
  ledger: Ledger,
  adjustments: [Adjustment],
) -> Bool {
  every month: time.YearMonth {
    adjusted_for(month, adjustments)
      == if month < first_open {
        minutes_in(month, theirs) - counted_for(month, ledger.payslips)
      } else {
        0
      }
  }
}

fn adjustments_before(
  first_open: time.YearMonth,
  theirs: [(BookingKey, Booking)],
  ledger: Ledger,
) -> List<Adjustment> {
  claim if are_in_order(theirs) { makes_up(first_open, theirs, ledger, result) }

  all_dues = dues_of_each(theirs)
  months = in_order(months_of(theirs) + ledger.months()).filter(it => it < first_open)
  prove are_different(months)
  var adjustments = List<Adjustment>()
  for done, month in months {
    invariant if are_in_order(theirs) {
      every it: time.YearMonth {
        adjusted_for(it, adjustments)
          == if months[..done].has(it) {
            minutes_in(it, theirs) - counted_for(it, ledger.payslips)
          } else {
            0
          }
      }
    }

    prove not months[..done].has(month)
    dues = counted_in(month, all_dues)
    prove if are_in_order(theirs) { dues.sum(counted) == minutes_in(month, theirs) } by {
      covers_what_is_due(month, theirs, dues)
    }

    minutes = totals_of(dues).total - ledger.settled(month)
    if minutes == 0 { continue }

    notes = notes_between(ledger.settled_dues(month), dues, theirs)
    spec earlier = adjustments
    adjustments.push(Adjustment { month, minutes, notes, dues })
    prove every it: time.YearMonth {
      adjusted_for(it, adjustments)
        == adjusted_for(it, earlier) + (if it == month { minutes } else { 0 })
    }
  }

  adjustments
}

// The notes that added the hours which are new, and that ended those which are gone.
fn notes_between(was: [Due], now: [Due], theirs: [(BookingKey, Booking)]) -> List<NoteId> {
  (before, after) = (was.map(due => due.note), now.map(due => due.note))
  added = after.filter(note => not before.has(note))
  ended = before.filter(note => not after.has(note)).map(note => note_that_ended(note, theirs))
  Set.of(added + ended).keys().sorted_by(note => (note.entry, note.number))
}

// What's owed stays owed, so only ink is ever gone, and the next note that isn't a remark or a
// correction ended it.
fn note_that_ended(acceptance: NoteId, theirs: [(BookingKey, Booking)]) -> NoteId {
  (_, saved) = theirs.first_where(((key, _)) => key.1 == acceptance.entry)
    else panic("a booking is never removed")
  later =
    saved.notes()[acceptance.number..].find_where(note => note.act is not :remarked | :corrected)
  NoteId { ..acceptance, number: acceptance.number + 1 + (later else panic("the ink is gone")) }
}

fn months_in(saved: Booking) -> List<time.YearMonth> {
  claim if book_rules.is_in_order(saved) {
    every slot: Slot {
      if pays_for(saved, slot) { result.has(slot.date.year_month()) }
    }
  }

  saved.earlier.map(note => note.wording.slot.date.year_month()) + [saved.slot().date.year_month()]
}

fn counted_in(month: time.YearMonth, dues: [Due]) -> List<Due> {
  claim every slot: Slot {
    lists(result, slot) == (is_in(month, slot) and lists(dues, slot))
  }

  claim result.sum(counted) == tally.different_minutes(result.map(due => due.slot), most_minutes)

  with_overlaps(dues.filter(due => due.slot.date.year_month() == month))
}

proof fn covers_what_is_due(month: time.YearMonth, theirs: [(BookingKey, Booking)], dues: [Due]) {
  require every slot: Slot {
    lists(dues, slot) == (is_in(month, slot) and is_paid_by(theirs, slot))
  }

  spec booked = dues.map(due => due.slot)
  claim tally.different_minutes(booked, most_minutes) == minutes_in(month, theirs)

  count_same(
    range_list(0, most_minutes),
    minute => booked.any(slot => month_rules.has_minute(slot, minute)),
    minute => any slot: Slot {
      is_in(month, slot) and is_paid_by(theirs, slot) and month_rules.has_minute(slot, minute)
    },
  )
}

fn no_shows_in(month: time.YearMonth, theirs: [(BookingKey, Booking)]) -> List<NoteId> {
  missed = theirs.filter(((_, saved)) => stands_in(month, saved, :no_show))
  missed.sorted_by(((_, saved)) => (saved.slot().date, saved.slot().start)).map(((key, saved)) => {
    index =
      saved.notes().find_where(note => note.act is :marked_no_show) else panic("it was marked")
    NoteId { entry: key.1, number: index + 1 }
  })
}

fn corrections_of(cited: [NoteId], theirs: [(BookingKey, Booking)]) -> List<NoteId> {
  entries = Set.of(cited.map(note => note.entry))
  theirs.filter_map(((key, saved)) => {
    if not entries.has(key.1) { return none }

    index = try saved.notes().find_last_where(note => note.corrected_to is not none)
    NoteId { entry: key.1, number: index + 1 }
  })
}

fn dues_of_each(rows: [(BookingKey, Booking)]) -> List<Due> {
  claim if rows.all(row => book_rules.is_in_order(row.1)) {
    every slot: Slot {
      lists(result, slot) == rows.any(row => pays_for(row.1, slot))
    }
  }

  var dues = List<Due>()
  for done, (key, saved) in rows {
    invariant if rows.all(row => book_rules.is_in_order(row.1)) {
      every slot: Slot {
        lists(dues, slot) == rows[..done].any(row => pays_for(row.1, slot))
      }
    }

    dues.append(dues_of(key.1, saved))
  }

  dues
}

fn stands_in(month: time.YearMonth, saved: Booking, standing: Standing) -> Bool {
  saved.latest.standing == standing and saved.slot().date.year_month() == month
}

fn dues_of(entry: Int, saved: Booking) -> List<Due> {
  // No hours that are due are left out, and no others are put in.
  claim if book_rules.is_in_order(saved) {
    every slot: Slot { lists(result, slot) == pays_for(saved, slot) }
  }

  // Each one links to the note behind it, and no note is listed twice.
  claim every due in result {
    due.note.entry == entry
      and month_rules.is_note_behind(saved, due.note.number, due.slot, due.is_owed)
  }

  claim every i in 1..result.size { result[i - 1].note.number < result[i].note.number }

  notes = saved.notes()
  var dues = List<Due>()
  for index, note in notes {
    invariant every due in dues { due.note.number <= index }
    invariant every i in 1..dues.size { dues[i - 1].note.number < dues[i].note.number }
    invariant every past in notes[..index] {
      if past.owed is some(owed) {
        lists(dues, owed)
      } else if past.act is :accepted and past.standing_number == saved.latest.standing_number {
        lists(dues, past.wording.slot)
      }
    }

    still_stands = note.act is :accepted and note.standing_number == saved.latest.standing_number
    if not still_stands and note.owed is none { continue }

    dues.push(Due {
      note: NoteId { entry, number: index + 1 },
      slot: note.owed else note.wording.slot,
      is_owed: note.owed is not none,
    })
  }

  dues
}

// Each day's ink goes first, so that any overlap comes off what's owed.
fn with_overlaps(unsorted: [Due]) -> List<Due> {
  claim every slot: Slot { lists(result, slot) == lists(unsorted, slot) }

  claim if is_one_month(unsorted) {
    result.sum(counted) == tally.different_minutes(result.map(due => due.slot), most_minutes)
  }

  var dues = unsorted.sorted_by(due => (due.slot.date, due.is_owed, due.slot.start))
  booked = dues.map(due => due.slot)
  for index in 0..dues.size {
    invariant dues.map(due => due.slot) == booked
    invariant if is_one_month(unsorted) {
      dues[..index].sum(counted) == tally.different_minutes(booked[..index], most_minutes)
    }

    dues[index].overlap = tally.overlap(booked[index], booked[..index])
    prove if is_one_month(unsorted) {
      tally.different_minutes(booked[..index + 1], most_minutes)
        == tally.different_minutes(booked[..index], most_minutes) + counted(dues[index])
    } by {
      tally.adds_what_is_new(booked[..index], booked[index], most_minutes)
    }
  }

  dues
}

fn totals_of(dues: [Due]) -> Totals {
  claim result.total == dues.sum(counted)

  inked = dues.filter(due => not due.is_owed).sum(due => due.slot.minutes())
  owed = dues.filter(due => due.is_owed).sum(due => due.slot.minutes())
  overlap = dues.sum(due => due.overlap)
  Totals { inked, owed, overlap, total: inked + owed - overlap }
}

spec fn counted(due: Due) -> Int { due.slot.end - due.slot.start - due.overlap }

spec fn is_one_month(dues: [Due]) -> Bool {
  every a in dues {
    every b in dues {
      a.slot.date.year == b.slot.date.year and a.slot.date.month == b.slot.date.month
    }
  }
}

pub spec fn lists(dues: [Due], slot: Slot) -> Bool { dues.any(due => due.slot == slot) }
