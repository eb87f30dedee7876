// What a month's pay has to be. These definitions check the code in payroll.stet, closing.stet
// and months.stet, so they deliberately call none of it.
import time
import ../share/slots { Slot }
import ./book_rules
import ./booking { Booking }
import ./payslip { Adjustment, Pay, Payslip }
import ./state { BookingKey, State }

// Each minute of the month counts once, however many of the hours that are due have it.
pub spec fn minutes_due(db: State, substitute_id: Str, month: time.YearMonth) -> Int {
  range_list(0, most_minutes).count(minute => {
    any slot: Slot {
      is_due(db, substitute_id, month, slot) and has_minute(slot, minute)
    }
  })
}

// Hours belong to the month in which they were to be worked.
pub spec fn is_due(db: State, substitute_id: Str, month: time.YearMonth, slot: Slot) -> Bool {
  is_in(month, slot) and any key: BookingKey {
    key.0 == substitute_id and db.booking_at(key) is some(saved) and pays_for(saved, slot)
  }
}

pub spec fn is_in(month: time.YearMonth, slot: Slot) -> Bool {
  slot.date.year == month.year and slot.date.month == month.month
}

// A booking is paid for the hours that it stands in ink for, and for any that a note left owed.
pub spec fn pays_for(saved: Booking, slot: Slot) -> Bool {
  (saved.latest.standing is :inked and saved.latest.wording.slot == slot)
    or saved.latest.owed == slot
    or saved.earlier.any(note => note.owed == slot)
}

// The same as `minutes_due`, for a list of one substitute's bookings.
pub spec fn minutes_in(month: time.YearMonth, theirs: [(BookingKey, Booking)]) -> Int {
  range_list(0, most_minutes).count(minute => {
    any slot: Slot {
      is_in(month, slot) and is_paid_by(theirs, slot) and has_minute(slot, minute)
    }
  })
}

pub spec fn is_paid_by(theirs: [(BookingKey, Booking)], slot: Slot) -> Bool {
  theirs.any(row => pays_for(row.1, slot))
}

pub spec fn are_in_order(theirs: [(BookingKey, Booking)]) -> Bool {
  theirs.all(row => book_rules.is_in_order(row.1))
}

// Whether the list has all that the substitute is due for the month, and no more.
pub spec fn has_the_month(
  db: State,
  id: Str,
  month: time.YearMonth,
  theirs: [(BookingKey, Booking)],
) -> Bool {
  every slot: Slot {
    if is_in(month, slot) { is_due(db, id, month, slot) == is_paid_by(theirs, slot) }
  }
}

pub proof fn has_the_minutes(
  db: State,
  id: Str,
  month: time.YearMonth,
  theirs: [(BookingKey, Booking)],
) {
  require has_the_month(db, id, month, theirs)
  claim minutes_in(month, theirs) == minutes_due(db, id, month)

  count_same(
    range_list(0, most_minutes),
    minute => any slot: Slot {
      is_in(month, slot) and is_paid_by(theirs, slot) and has_minute(slot, minute)
    },
    minute => any slot: Slot { is_due(db, id, month, slot) and has_minute(slot, minute) },
  )
}

// What these payslips count for a month, as its own total and as adjustments.
pub spec fn counted_for(month: time.YearMonth, payslips: [Payslip]) -> Int {
  payslips.sum(
    slip => (if slip.month == month { slip.totals.total } else { 0 })
      + adjusted_for(month, slip.adjustments)
  )
}

pub spec fn adjusted_for(month: time.YearMonth, adjustments: [Adjustment]) -> Int {
  adjustments.sum(it => if it.month == month { it.minutes } else { 0 })
}

pub spec fn last_carried(payslips: [Payslip]) -> Int { payslips.last()?.pay.carried_forward else 0 }

// All that these payslips count has been paid, or else is in the last balance.
pub spec fn is_balanced(payslips: [Payslip]) -> Bool {
  payslips.sum(slip => slip.pay.to_pay) + last_carried(payslips)
    == payslips.sum(slip => slip.totals.total + slip.adjustments.sum(it => it.minutes))
}

// Nobody is paid less than nothing, or carries forward hours that could have been paid.
pub spec fn is_netted(total: Int, pay: Pay) -> Bool {
  net = total + pay.adjusted + pay.brought_forward
  if net < 0 {
    pay.to_pay == 0 and pay.carried_forward == net
  } else {
    pay.to_pay == net and pay.carried_forward == 0
  }
}

// Each ledger is balanced, and counts nothing for a month that's open.
pub spec fn are_ledgers_sound(db: State) -> Bool {
  every id: Text { is_sound(db.payslips_of(id), db.closed_through) }
}

pub spec fn is_sound(payslips: [Payslip], closed_through: time.YearMonth?) -> Bool {
  last = closed_through else return payslips.is_empty()
  is_balanced(payslips)
    and every month: time.YearMonth { month <= last or counted_for(month, payslips) == 0 }
}

// Whatever months these payslips count anything for, what's paid and carried forward is the sum of
// what they count for each. So after a closing, it's what the closed months are due.
pub proof fn pays_each_month_once(payslips: [Payslip], months: [time.YearMonth]) {
  require is_balanced(payslips)
  require every slip in payslips { lists_once(months, slip) }
  claim payslips.sum(slip => slip.pay.to_pay) + last_carried(payslips)
    == months.sum(month => counted_for(month, payslips))

  sums_by_month(payslips, months)
}

spec fn lists_once(months: [time.YearMonth], slip: Payslip) -> Bool {
  months.count(month => month == slip.month) == 1
    and slip.adjustments.all(it => months.count(month => month == it.month) == 1)
}

proof fn sums_by_month(payslips: [Payslip], months: [time.YearMonth]) {
  require every slip in payslips { lists_once(months, slip) }
  claim months.sum(month => counted_for(month, payslips))
    == payslips.sum(slip => slip.totals.total + slip.adjustments.sum(it => it.minutes))

  slip = payslips.last() else return
  earlier = payslips[..payslips.size - 1]
  sums_by_month(earlier, months)
  adjusts_by_month(slip.adjustments, months)
  adds_one_month(
    months,
    slip.month,
    slip.totals.total,
    month => counted_for(month, earlier),
    month => adjusted_for(month, slip.adjustments),
    month => counted_for(month, payslips),
  )
}

proof fn adjusts_by_month(adjustments: [Adjustment], months: [time.YearMonth]) {
  require adjustments.all(it => months.count(month => month == it.month) == 1)
  claim months.sum(month => adjusted_for(month, adjustments)) == adjustments.sum(it => it.minutes)

  last = adjustments.last() else return
  earlier = adjustments[..adjustments.size - 1]
  adjusts_by_month(earlier, months)
  adds_one_month(
    months,
    last.month,
    last.minutes,
    month => adjusted_for(month, earlier),
    _ => 0,
    month => adjusted_for(month, adjustments),
  )
}

proof fn adds_one_month(
  months: [time.YearMonth],
  one: time.YearMonth,
  minutes: Int,
  first: fn(time.YearMonth) -> Int,
  second: fn(time.YearMonth) -> Int,
  whole: fn(time.YearMonth) -> Int,
) {
  require every month in months {
    whole(month) == first(month) + second(month) + (if month == one { minutes } else { 0 })
  }

  claim months.sum(whole)
    == months.sum(first) + months.sum(second) + minutes * months.count(month => month == one)

  if months.size > 0 {
    adds_one_month(months[..months.size - 1], one, minutes, first, second, whole)
  }
}

// Whether the margin note with this number, counting from 1, inked these hours or left them owed.
pub spec fn is_note_behind(saved: Booking, number: Int, slot: Slot, is_owed: Bool) -> Bool {
  note = (saved.earlier + [saved.latest]).get(number - 1) else return false
  if is_owed { return note.owed == slot }

  note.act is :accepted
    and note.standing_number == saved.latest.standing_number
    and note.wording.slot == slot
}

// A month's minutes are numbered from midnight on its first day.
pub const most_minutes = 31 * 1_440

pub spec fn midnight_of(slot: Slot) -> Int { (slot.date.day - 1) * 1_440 }

pub spec fn has_minute(slot: Slot, minute: Int) -> Bool {
  slot.start <= minute - midnight_of(slot) < slot.end
}
