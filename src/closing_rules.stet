// What has to be true of each closing. `State.rules` holds every mutation to these. They check the
// code in closing.stet and payroll.stet, so they deliberately call none of it. `was` and `now` are
// the latest closed month, before and after the change.
import time { YearMonth }
import ../share/slots { Slot }
import ./booking { Booking }
import ./payslip { Payslip }
import ./school { School }

// The first closing may be of any month that's over, and each later one is of the next.
pub fn is_in_turn(was: YearMonth?, now: YearMonth?, settings: School?, at: Moment) -> Bool {
  month = now else return false
  today = (settings else return false).today(at)
  is_over = month.months_until(today.year_month()) > 0
  is_over and (was is none or was?.months_until(month) == 1)
}

// Payslips are only added, and only for the months that this change closes.
pub fn only_adds(before: [Payslip], after: [Payslip], was: YearMonth?, now: YearMonth?) -> Bool {
  after.size >= before.size
    and after[..before.size] == before
    and after[before.size..].all(slip => covers(now, slip.month) and not covers(was, slip.month))
}

// No hour is paid twice or lost. A balance that's left has to be on the latest month's payslip.
pub fn pays_what_is_due(payslips: [Payslip], theirs: [Booking], last: YearMonth) -> Bool {
  carried = payslips.last_where(slip => slip.month == last)?.pay.carried_forward else 0
  payslips.sum(slip => slip.pay.to_pay) + carried == minutes_through(last, theirs)
}

// This goes through the hours in order, and counts the part of each that no earlier one has
// reached.
fn minutes_through(last: YearMonth, theirs: [Booking]) -> Int {
  var due = List<Slot>()
  for saved in theirs {
    if saved.latest.standing is :inked { due.push(saved.latest.wording.slot) }
    due.append((saved.earlier + [saved.latest]).filter_map(note => note.owed))
  }

  var minutes = 0, day: time.Date? = none, reached = 0
  for slot in due.filter(it => it.date <= last.last_day()).sorted_by(it => (it.date, it.start)) {
    if day != slot.date { (day, reached) = (slot.date, 0) }
    minutes += max(slot.end, reached) - max(slot.start, reached)
    reached = max(slot.end, reached)
  }

  minutes
}

fn covers(latest: YearMonth?, month: YearMonth) -> Bool {
  latest is some(last) and month.months_until(last) >= 0
}
