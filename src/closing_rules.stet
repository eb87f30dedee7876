// What has to be true of each closing. `State.rules` holds every mutation to these. They check the
// code in closing.stet and payroll.stet, so they deliberately call none of it. `was` and `now` are
// the latest closed month, before and after the change.
import time { YearMonth }
import ./payslip { Payslip }
import ./school { School }

// The first closing may be of any month that's over, and each later one is of the next.
pub fn is_in_turn(was: YearMonth?, now: YearMonth?, settings: School?, at: Moment) -> Bool {
  month = now else return false
  today = (settings else return false).today(at)
  is_over = month.months_until(today.year_month()) > 0
  is_over and (was is none or was?.months_until(month) == 1)
}

// Payslips are only added, and only for the months that this change closes.
pub fn only_adds(before: [Payslip], after: [Payslip], was: YearMonth?, now: YearMonth?) -> Bool {
  after.size >= before.size
    and after[..before.size] == before
    and after[before.size..].all(slip => covers(now, slip.month) and not covers(was, slip.month))
}

fn covers(latest: YearMonth?, month: YearMonth) -> Bool {
  latest is some(last) and month.months_until(last) >= 0
}
