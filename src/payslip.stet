// One substitute's month in figures. It has no names, and only points at the notes behind it.
import time
import ../share/slots { Slot }
import ./month_rules

// One of the substitute's bookings, and a note in its margin. Both count from 1.
pub data NoteId { entry: Int, number: Int }

// Hours that count, and the note that inked them or left them owed. `overlap` is how many of their
// minutes another has counted.
pub data Due { note: NoteId, slot: Slot, is_owed: Bool, overlap: Int = 0 }

// These are in minutes.
pub data Totals { inked: Int, owed: Int, overlap: Int, total: Int }

// What a closed month has gained or lost since it was last settled. `dues` is how it then stood,
// from which the next adjustment can tell what's new.
pub data Adjustment { month: time.YearMonth, minutes: Int, notes: List<NoteId>, dues: List<Due> }

// These are in minutes too. The two balances are zero or negative.
pub data Pay { adjusted: Int, brought_forward: Int, to_pay: Int, carried_forward: Int }

pub fn Pay.new(total: Int, adjusted: Int, brought_forward: Int) -> Pay {
  net = total + adjusted + brought_forward
  Pay { adjusted, brought_forward, to_pay: max(net, 0), carried_forward: min(net, 0) }
}

// `unanswered` is how many of the month's entries are in pencil, and so aren't counted.
// `corrections` has the latest correction of each entry that the rest points at, if it has had one.
pub data Payslip {
  month: time.YearMonth,
  dues: List<Due>,
  no_shows: List<NoteId>,
  totals: Totals,
  unanswered: Int,
  adjustments: List<Adjustment>,
  pay: Pay,
  corrections: List<NoteId> = [],
}

// The number of the note that gave an entry the teacher and class that this payslip has for it.
pub fn Payslip.cover_note(self, entry: Int) -> Int {
  @corrections.first_where(note => note.entry == entry)?.number else 1
}

// A substitute's payslips for the closed months that listed them, oldest first.
pub data Ledger { payslips: List<Payslip> }

pub fn Ledger.balance(self) -> Int { @payslips.last()?.pay.carried_forward else 0 }

// A month's closed total, with the adjustments for it that have been closed since.
pub fn Ledger.settled(self, month: time.YearMonth) -> Int {
  claim result == month_rules.counted_for(month, @payslips)

  @payslips.sum(slip => {
    own = if slip.month == month { slip.totals.total } else { 0 }
    own + slip.adjustments.sum(it => if it.month == month { it.minutes } else { 0 })
  })
}

// The hours that make up what's settled.
pub fn Ledger.settled_dues(self, month: time.YearMonth) -> List<Due> {
  for slip in reverse @payslips {
    if slip.adjustments.first_where(it => it.month == month) is some(latest) { return latest.dues }
    if slip.month == month { return slip.dues }
  }

  []
}

// Every month for which anything has been settled.
pub fn Ledger.months(self) -> List<time.YearMonth> {
  claim every month: time.YearMonth {
    result.has(month) or month_rules.counted_for(month, @payslips) == 0
  }

  @payslips.map(slip => slip.month)
    + @payslips.flat_map(slip => slip.adjustments).map(it => it.month)
}
