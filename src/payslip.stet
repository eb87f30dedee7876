// One substitute's month in figures. It has no names, and only points at the notes behind it.
import time
import ../share/slots { Slot }

// One of the substitute's bookings, and a note in its margin. Both count from 1.
pub data NoteId { entry: Int, number: Int }

// Hours that count, and the note that inked them or left them owed. `overlap` is how many of their
// minutes another has counted.
pub data Due { note: NoteId, slot: Slot, is_owed: Bool, overlap: Int = 0 }

// These are in minutes.
pub data Totals { inked: Int, owed: Int, overlap: Int, total: Int }

// `unanswered` is how many of the month's entries are in pencil, and so aren't counted.
pub data Payslip {
  month: time.YearMonth,
  dues: List<Due>,
  no_shows: List<NoteId>,
  totals: Totals,
  unanswered: Int,
}

// A substitute's payslips for the closed months that listed them, oldest first.
pub data Ledger { payslips: List<Payslip> }
