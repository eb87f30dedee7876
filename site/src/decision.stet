// What can be decided about an entry, apart from accepting it, and the words on its controls.
import ../../src/entries { Entry }

pub table Decision | label: Str | title: Str                     | confirmation: Str {
  decline          | "Decline"  | "Decline this offer"           | "Decline it"
  withdraw         | "Withdraw" | "Withdraw from this booking"   | "Withdraw from it"
  change           | "Change"   | "Change the date or hours"     | "Pencil in the change"
  correct          | "Correct"  | "Correct the teacher or class" | "Save the correction"
  cancel           | "Cancel"   | "Cancel this booking"          | "Strike it out"
  no_show          | "No-show"  | "Mark a no-show"               | "Mark the no-show"
  overrule         | "Overrule" | "Overrule this no-show"        | "Overrule it"
}

pub fn Decision.is_open(self, entry: Entry) -> Bool {
  match self {
    :decline => entry.may_answer
    :withdraw => entry.may_withdraw
    :change | :correct | :cancel => entry.may_manage
    :no_show => entry.may_mark_no_show
    :overrule => entry.may_overrule
  }
}
