// A month's totals as a spreadsheet, in the decimal hours that payroll uses.
import browser
import csv
import ../../src/months { Month, Totals }

pub fn download(found: Month) {
  var sheet = csv.Writer.for_people(',', [:words])
  sheet.write_row(["Substitute", "Hours in ink", "Hours still owed", "Overlap", "Total hours"])
  for statement in found.statements {
    Totals { inked, owed, overlap, total } = statement.totals
    sheet.write_row([statement.name, hours(inked), hours(owed), hours(overlap), hours(total)])
  }

  // Without the byte-order mark, Excel garbles accented names.
  Files.download(File(["\u{feff}{sheet.take_text()}"], "cover-{found.month}.csv"))
}

fn hours(minutes: Int) -> Text { (F64(minutes) / 60.0).to_fixed(2) }
