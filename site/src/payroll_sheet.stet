// A month's totals as a spreadsheet, in the decimal hours that payroll uses.
import browser
import csv
import ../../src/months { Month }
import ./figures { Figure }

pub fn download(found: Month) {
  var sheet = row(["Substitute", "Email"] + Figure.all.map(figure => Text(figure.on_sheet)))
  for statement in found.statements {
    figures = Figure.all.map(figure => hours(figure.minutes_in(statement)))
    sheet += row([statement.name, statement.email else ""] + figures)
  }

  draft = if found.closed is none { "-draft" } else { "" }

  // Without the byte-order mark, Excel garbles accented names.
  Files.download(File(["\u{feff}{sheet}"], "cover-{found.month}{draft}.csv"))
}

// The writer keeps a cell from running as a formula. It also quotes every cell in a row that has an
// address, so this takes the quotes off again where they're all that it added.
fn row(cells: [Text]) -> Text {
  var writer = csv.Writer.for_people(',', [:words, :words])
  writer.write_row(cells)
  (guarded, plain) = (writer.take_text(), cells.join(",") + "\r\n")
  needs_quotes = cells.any(cell => cell.bytes.find_in(separators) is not none)
  if needs_quotes or guarded.replace(`"`, "") != plain { guarded } else { plain }
}

const separators = ascii_set(",;\t\r\n")

expect row(["Rao, Uma", "u@example.com"]).trim() == `"Rao, Uma","u@example.com"`
expect row([`Uma "U"`, "u@example.com"]).trim() == `"Uma ""U""","u@example.com"`
expect row(["=1+1", "u@example.com"]).trim() == `"'=1+1","u@example.com"`
expect row(["Uma", "u@example.com", hours(-425)]).trim() == "Uma,u@example.com,-7.08"
expect row(["Uma", "=u@example.com"]).trim() == `"Uma","'=u@example.com"`

fn hours(minutes: Int) -> Text { (F64(minutes) / 60.0).to_fixed(2) }
