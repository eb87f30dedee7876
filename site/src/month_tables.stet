// The tables of a month's end.
import fields
import time
import extra/data_table
import ../../share/words
import ../../src/booking { Act }
import ../../src/bookings { EntryId }
import ../../src/months { Month }
import ../../src/payslip { Pay, Totals }
import ../../src/statement { AdjustmentLine, Citation, Item, Statement }
import ./entry { DisabledMark, NoteText, address_of }
import ./figures { Figure }

// A table's row has just what it sorts by. `position` leads back to the statement.
data TotalsRow { position: Int, name: Text, totals: Totals, pay: Pay }

TotalsRow is fields.Fields

fn TotalsRow.new(position: Int, statement: Statement) -> TotalsRow {
  TotalsRow { position, name: statement.name, totals: statement.totals, pay: statement.pay }
}

fn field_for(figure: Figure) -> Text { "{figure.part}.{figure.name}" }

pub view TotalsTable(found: Month) {
  live rows = List.filled_by(found.statements.size, i => TotalsRow(i, found.statements[i]))
  live columns = [
    data_table.column("name", "Substitute"),
    data_table.column("notes", "Called off late", sortable: false, has_data: false),
  ] + Figure.all.map(figure => data_table.column(field_for(figure), figure.in_list, numeric: true))
  live table = data_table.table(@rows, row => "{row.position}", @columns, is_paged: false)

  <data_table.Table
    table={@table}
    label="Totals"
    empty="Nobody was booked this month."
    class="ledger totals"
  >
    view cell(row, field) {
      statement = found.statements.get(row.position) else return
      address: Href = "/months/{statement.substitute_id}?month={found.month}"
      match field {
        "name" => {
          <div>
            <a href={address}>{row.name}</a>
            if statement.told_apart_by is some(email) { <small>{email}</small> }
          </div>
        }
        "notes" => <LateLinks items={statement.items.filter(item => item.is_owed)}/>
        else => {
          figure = Figure.all.first_where(it => field_for(it) == field) else return
          minutes = figure.minutes_in(statement)
          match figure {
            :owed => <span class.owed={minutes > 0}>{length_or_dash(minutes)}</span>
            :adjusted if statement.adjustments.is_empty() => "—"
            :total | :adjusted => <a href={address}>{words.length(minutes)}</a>
            :to_pay => <a href={address}><b>{words.length(minutes)}</b></a>
            else => "{length_or_dash(minutes)}"
          }
        }
      }
    }
  </data_table.Table>
}

view LateLinks(items: List<Item>) {
  <div class="late-links">
    for i, item in items key i {
      <a class="owed" href={note_address(item.cited)}>
        "{words.day(item.cited.slot.date)}, {how_it_came_to_be_owed(item.cited.note.act)}"
      </a>
    }
    if items.is_empty() { "—" }
  </div>
}

table how_it_came_to_be_owed(act: Act) -> Str {
  :changed   => "changed"
  :canceled  => "canceled"
  :overruled => "overruled"
  else       => panic("no other note leaves hours owed")
}

pub view ItemTable(items: List<Item>, stranded: List<EntryId>) {
  live lines = items.map(item => HoursLine {
    cited: item.cited,
    counted: item.cited.slot.minutes() - item.overlap,
    overlap: item.overlap,
    is_struck: item.is_owed,
    is_owed: item.is_owed,
    is_stranded: stranded.has(item.cited.id) and not item.is_owed,
  })

  <HoursTable lines={@lines} label="Statement" empty="No hours are in ink or owed this month."/>
}

pub view NoShowTable(no_shows: List<Citation>) {
  live lines = no_shows.map(cited => HoursLine { cited, counted: 0, is_struck: true })

  <h2>"No-shows"</h2>
  <HoursTable lines={@lines} label="No-shows" sorts_by_count={false}/>
}

data HoursLine {
  cited: Citation,
  counted: Int,
  overlap: Int = 0,
  is_struck: Bool,
  is_owed: Bool = false,
  is_stranded: Bool = false,
}

data HoursRow { position: Int, date: time.Date, counted: Int }

HoursRow is fields.Fields

fn HoursRow.new(position: Int, line: HoursLine) -> HoursRow {
  HoursRow { position, date: line.cited.slot.date, counted: line.counted }
}

view HoursTable(lines: List<HoursLine>, label: Str, empty: Str = "", sorts_by_count: Bool = true) {
  live rows = List.filled_by(lines.size, i => HoursRow(i, lines[i]))
  live columns = [
    data_table.column("date", "Date"),
    data_table.column("hours", "Hours", sortable: false, has_data: false),
    data_table.column("note", "Margin note", sortable: false, has_data: false),
    data_table.column("counted", "Counted", sortable: sorts_by_count, numeric: true),
  ]
  live table = data_table.table(@rows, row => "{row.position}", @columns, is_paged: false)

  <data_table.Table table={@table} label={label} empty={empty} class="ledger">
    view cell(row, field) {
      line = lines.get(row.position) else return
      (slot, cover) = (line.cited.slot, line.cited.cover)
      match field {
        "date" => "{words.day(row.date)}"
        "hours" => {
          <div class="hours">
            if line.is_struck { <del>{words.hours(slot)}</del> } else { {words.hours(slot)} }
            <small>"{cover.teacher}, {cover.lesson}"</small>
            if line.is_stranded { <DisabledMark/> }
          </div>
        }
        "note" => <CitedNote cited={line.cited}/>
        else => {
          <div>
            <b class.owed={line.is_owed}>{words.length(row.counted)}</b>
            if line.overlap > 0 {
              <small>"after {words.length(line.overlap)} of overlap"</small>
            }
          </div>
        }
      }
    }
  </data_table.Table>
}

data AdjustmentRow { position: Int, month: time.Date, minutes: Int }

AdjustmentRow is fields.Fields

fn AdjustmentRow.new(position: Int, line: AdjustmentLine) -> AdjustmentRow {
  AdjustmentRow { position, month: line.month.first_day(), minutes: line.minutes }
}

pub view AdjustmentTable(lines: List<AdjustmentLine>) {
  live rows = List.filled_by(lines.size, i => AdjustmentRow(i, lines[i]))
  live columns = [
    data_table.column("month", "Month"),
    data_table.column("notes", "Margin notes", sortable: false, has_data: false),
    data_table.column("minutes", "Counted", numeric: true),
  ]
  live table = data_table.table(@rows, row => "{row.position}", @columns, is_paged: false)

  <h2>"Adjustments for closed months"</h2>
  <data_table.Table table={@table} label="Adjustments" class="ledger">
    view cell(row, field) {
      line = lines.get(row.position) else return
      match field {
        "month" => <a href="?month={line.month}">{words.month(line.month)}</a>
        "notes" => {
          <div class="stack">
            for i, cited in line.notes key i {
              <div>
                <small>
                  "{cited.cover.teacher}, {cited.cover.lesson}: {words.day_and_hours(cited.slot)}"
                </small>
                <CitedNote cited={cited}/>
              </div>
            }
          </div>
        }
        else => <b>{words.length(row.minutes)}</b>
      }
    }
  </data_table.Table>
}

view CitedNote(cited: Citation) {
  <a class="cited" href={note_address(cited)}><NoteText note={cited.note}/></a>
}

fn note_address(cited: Citation) -> Href { "{address_of(cited.id)}?note={cited.note.number}" }

fn length_or_dash(minutes: Int) -> Text {
  if minutes == 0 { "—" } else { words.length(minutes) }
}
