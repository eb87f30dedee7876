// A month's eight figures, which the top of a page, the office's list and the payroll sheet share.
import ../../share/words
import ../../src/statement { Statement }

// `part` is the field of a statement that has the figure, under the figure's own name.
pub table Figure  | part: Str | label: Str        | in_list: Str      | on_sheet: Str {
  inked           | "totals"  | "In ink"          | "In ink"          | "Hours in ink"
  owed            | "totals"  | "Still owed"      | "Still owed"      | "Hours still owed"
  overlap         | "totals"  | "Less overlap"    | "Overlap"         | "Overlap"
  total           | "totals"  | "Total"           | "Total"           | "Total hours"
  adjusted        | "pay"     | "Adjustments"     | "Adjustments"     | "Adjustments"
  brought_forward | "pay"     | "Brought forward" | "Brought forward" | "Brought forward"
  to_pay          | "pay"     | "Hours to pay"    | "Hours to pay"    | "Hours to pay"
  carried_forward | "pay"     | "Carried forward" | "Carried forward" | "Carried forward"
}

pub fn Figure.minutes_in(self, statement: Statement) -> Int {
  match self {
    :inked => statement.totals.inked
    :owed => statement.totals.owed
    :overlap => statement.totals.overlap
    :total => statement.totals.total
    :adjusted => statement.pay.adjusted
    :brought_forward => statement.pay.brought_forward
    :to_pay => statement.pay.to_pay
    :carried_forward => statement.pay.carried_forward
  }
}

pub view Figures(statements: List<Statement>, is_closed: Bool) {
  live unanswered = statements.sum(it => it.unanswered)

  <FigureRow statements={statements} part="totals" class="stats worked"/>
  <FigureRow statements={statements} part="pay" class="stats pay"/>
  if @unanswered > 0 {
    <p class="footnote">
      "Not counted: {@unanswered.with_noun("entry", "entries")} "
      if is_closed { "in pencil at the closing" } else { "still in pencil" }
    </p>
  }
}

view FigureRow(statements: List<Statement>, part: Str, ...dl) {
  <dl ...>
    for figure in Figure.all if figure.part == part {
      <div
        class.owed={figure is :owed}
        class.total={figure is :total}
        class.to-pay={figure is :to_pay}
      >
        <dt>{figure.label}</dt>
        <dd>{words.length(statements.sum(it => figure.minutes_in(it)))}</dd>
      </div>
    }
  </dl>
}
