// The month's end. The office has everyone's totals, and each leads to that substitute's statement.
import icons { Icon }
import time
import ../../share/words
import ../../src/account
import ../../src/months { Closed, Month }
import ./close_dialog { CloseDialog }
import ./figures { Figures }
import ./layout { Shell }
import ./month_tables { AdjustmentTable, ItemTable, NoShowTable, TotalsTable }
import ./payroll_sheet

view MonthScreen(month: time.YearMonth? = none) at "/months" in Shell {
  live me = await Server.account.me()
  live found = await Server.months.statements(month)

  if @me.is_office {
    <OfficeMonth found={@found}/>
  } else {
    <StatementSheet found={@found} substitute_id={@me.id}/>
  }
}

view StatementScreen(
  substitute_id: Text,
  month: time.YearMonth? = none,
) at "/months/{substitute_id}" in Shell {
  live found = await Server.months.statements(month)

  <StatementSheet found={@found} substitute_id={substitute_id}/>
}

view OfficeMonth(found: Month) {
  var closing: time.YearMonth? = none

  <main class="flow sheet">
    <MonthHeader month={found.month} subtitle="What each substitute is due">
      <button on.click={payroll_sheet.download(found)}>
        <Icon name={icons.download}/>"Download for payroll"
      </button>
      if found.may_close {
        <button class="primary" on.click={@closing = found.month}>
          <Icon name={icons.lock}/>"Close the month"
        </button>
      }
    </MonthHeader>
    <ClosedBy closed={found.closed}/>
    <Figures statements={found.statements} is_closed={found.closed is not none}/>
    <TotalsTable found={found}/>
    <Footnote/>
  </main>
  if @closing is some(month) {
    <CloseDialog key={month} month={month} on.close={@closing = none}/>
  }
}

view StatementSheet(found: Month, substitute_id: Str) {
  live theirs = found.statements.filter(statement => statement.substitute_id == substitute_id)
  live subtitle = if @theirs.first() is some(statement) {
    "Statement for {words.person(statement.name, statement.told_apart_by)}"
  } else {
    "Statement"
  }

  <main class="flow sheet">
    <MonthHeader month={found.month} subtitle={@subtitle}>
      <button on.click={Window.print()}><Icon name={icons.printer}/>"Print"</button>
    </MonthHeader>
    <ClosedBy closed={found.closed}/>
    <Figures statements={@theirs} is_closed={found.closed is not none}/>
    <ItemTable
      items={@theirs.flat_map(statement => statement.items)}
      stranded={@theirs.flat_map(statement => statement.stranded)}
    />
    for statement in @theirs {
      if not statement.no_shows.is_empty() { <NoShowTable no_shows={statement.no_shows}/> }
      if not statement.adjustments.is_empty() { <AdjustmentTable lines={statement.adjustments}/> }
    }
    <Footnote/>
  </main>
}

view MonthHeader(month: time.YearMonth, subtitle: Str, children: view()) {
  <title>{words.month(month)}</title>
  <header>
    <hgroup><h1>{words.month(month)}</h1><p>{subtitle}</p></hgroup>
    <div class="row tools">
      if month.plus_months(-1) is some(earlier) {
        <a class="button icon" aria-label="Previous month" href="?month={earlier}">
          <Icon name={icons.chevron_left}/>
        </a>
      }
      if month.plus_months(1) is some(later) {
        <a class="button icon" aria-label="Next month" href="?month={later}">
          <Icon name={icons.chevron_right}/>
        </a>
      }
      children()
    </div>
  </header>
}

view ClosedBy(closed: Closed?) {
  signed = closed else return

  <p class="closed">
    <strong class="stamp">"Closed"</strong>
    " by {signed.name}"
    if signed.name_now != signed.name { " (now {signed.name_now})" }
    " on {signed.at}"
  </p>
}

view Footnote() {
  <p class="footnote">
    "Hours are still owed if they were in ink, and were canceled or changed after the cutoff, or if their no-show was overruled. Where they overlap the same substitute's other hours, that time is counted once. A closed month stays as it was, and any later change is an adjustment in the first open one. A balance below zero is carried forward."
  </p>
}
