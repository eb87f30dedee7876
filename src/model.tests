// Four searches play generated steps on the server and in a plain book. They compare a few days of
// entries and statements, what the forms say of who is free, and a term of closings and pay. The
// last tries to close a month on each earlier look at it.
//
// The plain book is written from NOTES.md, in whole hours, and calls none of the server's logic.
import calls { Edit, Seen }
import random
import test_tabs { BrowserTab, css }
import time
import server/scenarios { TestClient, kill, start, wait }
import ../share/slots
import ../share/words
import ./booking { Act, Cover, Standing }
import ./bookings { EntryId, Hours, Version }
import ./cast { Cast }
import ./closing
import ./daybook
import ./main { play }
import ./months
import ./payslip { Totals }
import ./roster
import ./school { march }
import ./setup { Settings, elm_street }
import ./statement { Citation, Statement }

type Who = sam | tia

// Days count from Monday, March 1, and `from` and `to` are hours of that day.
data Span { day: Int, from: Int, to: Int }

// Hours to pay for, and the number of the margin note that says so.
data Due { span: Span, note: Int, is_owed: Bool }

// Times are in hours from the start of March 1. `stale` is how it looked before its latest step,
// `months` has each that it has ever been in, and `covers` has whose class it was after each note.
// `decided` has the hours that a note inked, left owed or ended, by its number.
data PlainEntry {
  id: EntryId,
  who: Who,
  span: Span,
  cutoff: Int,
  penciled_at: Int,
  months: List<Int>,
  standing: Standing = :penciled,
  acts: List<Act> = [:offered],
  covers: List<Cover> = [Cover { teacher: "Mr. Reed", lesson: "Math" }],
  dues: List<Due> = [],
  decided: Map<Int, Span> = Map(),
  stale: Version? = none,
}

fn PlainEntry.cover(self) -> Cover { @covers[@covers.size - 1] }

// The server's clock is always a moment past `now`.
data PlainBook {
  entries: List<PlainEntry> = [],
  now: Int = 4,
  cutoff_days: Int = 1,
  closed_through: Int? = none,
  paid: List<PlainPay> = [],
}

// Months are numbered within 2027, and each adjustment is a month and its hours.
data PlainPay {
  who: Who,
  month: Int,
  total: Int,
  adjustments: List<(Int, Int)>,
  brought: Int,
  net: Int,
}

fn PlainBook.cutoff_for(self, span: Span) -> Int {
  var day = span.day
  for _ in 0..@cutoff_days {
    day -= 1
    while day.floor_mod(7) >= 5 { day -= 1 }
  }

  min(day * 24 + 12, span.day * 24 + span.from)
}

fn PlainBook.has_lapsed(self, entry: PlainEntry) -> Bool {
  (begins, ends) = (entry.span.day * 24 + entry.span.from, entry.span.day * 24 + entry.span.to)
  if entry.standing is not :penciled or entry.penciled_at >= ends { return false }
  @now >= if entry.penciled_at < begins { begins } else { ends }
}

fn Span.each_hour(self) -> List<Int> { List.filled_by(@to - @from, i => @day * 24 + @from + i) }

fn PlainBook.is_busy(self, who: Who, span: Span) -> Bool {
  inked = @entries.filter(entry => entry.who == who and entry.standing is :inked)
  inked.flat_map(entry => entry.span.each_hour()).any(hour => span.each_hour().has(hour))
}

// A correction takes one of four covers from the hours that were drawn.
fn Span.cover(self) -> Cover {
  Cover {
    teacher: if @from % 2 == 0 { "Mr. Reed" } else { "Ms. Cole" },
    lesson: if @to % 2 == 0 { "Math" } else { "Gym" },
  }
}

// `span` matters only to a change or a correction.
fn PlainBook.allows(self, entry: PlainEntry, act: Act, span: Span) -> Bool {
  is_on_offer = entry.standing is :penciled and not @has_lapsed(entry)
  is_live = entry.standing is :penciled | :inked
  match act {
    :accepted => is_on_offer and not @is_busy(entry.who, entry.span)
    :declined => is_on_offer
    :withdrew => entry.standing is :inked
    :changed => is_live and (span != entry.span or @has_lapsed(entry))
    :canceled => is_live
    :remarked => true
    :marked_no_show => entry.standing is :inked and @now >= entry.span.day * 24 + entry.span.from
    :overruled => entry.standing is :no_show
    :corrected => is_live and span.cover() != entry.cover()
    :offered => false
  }
}

fn PlainBook.write(edit self, index: Int, act: Act, span: Span) {
  (now, cutoff) = (@now, @cutoff_for(span))
  edit entry = @entries[index]
  entry.acts.push(act)
  entry.covers.push(if act is :corrected { span.cover() } else { entry.cover() })
  if act is :remarked | :corrected { return }

  for due in entry.dues.filter(it => not it.is_owed) { entry.decided[entry.acts.size] = due.span }
  entry.dues.retain(due => due.is_owed)
  is_late = act is :changed | :canceled and entry.standing is :inked and now >= entry.cutoff
  is_owed = is_late or act is :overruled
  if is_owed or act is :accepted {
    entry.dues.push(Due { span: entry.span, note: entry.acts.size, is_owed })
    entry.decided[entry.acts.size] = entry.span
  }

  entry.standing = match act {
    :accepted => :inked
    :declined => :declined
    :withdrew => :withdrawn
    :canceled => :canceled
    :marked_no_show => :no_show
    :overruled => :overruled
    else => :penciled
  }

  if act is :changed {
    entry.span = span
    entry.cutoff = cutoff
    entry.penciled_at = now
    entry.months.push(date_of(span.day).month)
  }
}

fn date_of(day: Int) -> time.Date { march(1).plus_days(day) else panic("it's near March") }

fn Span.typed(self) -> Hours {
  Hours { ..cast.hours(1, @from, @to), date: date_of(@day), is_already_worked: true }
}

fn span_of(slot: slots.Slot) -> Span {
  Span { day: time.days_between(march(1), slot.date), from: slot.start / 60, to: slot.end / 60 }
}

fn client(all: Cast, who: Who) -> TestClient {
  if who is :sam { all.sam } else { all.tia }
}

fn offer(all: Cast, edit book: PlainBook, who: Who, span: Span) {
  id = all.pencil(client(all, who), span.typed())
  book.entries.push(PlainEntry {
    id,
    who,
    span,
    cutoff: book.cutoff_for(span),
    penciled_at: book.now,
    months: [date_of(span.day).month],
  })
}

// Expects the server to take the step just if the plain book allows it.
fn try_step(all: Cast, edit book: PlainBook, index: Int, act: Act, span: Span, is_slow: Bool) {
  entry = copy book.entries[index]
  author = match act {
    :changed | :corrected | :canceled | :marked_no_show => copy all.olga
    :overruled => copy all.hal
    else => client(all, entry.who)
  }

  current = cast.entry(author, entry.id).version
  stale = if is_slow and act is not :remarked { entry.stale } else { none }
  seen = Seen.of(stale else current)
  reply = author.post_call(match act {
    :accepted => Server.bookings.accept(seen)
    :declined => Server.bookings.decline(seen, "")
    :withdrew => Server.bookings.withdraw(seen, "")
    :changed => Server.bookings.change(seen, span.typed(), "")
    :canceled => Server.bookings.cancel(seen, "")
    :remarked => Server.bookings.add_remark(entry.id, "Noted.")
    :marked_no_show => Server.bookings.mark_no_show(seen, "Absent.")
    :overruled => Server.bookings.overrule(seen, "Present.")
    :corrected => Server.bookings.correct(cast.bookmark(seen), span.cover(), "")
    :offered => panic("an offer isn't a step")
  })

  is_allowed = stale is none and book.allows(entry, act, span)
  expect (reply.status() == 200) == is_allowed and reply.status() < 500
  if is_allowed {
    book.write(index, act, span)
    if act is not :remarked { book.entries[index].stale = current }
  }
}

fn compare_entries(all: Cast, book: PlainBook) {
  for entry in book.entries {
    shown = cast.entry(client(all, entry.who), entry.id)
    expect (shown.standing, span_of(shown.version.slot)) == (entry.standing, entry.span)
    expect shown.lines.flat_map(line => line.notes.map(note => note.act)) == entry.acts
    expect shown.lines.filter(line => line.is_owed).map(line => span_of(line.slot))
      == entry.dues.filter(due => due.is_owed).map(due => due.span)
    expect shown.cover == entry.cover()
    for index, note in shown.lines.flat_map(line => line.notes) {
      (cover, act) = (entry.covers[index], entry.acts[index])
      expect note.accepted_for == if act is :accepted { some(cover) } else { none }
      expect note.correction.map(it => (it.before, it.after))
        == if act is :corrected { some((entry.covers[index - 1], cover)) } else { none }
    }

    expect shown.has_lapsed == book.has_lapsed(entry)
    expect shown.may_answer == book.allows(entry, :declined, entry.span)
    expect shown.may_withdraw == book.allows(entry, :withdrew, entry.span)
    for_head = cast.entry(all.hal, entry.id)
    expect for_head.may_mark_no_show == book.allows(entry, :marked_no_show, entry.span)
    expect for_head.may_overrule == book.allows(entry, :overruled, entry.span)
    expect (shown.clash is not none)
      == (entry.standing is :penciled and book.is_busy(entry.who, entry.span))
  }
}

fn compare_warning(all: Cast, book: PlainBook, changing: EntryId, span: Span) {
  others = book.entries.filter(entry => {
    entry.id != changing
      and entry.cover().teacher == "Mr. Reed"
      and (entry.standing is :inked or book.allows(entry, :declined, entry.span))
      and entry.span.each_hour().any(hour => span.each_hour().has(hour))
  })

  slot = slots.Slot { date: date_of(span.day), start: span.from * 60, end: span.to * 60 }
  warned = all.olga.send(Server.roster.other_cover("MR. REED", slot, changing))
  expect warned.size == others.size
  for entry in others {
    expect warned.any(it => it.id == entry.id and it.is_inked == (entry.standing is :inked))
  }
}

fn compare_day(all: Cast, book: PlainBook, who: Who, day: Int) {
  theirs = book.entries.filter(entry => entry.who == who and entry.span.day == day)
  week = client(all, who).send(Server.daybook.week(date_of(day), ""))
  listed = week.days.filter(it => it.date == date_of(day)).flat_map(it => it.entries)
  expect listed.map(entry => entry.id.number).sorted() == theirs.map(entry => entry.id.number)

  on_roster = all.olga.send(Server.roster.on_day(date_of(day)))[Int(who)]
  expect on_roster.inked.size == theirs.count(entry => entry.standing is :inked)
  expect on_roster.penciled.size == theirs.count(entry => book.allows(entry, :declined, entry.span))
}

// Whether a statement gives the present teacher and class wherever it names an entry.
fn PlainBook.has_covers_of(self, statement: Statement) -> Bool {
  adjusted = statement.adjustments.flat_map(line => line.notes)
  cited = statement.items.map(item => item.cited) + statement.no_shows + adjusted
  cited.all(it => @entries.any(entry => entry.id == it.id and entry.cover() == it.cover))
}

fn compare_month(all: Cast, book: PlainBook, who: Who, month: time.YearMonth) {
  var items = List<(Int, Due)>(), hours = Set<Int>(), inked = 0, owed = 0, unanswered = 0
  for entry in book.entries.filter(it => it.who == who) {
    if entry.standing is :penciled and date_of(entry.span.day).year_month() == month {
      unanswered += 1
    }

    for due in entry.dues.filter(it => date_of(it.span.day).year_month() == month) {
      items.push((entry.id.number, due))
      for hour in due.span.each_hour() {
        hours.add(hour)
        if due.is_owed { owed += 60 } else { inked += 60 }
      }
    }
  }

  own = client(all, who).send(Server.months.statements(month)).statements
  everyones = all.olga.send(Server.months.statements(month)).statements
  addressed = own.map(it => Statement { ..it, email: "{who.name}@example.com" })
  expect own.all(statement => statement.email is none and book.has_covers_of(statement))
  expect addressed == everyones.filter(statement => statement.name.lower_ascii() == who.name)

  total = hours.size * 60
  totals = own.first()?.totals else Totals { inked: 0, owed: 0, overlap: 0, total: 0 }
  expect totals == Totals { inked, owed, overlap: inked + owed - total, total }
  expect own.sum(statement => statement.unanswered) == unanswered

  missed = book.entries.filter(entry => {
    entry.who == who
      and entry.standing is :no_show
      and date_of(entry.span.day).year_month() == month
  })

  expect own.flat_map(it => it.no_shows).map(it => (it.id.number, it.note.number - 1)).sorted()
    == missed.map(it => (it.id.number, it.acts.find(:marked_no_show) else -1))

  linked = own.flat_map(statement => statement.items).map(item => {
    (
      item.cited.id.number,
      Due { span: span_of(item.cited.slot), note: item.cited.note.number, is_owed: item.is_owed },
    )
  })

  expect linked.sorted_by(((number, due)) => (number, due.note)) == items
}

// Most are early in the week, so that hours overlap and cutoffs pass. The rest are at March's ends.
const days = [-1, 0, 0, 1, 1, 1, 2, 2, 7, 30, 31]

// Accepting and changing come most often, so that histories grow long before they're struck out.
const acts: List<Act> = [
  :accepted, :accepted, :accepted, :accepted, :accepted, :changed, :changed, :changed,
  :remarked, :remarked, :declined, :withdrew, :canceled, :marked_no_show, :marked_no_show,
  :overruled, :corrected, :corrected, :corrected,
]

fn set_cutoff(all: Cast, edit book: PlainBook, cutoff_days: Int) {
  was = Settings { ..elm_street(), cutoff_days: book.cutoff_days }
  _ = all.hal.send(Server.setup.update(Edit.of(was, Settings { ..was, cutoff_days })))
  book.cutoff_days = cutoff_days
}

test "the server agrees with a plain book" (seed: u32) with scenarios {
  set_time_limit(5m)
  play(() => {
    all = cast.open_school()
    var book = PlainBook {}, rng = random.new(seed)
    for turn in 0..60 {
      from = 8 + rng.below(4)
      span = Span { day: days[rng.below(days.size)], from, to: from + 1 + rng.below(4) }
      if turn % 10 == 0 {
        offer(all, edit book, if rng.below(4) == 0 { :tia } else { :sam }, span)
      }

      match rng.below(30) {
        0 => {
          kill()
          start([])
        }
        1 => set_cutoff(all, edit book, rng.below(6))
        2..=6 => {
          passed = 1 + rng.below(8)
          wait(1h * passed)
          book.now += passed
        }
        else => {
          (index, act) = (rng.below(book.entries.size), acts[rng.below(acts.size)])
          compare_warning(all, book, book.entries[index].id, span)
          try_step(all, edit book, index, act, span, is_slow: rng.below(6) == 0)
          compare_month(all, book, book.entries[index].who, march(1).year_month())
        }
      }

      if turn % 10 == 9 { compare_entries(all, book) }
    }

    for who in Who.all {
      for day in Set.of(days) { compare_day(all, book, who, day) }
      for day in [-1, 0, 31] { compare_month(all, book, who, date_of(day).year_month()) }
    }
  })
}

// What a form should say of someone at these hours, or none if they're free.
fn PlainBook.in_the_way(self, who: Who, span: Span, changing: EntryId?) -> Text? {
  others = @entries.filter(entry => {
    entry.who == who
      and entry.id != changing
      and entry.span.each_hour().any(hour => span.each_hour().has(hour))
  })

  if others.first_where(entry => entry.standing is :inked) is some(inked) {
    return "already inked {words.clock(inked.span.from * 60)} – {words.clock(inked.span.to * 60)}"
  }

  if others.any(entry => @allows(entry, :declined, entry.span)) {
    "has another offer"
  } else {
    none
  }
}

fn type_span(tab: BrowserTab, span: Span) {
  tab.type("Date", "{date_of(span.day)}")
  tab.type("From", "{span.from.zero_pad(2)}:00")
  tab.type("Until", "{span.to.zero_pad(2)}:00")
}

fn compare_forms(all: Cast, book: PlainBook, span: Span) {
  tab = all.olga.open_tab("/")
  tab.click("Offer a booking")
  type_span(tab, span)
  for who in Who.all {
    expect tab.texts(css("dialog option"))[1 + Int(who)]
      .ends_with("({book.in_the_way(who, span, none) else "free"})")
  }

  tab.click("Leave it")
  for entry in book.entries.filter(it => it.standing is :penciled | :inked) {
    tab.visit("/entries/{entry.id.substitute_id}/{entry.id.number}")
    tab.click(css(".actions button", text: "Change"))
    type_span(tab, span)
    said = tab.texts(css("dialog .busy")).join("")
    if book.in_the_way(entry.who, span, entry.id) is some(reason) {
      expect said.lower_ascii().starts_with(entry.who.name) and said.ends_with("{reason}.")
    } else {
      expect said == ""
    }

    tab.click("Leave it")
  }

  tab.close()
}

// Each run opens many pages, and takes seconds.
type FewSeeds = u32 where it < 24

test "both forms say who is free as a plain book does" (seed: FewSeeds) with scenarios, test_tabs {
  set_time_limit(5m)
  play(() => {
    all = cast.open_school()
    var book = PlainBook {}, rng = random.new(seed)
    for turn in 0..12 {
      from = 8 + rng.below(3)
      span = Span { day: rng.below(2), from, to: from + 1 + rng.below(4) }
      if turn % 3 == 0 {
        offer(all, edit book, if rng.below(4) == 0 { :tia } else { :sam }, span)
      } else {
        (index, act) = (rng.below(book.entries.size), acts[rng.below(acts.size)])
        try_step(all, edit book, index, act, span, is_slow: false)
      }

      if turn % 6 == 5 {
        passed = rng.below(8)
        wait(1h * passed)
        book.now += passed
        compare_forms(all, book, span)
      }
    }
  })
}

fn PlainBook.total(self, who: Who, month: Int) -> Int {
  dues = @entries.filter(entry => entry.who == who).flat_map(entry => entry.dues)
  Set.of(
    dues.filter(due => date_of(due.span.day).month == month).flat_map(due => due.span.each_hour())
  ).size
}

// This is none if they aren't on the month's list.
fn PlainBook.pay_for(self, who: Who, month: Int) -> PlainPay? {
  paid = @paid.filter(pay => pay.who == who)
  if month <= (@closed_through else 0) { return paid.first_where(pay => pay.month == month) }

  var adjustments = List<(Int, Int)>(), brought = 0
  if @closed_through == month - 1 {
    for earlier in 1..month {
      closed_total = paid.filter(pay => pay.month == earlier).sum(pay => pay.total)
      adjusted = paid.flat_map(pay => pay.adjustments).filter(it => it.0 == earlier).sum(it => it.1)
      difference = @total(who, earlier) - closed_total - adjusted
      if difference != 0 { adjustments.push((earlier, difference)) }
    }

    brought = min(0, paid.first_where(pay => pay.month == month - 1)?.net else 0)
  }

  is_entered = @entries.any(entry => entry.who == who and entry.months.has(month))
  if not is_entered and adjustments.is_empty() and brought == 0 { return none }

  total = @total(who, month)
  PlainPay {
    who,
    month,
    total,
    net: total + adjustments.sum(it => it.1) + brought,
    adjustments,
    brought,
  }
}

const term = [2, 3, 4, 5, 6, 7]

fn compare_pay(all: Cast, book: PlainBook, month: Int) -> months.Month {
  found = cast.month_for(all.olga, month)
  expect (found.closed is not none) == (month <= (book.closed_through else 0))

  shown = found.statements.map(it => {
    expect it.adjustments.all(line => not line.notes.is_empty())
    expect it.adjustments.all(line => line.notes.all(cited => cited.note.act is not :corrected))
    for line in it.adjustments {
      for cited in line.notes {
        entry = book.entries.first_where(plain => plain.id == cited.id)
        expect cited.slot.date.year_month() == line.month
        expect entry?.decided.get(cited.note.number) == span_of(cited.slot)
      }
    }

    expect found.closed is not none or book.has_covers_of(it)
    expect it.pay.adjusted == it.adjustments.sum(line => line.minutes)
    expect it.pay.to_pay >= 0 >= it.pay.carried_forward
    expect it.pay.to_pay == 0 or it.pay.carried_forward == 0
    PlainPay {
      who: if it.name == "Sam" { :sam } else { :tia },
      month,
      total: it.totals.total / 60,
      adjustments: it.adjustments.map(line => (Int(line.month.month), line.minutes / 60)),
      brought: it.pay.brought_forward / 60,
      net: (it.pay.to_pay + it.pay.carried_forward) / 60,
    }
  })

  expect shown == Who.all.filter_map(who => book.pay_for(who, month))
  found
}

// Expects the server to close the month just if the plain book allows it.
fn try_closing(all: Cast, edit book: PlainBook, month: Int) {
  is_over = month < date_of(book.now / 24).month
  is_allowed = is_over and (book.closed_through is none or book.closed_through == month - 1)
  reply = all.olga.post_call(Server.closing.close(all.look_at(month)))
  expect reply.status() == if is_allowed { 200 } else { 400 }
  if not is_allowed { return }

  closing = term.filter(it => (book.closed_through else 0) < it <= month)
  book.paid += closing.flat_map(it => Who.all.filter_map(who => book.pay_for(who, it)))
  book.closed_through = month
  expect compare_pay(all, book, month).statements.all(it => book.has_covers_of(it))
}

// Few days and few hours, so that they overlap: the end of February, and two in each later month.
const term_days = [-1, 1, 30, 31, 60, 61, 91, 92]

test "the server pays a term as a plain book does" (seed: u32) with scenarios {
  set_time_limit(5m)
  play(() => {
    var all = cast.open_school(), book = PlainBook {}, rng = random.new(seed)
    var closed = Map<Int, months.Month>()
    for now_month in 4..=7 {
      all.skip_to(now_month, 1)
      book.now = time.days_between(march(1), cast.in_2027(now_month).first_day()) * 24 + 9
      for turn in 0..16 {
        from = 8 + rng.below(3)
        span = Span { day: term_days[rng.below(term_days.size)], from, to: from + 1 + rng.below(6) }
        if turn % 6 == 0 {
          offer(all, edit book, if rng.below(4) == 0 { :tia } else { :sam }, span)
          try_step(all, edit book, book.entries.size - 1, :accepted, span, is_slow: false)
        } else if turn % 4 == 3 {
          next = (book.closed_through else 1) + 1
          try_closing(
            all,
            edit book,
            if rng.below(2) == 0 { next } else { term[rng.below(term.size)] },
          )
        } else {
          index = rng.below(book.entries.size)
          allowed = acts.filter(act => book.allows(book.entries[index], act, span))
          try_step(all, edit book, index, allowed[rng.below(allowed.size)], span, is_slow: false)
        }

        _ = compare_pay(all, book, min((book.closed_through else 1) + 1, 7))
      }

      for month in term {
        found = compare_pay(all, book, month)
        if found.closed is not none { expect closed.get_or_insert(month, found) == found }
      }
    }
  })
}

// What these months' statements have, apart from names, remarks and pencil.
fn lines_of(all: Cast, open_months: [Int]) -> List<Text> {
  found = open_months.flat_map(it => cast.month_for(all.olga, it).statements)
  found
    .flat_map(statement => {
      items = statement.items.map(it => "item {link(it.cited)}")
      no_shows = statement.no_shows.map(it => "no-show {link(it)}")
      adjustments = statement.adjustments.flat_map(line => {
        line.notes.map(it => "{line.month} {line.minutes} {link(it)}")
      })

      items + no_shows + adjustments
    })
    .sorted()
}

fn link(cited: Citation) -> Text {
  Citation { id, cover, note, .. } = cited
  "{id.substitute_id} {id.number}.{note.number} {cover.teacher}, {cover.lesson}"
}

// The last two days of January, and the last of February. With the same hours on each, different
// statements often come to the same figures.
const past_days = [-30, -29, -1]

test "a month closes just on the statements that the office looked at" (seed: u32) with scenarios {
  set_time_limit(5m)
  play(() => {
    all = cast.open_school()
    var book = PlainBook {}, rng = random.new(seed), looks = Map<List<Text>, closing.Version>()
    january_closes = rng.below(30)
    for turn in 0..24 {
      span = Span { day: past_days[rng.below(past_days.size)], from: 8, to: 15 }
      if turn == january_closes { all.close(1) }
      if turn % 4 == 0 {
        offer(all, edit book, if rng.below(4) == 0 { :tia } else { :sam }, span)
      } else {
        index = max(book.entries.size - 1 - rng.below(2), 0)
        allowed = acts.filter(act => book.allows(book.entries[index], act, span))
        try_step(all, edit book, index, allowed[rng.below(allowed.size)], span, is_slow: false)
      }

      lines = lines_of(all, if turn < january_closes { [1, 2] } else { [2] })
      version = all.look_at(2).value
      expect looks.get_or_insert(lines, version) == version
      for earlier_lines, earlier in looks {
        if earlier_lines == lines { continue }
        expect all.olga.send(Server.closing.close(Seen.of(earlier))) fails e
          and e.message.contains("changed since")
      }
    }

    all.close(2)
  })
}
