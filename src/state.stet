// What the server saves, and the rules that it follows. Rows are held in memory, and each change is
// synced to a log on disk before the reply is sent.
import time
import server/members
import server/private_rows { Private }
import server/saved_state
import server/store
import ../share/slots { Slot }
import ./book_rules
import ./booking { Booking, Signature }
import ./closing_rules
import ./month_rules
import ./payslip { Ledger, Payslip }
import ./roles { Role }
import ./school { School }

// A form shows the message that follows each `where`.
pub type UserName = Text
  where not it.is_blank() and it.char_count() <= 100, "Enter a name of up to 100 characters."

// The substitute's id, and a number that counts only their bookings, so it tells them nothing about
// anyone else's.
pub type BookingKey = (Text, Int)

// `days` has every date that a booking has ever been for, so a page can show what was moved off it.
pub data BookingIndexes { days: store.Index<time.Date>, penciled: store.Index<time.Date> }

pub BookingIndexes is store.Indexes<BookingKey, Private<Booking>> {
  fn add_keys(edit self, _key: BookingKey, stored: Private<Booking>) {
    spec saved = stored.read_for_index(old @days)
    claim every date: time.Date {
      @days.has(date) == ((old @days).has(date) or was_ever_for(saved, date))
    }

    row = stored.read_for_index(@days)
    spec var done = 0
    for note in row.notes() {
      invariant every date: time.Date {
        is_listed = row.notes()[..done].any(it => it.wording.slot.date == date)
        @days.has(date) == ((old @days).has(date) or is_listed)
      }

      @days.add(note.wording.slot.date)
      spec done += 1
    }

    if row.latest.standing is :penciled { @penciled.add(row.slot().date) }
  }
}

pub spec fn was_ever_for(saved: Booking, date: time.Date) -> Bool {
  saved.latest.wording.slot.date == date
    or saved.earlier.any(note => note.wording.slot.date == date)
}

pub type State {
  // By user id. Show these to others, and not email addresses.
  pub names: store.Table<Text, UserName> = store.Table(),
  pub school: School? = none,  // none until the head opens the book
  pub bookings: store.Table<BookingKey, Private<Booking>, store.InMemory, BookingIndexes> =
    store.Table(),
  pub closed_through: time.YearMonth? = none,  // This month and all earlier ones are closed.

  // Who closed each month, by its first day. The first closing's row stands for earlier months too.
  pub closings: store.Table<time.Date, Signature> = store.Table(),
  pub ledgers: store.Table<Text, Private<Ledger>> = store.Table(),  // by substitute
}

pub fn State.is_closed(self, month: time.YearMonth) -> Bool {
  @closed_through is some(last) and month <= last
}

// No month is the first open one until some have been closed.
pub fn State.is_first_open(self, month: time.YearMonth) -> Bool {
  @closed_through is some(last) and last.months_until(month) == 1
}

pub State is store.Tables

pub const database = saved_state.Database<State>.new()

// Users sign in with an email address that they've shown is theirs. Their session is in a cookie.
pub const store_options: saved_state.Options = saved_state.Options {
  members: members.Options {
    token_transport: :cookie,
    names: :confirmed_emails,
    // So that a head who leaves can be removed by another.
    top_role: Role.head.rank(),
  },
}

pub State is saved_state.Stored {
  keeps_members = true
  keeps_jobs = true
  staff_role = Role.office.rank()  // The lowest rank for an export that takes `Staff`.

  // This runs after every change, whichever mutation, job or sign-up made it. If a rule is broken,
  // nothing is saved.
  fn rules(before: State, after: State, edit tx: saved_state.Tx) {
    State { names, school, bookings, closed_through, closings, ledgers } = after

    only_own_name = names.all_changes(before.names, (member_id, _, _) => member_id == tx.user_id)
    tx.guard_rule(
      "only the office can set someone else's name",
      only_own_name or tx.role >= Role.office.rank(),
    )

    stay_listed = names.all_changes(before.names, (member_id, _, new_name) => {
      new_name is not none or bookings.count_under(member_id) == 0
    })

    kept_listed = tx.keeps_rule("someone who has entries keeps a name in the book", stay_listed)
    proved require kept_listed

    stay_named = names.all_changes(before.names, (member_id, old_name, new_name) => {
      old_name is none or new_name == old_name or bookings.count_under(member_id) == 0
    })

    kept_named = tx.keeps_rule(
      "only the head renames someone who has entries",
      stay_named or tx.role >= Role.head.rank(),
    )
    proved require kept_named

    by_head = school == before.school or tx.role >= Role.head.rank()
    kept_by_head = tx.keeps_rule("only the head changes the school's settings", by_head)
    proved require kept_by_head

    is_blank = before.school is none or before.bookings.size() == 0
    same_zone = is_blank or school?.zone_name == before.school?.zone_name
    kept_zone = tx.keeps_rule("the time zone is fixed once the book has an entry", same_zone)
    proved require kept_zone

    stays_theirs = bookings.all_changes(before.bookings, (key, _, row) => row?.owner == key.0)
    kept_theirs = tx.keeps_rule("a booking is never removed or given to another", stays_theirs)
    proved require kept_theirs

    only_grows = each_change(before, after, (_, was, row) => book_rules.adds_one_note(was, row))
    kept_history = tx.keeps_rule("each change adds a note and rewrites none", only_grows)
    proved require kept_history

    name = names.get(tx.user_id)
    is_signed =
      each_change(before, after, (_, _, row) => book_rules.is_signed(row, tx.user_id, name, tx.now))
    kept_signed = tx.keeps_rule("a note has its author's name and the server's time", is_signed)
    proved require kept_signed

    (is_office, is_head) = (is_by_office(tx), is_by_head(tx))
    by_right_side = each_change(before, after, (key, _, row) => {
      book_rules.is_by_right_side(row, key.0 == tx.user_id, is_office, is_head)
    })

    kept_sides = tx.keeps_rule(
      "the office books, a head overrules, and only the substitute answers",
      by_right_side,
    )
    proved require kept_sides

    is_truthful =
      each_change(before, after, (_, was, row) => book_rules.does_what_it_says(was, row))
    kept_truthful = tx.keeps_rule("a note does just what it says", is_truthful)
    proved require kept_truthful

    stays_struck =
      each_change(before, after, (_, was, row) => book_rules.stays_struck_out(was, row))
    kept_struck = tx.keeps_rule("what's struck out stays struck out", stays_struck)
    proved require kept_struck

    is_in_time =
      each_change(before, after, (_, was, row) => book_rules.is_accepted_in_time(was, row, school))
    kept_in_time = tx.keeps_rule("an offer isn't accepted once it has lapsed", is_in_time)
    proved require kept_in_time

    is_fair = each_change(before, after, (_, _, row) => book_rules.is_fair_to_no_shows(row, school))
    kept_fair = tx.keeps_rule("a no-show has begun, and each note on it has a reason", is_fair)
    proved require kept_fair

    is_counted =
      each_change(before, after, (_, was, row) => book_rules.numbers_each_standing(was, row))
    kept_counted =
      tx.keeps_rule("each note but a remark or a correction has a new standing number", is_counted)
    proved require kept_counted

    marks_owed =
      each_change(before, after, (_, was, row) => book_rules.marks_what_is_owed(was, row))
    kept_owed = tx.keeps_rule("just late call-offs and overruled no-shows are owed", marks_owed)
    proved require kept_owed

    (was_closed, is_closing) = (before.closed_through, closed_through != before.closed_through)
    is_in_turn =
      not is_closing or closing_rules.is_in_turn(was_closed, closed_through, school, tx.now)
    kept_turn =
      tx.keeps_rule("months close in order once they're over, and none reopens", is_in_turn)
    proved require kept_turn

    newest = if is_closing { closed_through?.first_day() } else { none }
    stay_closed =
      closings.all_changes(before.closings, (day, old_row, _) => old_row is none and day == newest)
    kept_closed = tx.keeps_rule("a closing is never removed, rewritten or made up", stay_closed)
    proved require kept_closed

    is_witnessed = if newest is some(day) {
      closer = closings.get(day)
      is_office
        and closer?.author_id == tx.user_id
        and closer?.name == name
        and closer?.at == tx.now
    } else {
      true
    }

    kept_witnessed = tx.keeps_rule("the office signs a closing, at the server's time", is_witnessed)
    proved require kept_witnessed

    stay_paid = ledgers.all_changes(before.ledgers, (id, old_row, new_row) => {
      new_row?.owner == id
        and closing_rules.only_adds(
          payslips_in(old_row),
          payslips_in(new_row),
          was_closed,
          closed_through,
        )
    })

    kept_paid = tx.keeps_rule("a closed month's payslips never change", stay_paid)
    proved require kept_paid

    adds_up = not is_closing or (closed_through is some(last) and after.has_paid_through(last))
    tx.guard_rule("no hour is paid twice or lost", adds_up)

    is_clear = each_change(before, after, (key, was, row) => {
      row.latest.standing is not :inked
        or was?.latest.standing == :inked
        or after.has_room_for(key, row)
    })

    tx.guard_rule("nobody is inked into overlapping bookings", is_clear)
    if not tx.skips_proof {
      proved require if before.has_no_double_booking() { after.has_no_double_booking() }
      proved require if before.is_in_order() { after.is_in_order() }
      proved require if before.is_in_order() and month_rules.are_ledgers_sound(before) {
        month_rules.are_ledgers_sound(after)
      }
    }
  }

  // Each change is proved to keep these true, so they're tested only from an empty `before`. That's
  // how a start tests the rows that another release saved, and it won't go on if one is false.
  fn invariants(before: State, after: State, edit checks: saved_state.Checks) {
    claim if before.bookings.size() == 0 and checks.have_passed() {
      after.is_in_order() and after.has_no_double_booking()
    }

    if before.bookings.size() > 0 { return }

    checks.guard_rule("each booking agrees with its key and its margin", after.audit_order())
    checks.guard_rule("the book has no overlapping ink", after.audit_ink())
  }
}

// The rules tell a change's author's rank for themselves, since they check `access.author`. A job
// has no `tx.role`, so the account that it acts for decides. None acts for a head.
pub fn is_by_office(tx: saved_state.Tx) -> Bool {
  claim result == (tx.role > 0 or (tx.members.get(tx.user_id) is some(member) and member.role > 0))

  max(tx.role, tx.members.get(tx.user_id)?.role else 0) >= Role.office.rank()
}

fn is_by_head(tx: saved_state.Tx) -> Bool {
  claim result == (tx.role >= 5)

  tx.role >= Role.head.rank()
}

fn State.audit_order(self) -> Bool {
  claim result == @is_in_order()

  @bookings.all()
    .to_list()
    .all(((key, row)) => { row.owner == key.0 and book_rules.is_in_order(opened(row)) })
}

// This compares a day at a time, so that a book of many years starts quickly.
fn State.audit_ink(self) -> Bool {
  claim result == @has_no_double_booking()

  @bookings.all().to_list().all(((key, row)) => @is_clear_that_day(key, opened(row)))
}

fn State.is_clear_that_day(self, key: BookingKey, row: Booking) -> Bool {
  claim result == every other_key: BookingKey {
    if other_key.0 == key.0 and other_key != key and @bookings.row(other_key) is some(other) {
      not book_rules.are_double_booked(row, opened(other))
    }
  }

  that_day = @bookings.all_with_key(it => it.days, row.latest.wording.slot.date).to_list()
  that_day.all(((other_key, other)) => {
    other_key.0 != key.0 or other_key == key or not book_rules.are_double_booked(row, opened(other))
  })
}

// Whether `rule` holds of each booking that was added or edited, as it was and as it is.
fn each_change(
  before: State,
  after: State,
  rule: fn(BookingKey, Booking?, Booking) -> Bool,
) -> Bool {
  after.bookings.all_changes(before.bookings, (key, old_row, new_row) => {
    row = new_row else return true
    if old_row is some(was) {
      rule(key, opened(was), opened(row))
    } else {
      rule(key, none, opened(row))
    }
  })
}

fn State.has_paid_through(self, last: time.YearMonth) -> Bool {
  ids = Set.of(@bookings.all().keys().map(key => key.0) + @ledgers.all().keys())
  ids.keys().all(id => {
    theirs = @bookings.all().under(id).values().map(row => copy opened(row))
    closing_rules.pays_what_is_due(payslips_in(@ledgers.get(id)), theirs, last)
  })
}

fn State.has_room_for(self, key: BookingKey, row: Booking) -> Bool {
  @bookings.all().under(key.0).to_list().all(((other_key, other)) => {
    other_key == key or not book_rules.are_double_booked(row, opened(other))
  })
}

// Whether all that has happened since `before` is one note on this booking, which keeps the rules.
pub spec fn State.has_one_fair_note(
  self,
  before: State,
  key: BookingKey,
  tx: saved_state.Tx,
) -> Bool {
  was = before.booking_at(key)
  row = @bookings.row(key) else return false
  identical(self, State { ..before, bookings: @bookings })
    and @bookings.differs_only_at(before.bookings, key)
    and row.owner == key.0
    and book_rules.adds_one_note(was, opened(row))
    and book_rules.is_signed(opened(row), tx.user_id, @names.row(tx.user_id), tx.now)
    and book_rules.is_by_right_side(
      opened(row),
      key.0 == tx.user_id,
      is_by_office(tx),
      is_by_head(tx),
    )
    and book_rules.does_what_it_says(was, opened(row))
    and book_rules.stays_struck_out(was, opened(row))
    and book_rules.is_accepted_in_time(was, opened(row), @school)
    and book_rules.is_fair_to_no_shows(opened(row), @school)
    and book_rules.numbers_each_standing(was, opened(row))
    and book_rules.marks_what_is_owed(was, opened(row))
    and (book_rules.is_in_order(opened(row))
      or (was is some(saved) and not book_rules.is_in_order(saved)))
}

pub spec fn State.booking_at(self, key: BookingKey) -> Booking? { opened(try @bookings.row(key)) }

pub spec fn State.inked_at(self, key: BookingKey) -> Slot? {
  opened(try @bookings.row(key)).inked_slot()
}

pub spec fn State.has_no_double_booking(self) -> Bool {
  every a: BookingKey {
    every b: BookingKey {
      if a.0 == b.0
          and a != b
          and @bookings.row(a) is some(one)
          and @bookings.row(b) is some(other) {
        not book_rules.are_double_booked(opened(one), opened(other))
      }
    }
  }
}

pub spec fn State.is_in_order(self) -> Bool {
  every key: BookingKey {
    if @bookings.row(key) is some(row) {
      row.owner == key.0 and book_rules.is_in_order(opened(row))
    }
  }
}

pub proof fn a_new_book_has_no_double_booking() { claim State {}.has_no_double_booking() }
pub proof fn a_new_book_is_in_order() { claim State {}.is_in_order() }
pub proof fn a_new_book_has_sound_ledgers() { claim month_rules.are_ledgers_sound(State {}) }

pub spec fn State.payslips_of(self, substitute_id: Str) -> List<Payslip> {
  payslips_in(@ledgers.row(substitute_id))
}

fn payslips_in(ledger: Private<Ledger>?) -> List<Payslip> {
  if ledger is some(stored) { opened(stored).payslips } else { [] }
}

// Only the rules and the invariants use this. Everything else looks inside a booking or a ledger
// through access.stet.
fn opened<T>(stored: Private<T>) -> read T {
  from stored

  stored.read(private_rows.read_as(stored.owner)) else never
}
