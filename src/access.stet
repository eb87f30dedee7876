// Who may see and do what. Queries and mutations get their rows and their answers from these
// functions. They don't test the user themselves, other than by taking `Staff`. `State.rules` then
// checks each change again, with tests of its own.
import calls
import time
import server/backend { Staff, Tx, User }
import server/members
import server/private_rows { Private }
import ./booking { Booking, Step }
import ./month_rules
import ./payslip { Ledger }
import ./roles { Role }
import ./school { School }
import ./state { BookingKey, State }

// Only this module can make one, so an export can't ask as someone else.
pub check Viewer { pub readonly id: Text, pub readonly is_office: Bool, pub readonly is_head: Bool }

pub fn viewer(user: User) -> Viewer {
  // The ranks are written out, since saved accounts have them: 0 is a substitute's.
  claim result.id == user.id and result.is_office == (user.role > 0)
  claim result.is_head == (user.role >= 5)

  Viewer {
    id: user.id,
    is_office: user.role >= Role.office.rank(),
    is_head: user.role >= Role.head.rank(),
  }
}

// A job that acts for someone, as the sample's does, has no `tx.role`, so their account decides. No
// job acts for a head.
pub fn author(tx: Tx) -> Viewer {
  claim result.id == tx.user_id and result.is_office == state.is_by_office(tx)
  claim result.is_head == (tx.role >= 5)

  rank = max(tx.role, tx.members.get(tx.user_id)?.role else 0)
  Viewer {
    id: tx.user_id,
    is_office: rank >= Role.office.rank(),
    is_head: tx.role >= Role.head.rank(),
  }
}

fn is_head(staff: Staff) -> Bool { viewer(User.of_staff(staff)).is_head }

pub fn check_head(staff: Staff, refusal: Str = "Only the head can do that.") {
  if not is_head(staff) { fail calls.forbidden(refusal) }
}

pub fn check_may_give_roles(staff: Staff) {
  check_head(staff, refusal: "You aren't allowed to do that.")
}

pub fn check_may_invite(staff: Staff, role: Role) {
  if role is not :substitute { check_may_give_roles(staff) }
}

// This is for the page's menu. It's server/members that refuses, by the same rule.
pub fn may_change_account(staff: Staff, member: members.Member) -> Bool {
  is_another_head = member.role == staff.role and is_head(staff) and member.id != staff.id
  member.role < staff.role or is_another_head
}

pub fn check_may_name(staff: Staff, db: State, member_id: Str, name: Str) {
  current = db.names.get(member_id) else return
  if name != current and has_entries(db, member_id) and not is_head(staff) {
    fail calls.forbidden("They have entries as “{current}”, so ask the head to change their name.")
  }
}

// Everyone who is signed in may know about the school.
pub fn school_of(db: State) -> School {
  db.school else fail calls.invalid("The head hasn't opened the book yet.").with_code("not_open")
}

// This is the only way to look inside a saved booking or ledger, apart from the rules.
pub fn open<T>(viewer: Viewer, stored: Private<T>) -> read T? {
  from stored

  claim (result is not none) == (viewer.is_office or stored.owner == viewer.id)

  stored.read(private_rows.read_as(if viewer.is_office { stored.owner } else { viewer.id }))
}

// Someone else's booking gets the same answer as one that doesn't exist.
pub fn booking(db: State, viewer: Viewer, key: BookingKey) -> Booking {
  claim if fails { seen_at(db, viewer, key) is none } else { seen_at(db, viewer, key) == result }

  stored = db.bookings.get(key) else fail calls.not_found(no_such_entry)
  open(viewer, stored) else fail calls.not_found(no_such_entry)
}

const no_such_entry = "There's no such entry in your book."

// The bookings that the viewer may see which are, or once were, for one of these dates.
pub fn bookings_between(
  db: State,
  viewer: Viewer,
  first: time.Date,
  last: time.Date,
) -> List<(BookingKey, Booking)> {
  claim are_theirs_to_see(db, viewer, result)
  claim every key: BookingKey {
    every date: time.Date {
      if first <= date <= last
          and seen_at(db, viewer, key) is some(saved)
          and state.was_ever_for(saved, date) {
        result.any(row => row.0 == key)
      }
    }
  }

  keys = first.through(last).flat_map(date => keys_for(db, date))
  visible(db, viewer, keys)
}

fn keys_for(db: State, date: time.Date) -> List<BookingKey> {
  claim every key: BookingKey {
    if db.booking_at(key) is some(saved) and state.was_ever_for(saved, date) { result.has(key) }
  }

  db.bookings.all_with_key(it => it.days, date).keys()
}

pub fn penciled_bookings(db: State, viewer: Viewer) -> List<(BookingKey, Booking)> {
  claim are_theirs_to_see(db, viewer, result)

  visible(db, viewer, db.bookings.all_by(it => it.penciled).keys())
}

pub fn bookings_of(db: State, viewer: Viewer, substitute_id: Str) -> List<(BookingKey, Booking)> {
  spec is_whole = db.is_in_order() and (viewer.is_office or viewer.id == substitute_id)
  claim are_theirs_to_see(db, viewer, result)
  claim if is_whole { month_rules.are_in_order(result) }
  claim every month: time.YearMonth {
    if is_whole {
      month_rules.has_the_month(db, substitute_id, month, result)
        and month_rules.minutes_in(month, result)
          == month_rules.minutes_due(db, substitute_id, month)
    }
  }

  theirs = visible(db, viewer, db.bookings.all().under(substitute_id).keys())
  prove every month: time.YearMonth {
    if is_whole { month_rules.has_the_month(db, substitute_id, month, theirs) }
  }

  prove every month: time.YearMonth {
    if is_whole {
      month_rules.minutes_in(month, theirs) == month_rules.minutes_due(db, substitute_id, month)
    }
  } by {
    month_rules.has_the_minutes(db, substitute_id, month, theirs)
  }

  theirs
}

// Those whose hours the viewer may see. For the office, that's everyone who has any.
pub fn substitute_ids(db: State, viewer: Viewer) -> List<Text> {
  claim every id: Text { result.count(it => it == id) <= 1 }
  claim if viewer.is_office {
    (every key: BookingKey { db.bookings.row(key) is none or result.has(key.0) })
      and every id: Text { db.ledgers.row(id) is none or result.has(id) }
  } else {
    result == [viewer.id]
  }

  if not viewer.is_office { return [viewer.id] }
  Set.of(db.bookings.all().keys().map(key => key.0) + db.ledgers.all().keys()).keys()
}

// Pass an id from `substitute_ids`.
pub fn ledger(db: State, viewer: Viewer, substitute_id: Str) -> Ledger {
  claim identical(result.payslips, db.payslips_of(substitute_id))

  stored = db.ledgers.get(substitute_id) else return Ledger { payslips: [] }
  open(viewer, stored) else panic("that's another substitute's ledger")
}

// A booking that has been moved is in the index under each of its dates, and is returned once.
fn visible(db: State, viewer: Viewer, keys: [BookingKey]) -> List<(BookingKey, Booking)> {
  claim are_theirs_to_see(db, viewer, result)
  claim result.all(row => keys.has(row.0))
  claim every key in keys {
    seen_at(db, viewer, key) is none or result.any(row => row.0 == key)
  }

  var found = List<(BookingKey, Booking)>()
  for key in Set.of(keys) {
    if db.bookings.get(key) is some(stored) and open(viewer, stored) is some(row) {
      found.push((key, row))
    }
  }

  found
}

// The booking under a key, if it's the viewer's own or they're the office.
pub spec fn seen_at(db: State, viewer: Viewer, key: BookingKey) -> Booking? {
  if viewer.is_office or db.bookings.row(key)?.owner == viewer.id {
    db.booking_at(key)
  } else {
    none
  }
}

pub spec fn are_theirs_to_see(db: State, viewer: Viewer, rows: [(BookingKey, Booking)]) -> Bool {
  every row in rows { seen_at(db, viewer, row.0) == row.1 }
}

pub fn may_take(viewer: Viewer, key: BookingKey, step: Step) -> Bool {
  is_theirs = key.0 == viewer.id
  match step {
    :accept | :decline | :withdraw => is_theirs
    :change(_) | :correct(_) | :cancel | :mark_no_show => viewer.is_office and not is_theirs
    :overrule => viewer.is_head and not is_theirs
    :remark => viewer.is_office or is_theirs
  }
}

// Everyone's account. The field is private, so code that's given this can't tell a substitute
// anyone's address.
pub type Accounts { all: Frozen<members.Members> }

pub fn accounts() -> Accounts { Accounts { all: state.database.members() } }

pub fn Accounts.get(self, viewer: Viewer, member_id: Str) -> members.Member? {
  claim viewer.is_office or result is none

  if viewer.is_office { @all.get(member_id) } else { none }
}

// Everyone whom a substitute's name could be taken for. That includes those who are disabled, and
// anyone who has entries but is now in the office.
pub fn Accounts.substitutes(self, viewer: Viewer, db: State) -> List<members.Member> {
  claim viewer.is_office or result.is_empty()

  if not viewer.is_office { return [] }
  @all.list().items
    .filter(member => member.role == Role.substitute.rank() or has_entries(db, member.id))
}

// Those of them whom the office has a reason to choose, either to book or to see their entries.
pub fn Accounts.roster(self, viewer: Viewer, db: State) -> List<members.Member> {
  @substitutes(viewer, db).filter(member => can_be_booked(member) or has_entries(db, member.id))
}

fn has_entries(db: State, member_id: Str) -> Bool { db.bookings.count_under(member_id) > 0 }

pub fn check_may_offer(tx: Tx, substitute_id: Str) {
  if not author(tx).is_office { fail calls.forbidden("Only the office can offer a booking.") }

  is_substitute = tx.members.get(substitute_id) is some(member) and can_be_booked(member)
  if not is_substitute or substitute_id == tx.user_id {
    fail calls.invalid("Choose one of the school's current substitutes.", field: "substitute_id")
  }
}

pub fn can_be_booked(member: members.Member) -> Bool {
  member.role == Role.substitute.rank() and not member.disabled
}

pub fn gets_office_mail(member: members.Member) -> Bool {
  member.role >= Role.office.rank() and not member.invited and not member.disabled
}
