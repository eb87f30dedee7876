// Who may see and do what. Queries and mutations get their rows from these functions, and don't
// test the user themselves.
import calls
import time
import server/backend { Staff, Tx, User }
import server/members
import server/private_rows { Private }
import ./booking { Booking, Step }
import ./roles { Role }
import ./school { School }
import ./state { BookingKey, State }

// Only this module can make one, so an export can't ask as someone else.
pub check Viewer { pub readonly id: Text, pub readonly is_office: Bool }

pub fn viewer(user: User) -> Viewer {
  Viewer { id: user.id, is_office: user.role >= Role.office.rank() }
}

pub fn author(tx: Tx) -> Viewer { Viewer { id: tx.user_id, is_office: roles.is_by_office(tx) } }

pub fn check_head(staff: Staff) {
  if staff.role < Role.head.rank() { fail calls.forbidden("Only the head can do that.") }
}

// Everyone who is signed in may know about the school.
pub fn school_of(db: State) -> School {
  db.school else fail calls.invalid("The head hasn't opened the book yet.").with_code("not_open")
}

// This is the only way to look inside a saved booking, apart from the rules.
pub fn open(viewer: Viewer, stored: Private<Booking>) -> read Booking? {
  from stored

  claim (result is not none) == (viewer.is_office or stored.owner == viewer.id)

  stored.read(private_rows.read_as(if viewer.is_office { stored.owner } else { viewer.id }))
}

// Someone else's booking gets the same answer as one that doesn't exist.
pub fn booking(db: State, viewer: Viewer, key: BookingKey) -> Booking {
  stored = db.bookings.get(key) else fail calls.not_found(no_such_entry)
  open(viewer, stored) else fail calls.not_found(no_such_entry)
}

const no_such_entry = "There's no such entry in your book."

// The bookings that the viewer may see which are, or once were, for one of these dates.
pub fn bookings_between(
  db: State,
  viewer: Viewer,
  first: time.Date,
  last: time.Date,
) -> List<(BookingKey, Booking)> {
  visible(db, viewer, db.bookings.all_by(it => it.days).from(first).through(last).keys())
}

pub fn penciled_bookings(db: State, viewer: Viewer) -> List<(BookingKey, Booking)> {
  visible(db, viewer, db.bookings.all_by(it => it.penciled).keys())
}

// A booking that has been moved is in the index under each of its dates, and is returned once.
fn visible(db: State, viewer: Viewer, keys: [BookingKey]) -> List<(BookingKey, Booking)> {
  var found = List<(BookingKey, Booking)>()
  for key in Set.of(keys) {
    if db.bookings.get(key) is some(stored) and open(viewer, stored) is some(row) {
      found.push((key, row))
    }
  }

  found
}

pub fn may_take(viewer: Viewer, key: BookingKey, step: Step) -> Bool {
  is_theirs = key.0 == viewer.id
  match step {
    :accept | :decline | :withdraw => is_theirs
    :change(_) | :cancel => viewer.is_office and not is_theirs
    :remark => viewer.is_office or is_theirs
  }
}

pub fn check_may_offer(tx: Tx, substitute_id: Str) {
  if not author(tx).is_office { fail calls.forbidden("Only the office can offer a booking.") }

  is_substitute = tx.members.get(substitute_id) is some(member) and can_be_booked(member)
  if not is_substitute or substitute_id == tx.user_id {
    fail calls.invalid("Choose one of the school's current substitutes.", field: "substitute_id")
  }
}

pub fn can_be_booked(member: members.Member) -> Bool {
  member.role == Role.substitute.rank() and not member.disabled
}
