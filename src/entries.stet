// A booking as it's shown to one person.
import time
import zone { Zone }
import server/backend { Now, Request, User }
import server/members { Member }
import ../share/slots { Slot }
import ./access
import ./access { Accounts, Viewer }
import ./account
import ./booking { Booking, Cover, Standing, Step }
import ./bookings { EntryId, Version }
import ./margin { Line }
import ./state { BookingKey, database, State }

// For an entry in pencil, `clash` has any inked hours that stop it from being accepted. Whoever
// `may_manage` an entry may change, correct or cancel it, even if its offer has lapsed.
pub data Entry {
  key id: EntryId,
  version: Version,
  substitute: Text,
  cover: Cover,
  standing: Standing,
  has_lapsed: Bool,
  is_stranded: Bool,
  cutoff: Text,
  today: time.Date,
  clash: Slot?,
  lines: List<Line>,
  may_answer: Bool,
  may_withdraw: Bool,
  may_manage: Bool,
  may_mark_no_show: Bool,
  may_overrule: Bool,
}

export query one(user: User, now: Now, request: Request, id: EntryId) -> Entry {
  claim if succeeds { one_in(_, _, user, now, id) returned result }

  accounts = access.accounts()
  database.read(request, db => one_in(db, accounts, user, now, id))
}

pub fn one_in(db: State, accounts: Accounts, user: User, now: Moment, id: EntryId) -> Entry {
  viewer = access.viewer(user)
  shown(db, accounts, viewer, now, [(id.key(), access.booking(db, viewer, id.key()))])[0]
}

pub fn shown(
  db: State,
  accounts: Accounts,
  viewer: Viewer,
  now: Moment,
  rows: [(BookingKey, Booking)],
) -> List<Entry> {
  claim if succeeds {
    every entry in result { rows.any(row => row.0.0 == entry.id.substitute_id) }
  }

  here = access.school_of(db).time_zone()
  rows.map(((key, saved)) => Entry {
    id: EntryId(key),
    version: bookings.version(viewer, key, saved, now),
    substitute: account.name_of(db, key.0),
    cover: saved.cover(),
    standing: saved.latest.standing,
    has_lapsed: saved.has_lapsed(now, here),
    is_stranded: is_stranded(saved, accounts.get(viewer, key.0), now, here),
    cutoff: margin.stamp(saved.latest.wording.cutoff, here),
    today: here.to_local(now).date,
    clash: clash(db, viewer, key, saved),
    lines: margin.lines(db, key, saved, here),
    may_answer: is_open_to(viewer, key, saved, :accept, now, here),
    may_withdraw: is_open_to(viewer, key, saved, :withdraw, now, here),
    may_manage: is_open_to(viewer, key, saved, :cancel, now, here),
    may_mark_no_show: is_open_to(viewer, key, saved, :mark_no_show, now, here),
    may_overrule: is_open_to(viewer, key, saved, :overrule, now, here),
  })
}

// Whether a class is still counting on a substitute who has been disabled.
pub fn is_stranded(saved: Booking, substitute: Member?, now: Moment, here: Zone) -> Bool {
  substitute?.disabled == true and saved.is_live(now, here) and not saved.is_over(now)
}

fn is_open_to(
  viewer: Viewer,
  key: BookingKey,
  saved: Booking,
  step: Step,
  now: Moment,
  here: Zone,
) -> Bool {
  access.may_take(viewer, key, step) and saved.refusal(step, now, here) is none
}

// A page has many entries, so this looks only at the one day. What refuses an acceptance is the
// proved search in register.stet.
fn clash(db: State, viewer: Viewer, key: BookingKey, saved: Booking) -> Slot? {
  if saved.latest.standing is not :penciled { return none }

  slot = saved.slot()
  access.bookings_between(db, viewer, slot.date, slot.date)
    .filter(((other_key, _)) => other_key.0 == key.0)
    .filter_map(((_, other)) => other.inked_slot())
    .first_where(inked => inked.overlaps(slot))
}
