// The office's list of substitutes, what each already has on a day, and who has a teacher's class.
import time
import server/backend { Now, Request, Staff, User }
import ../share/slots { Slot }
import ./access
import ./account
import ./bookings { EntryId }
import ./entries
import ./names
import ./state { database }

// `told_apart_by` is their address, if another substitute has their name.
pub data Substitute {
  key id: Text,
  name: Text,
  told_apart_by: Text?,
  can_be_booked: Bool,
  inked: List<Slot>,
  penciled: List<Slot>,
}

// This leaves out lapsed offers, and the entry that the office is `changing`.
export query on_day(
  staff: Staff,
  now: Now,
  date: time.Date,
  changing: EntryId? = none,
) -> List<Substitute> {
  (db, accounts) = (database.state(), access.accounts())
  (viewer, here) = (access.viewer(User.of_staff(staff)), access.school_of(db).time_zone())
  rows = access.bookings_between(db, viewer, date, date)
    .filter(((key, saved)) => EntryId(key) != changing and saved.is_live(now, here))
  namesakes = names.namesakes(db, accounts, viewer)
  substitutes = accounts.roster(viewer, db).map(member => {
    theirs = rows.filter(((key, row)) => key.0 == member.id and row.slot().date == date)
    Substitute {
      id: member.id,
      name: account.name_of(db, member.id),
      told_apart_by: namesakes.get(member.id),
      can_be_booked: access.can_be_booked(member),
      inked: theirs.filter_map(((_, row)) => row.inked_slot()),
      penciled: theirs
        .filter(((_, row)) => row.latest.standing is :penciled)
        .map(((_, row)) => row.slot()),
    }
  })

  substitutes.sorted_by(substitute => substitute.name[..])
}

pub data OtherCover {
  key id: EntryId,
  name: Text,
  told_apart_by: Text?,
  slot: Slot,
  is_inked: Bool,
  is_stranded: Bool,
}

// This teacher's entries that overlap the slot and are in ink or still on offer, apart from the one
// that the office is `changing`.
export query other_cover(
  staff: Staff,
  now: Now,
  request: Request,
  teacher: Text,
  slot: Slot,
  changing: EntryId?,
) -> List<OtherCover> {
  (accounts, viewer) = (access.accounts(), access.viewer(User.of_staff(staff)))
  database.read(request, db => {
    (here, wanted) = (access.school_of(db).time_zone(), names.key_of(teacher))
    rows = access.bookings_between(db, viewer, slot.date, slot.date).filter(((key, saved)) => {
      EntryId(key) != changing
        and saved.slot().overlaps(slot)
        and saved.is_live(now, here)
        and names.key_of(saved.cover().teacher) == wanted
    })

    namesakes = names.namesakes(db, accounts, viewer)
    found = rows.map(((key, saved)) => OtherCover {
      id: EntryId(key),
      name: account.name_of(db, key.0),
      told_apart_by: namesakes.get(key.0),
      slot: saved.slot(),
      is_inked: saved.latest.standing is :inked,
      is_stranded: entries.is_stranded(saved, accounts.get(viewer, key.0), now, here),
    })

    found.sorted_by(other => (other.slot.start, other.name[..]))
  })
}
