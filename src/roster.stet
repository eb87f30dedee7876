// The office's list of substitutes, and what each already has on a day.
import time
import server/backend { Staff, User }
import ../share/slots { Slot }
import ./access
import ./account
import ./names
import ./state { database }

// `told_apart_by` is their address, if another substitute has their name.
pub data Substitute {
  key id: Text,
  name: Text,
  told_apart_by: Text?,
  can_be_booked: Bool,
  inked: List<Slot>,
  penciled: List<Slot>,
}

// This includes those who have left, if they have entries.
export query on_day(staff: Staff, date: time.Date) -> List<Substitute> {
  db = database.state()
  viewer = access.viewer(User.of_staff(staff))
  rows = access.bookings_between(db, viewer, date, date)
  namesakes = names.namesakes(db, access.accounts(), viewer)
  listed = database.members()
    .list().items
    .filter(member => access.can_be_booked(member) or db.bookings.count_under(member.id) > 0)

  substitutes = listed.map(member => {
    theirs = rows.filter(((key, row)) => key.0 == member.id and row.slot().date == date)
    Substitute {
      id: member.id,
      name: account.name_of(db, member.id),
      told_apart_by: namesakes.get(member.id),
      can_be_booked: access.can_be_booked(member),
      inked: theirs.filter_map(((_, row)) => row.inked_slot()),
      penciled: theirs
        .filter(((_, row)) => row.latest.standing is :penciled)
        .map(((_, row)) => row.slot()),
    }
  })

  substitutes.sorted_by(substitute => substitute.name[..])
}
