import test_tabs { css, open_tab }
import server/scenarios { TestClient, anonymous, checkpoint }
import ./account { mailed_code, signed_in }
import ./cast
import ./main { play }
import ./people
import ./reset
import ./roles { Role }
import ./bookings
import ./months
import ./roster
import ./school

// Returns someone whom the head has invited, and their account's id. A `surname` is part of their
// name, and not of their address.
pub fn invited(name: Str, role: Role = :substitute, surname: Str = "") -> (TestClient, Text) {
  (admin, since) = (signed_in("admin"), checkpoint())
  full_name: Text = "{name} {surname}"
  admin.send(Server.people.invite(full_name.trim(), "{name.lower_ascii()}@example.com", role))
  anonymous().send(Server.reset.set_password(mailed_code(name, since), "a-password"))
  (signed_in(name), look_up_id(admin, name))
}

// This goes by the list of people, so it also finds someone who hasn't joined.
fn look_up_id(staff: TestClient, name: Str) -> Text {
  everyone = staff.send(Server.people.list())
  copy (everyone.first_where(it => it.email == "{name.lower_ascii()}@example.com")
    else panic("not listed")).id
}

test "the head invites someone to the office, demotes them, and disables them"
    with scenarios, test_tabs {
  play(() => {
    (office, since) = (signed_in("admin").open_tab("/account"), checkpoint())
    office.click("People")
    office.click("Invite someone")
    office.type("Their name", "ann")
    office.type("Their email", "ann@example.com")
    office.type("Their role", "office")
    office.click("Invite")
    anonymous().send(Server.reset.set_password(mailed_code("ann", since), "a-password"))

    ann = signed_in("ann")
    expect ann.send(Server.people.list()).size == 2
    office.click("Manage ann@example.com")
    office.click("Make substitute")
    expect ann.send(Server.people.list()) fails e and e.kind is :forbidden
    office.click("Manage ann@example.com")
    office.click("Disable")
    expect office.is_visible("substitute, disabled")
    expect ann.send(Server.people.list()) fails e and e.kind is :signed_out
  })
}

test "the office can't give a role, or change their equals or a head" with scenarios {
  play(() => {
    ((ann, _), _) = (invited("ann", :office), invited("bo", :office))
    inviting = Server.people.invite("cy", "cy@example.com", :office)
    expect ann.send(inviting) fails e and e.kind is :forbidden
    for person in ann.send(Server.people.list()) {
      expect ann.send(Server.people.set_disabled(person.id, true)) fails e and e.kind is :forbidden
    }
  })
}

test "a head can disable another, even the first, but not themselves" with scenarios {
  play(() => {
    ((ann, ann_id), first) = (invited("ann", :head), signed_in("admin"))
    ann.send(Server.people.set_disabled(look_up_id(ann, "admin"), true))
    expect first.send(Server.people.list()) fails e and e.kind is :signed_out
    expect ann.send(Server.people.set_disabled(ann_id, true)) fails e and e.kind is :forbidden
  })
}

test "the head corrects a name, and the margin keeps the old one" with scenarios, test_tabs {
  play(() => {
    all = cast.open_school()
    id = all.ink(all.sam, cast.hours(3, 8, 15))
    tab = all.hal.open_tab("/people")
    tab.click("Manage sam@example.com")
    tab.click("Correct the name")
    tab.type("Their name", "Samuel")
    tab.click("Save")
    entry = cast.entry(all.olga, id)
    expect entry.substitute == "Samuel" and entry.lines[0].notes[1].name == "Sam"

    renaming = Server.people.rename(id.substitute_id, Edit.of("Samuel", "Sammy"))
    expect all.olga.send(renaming) fails e and e.kind is :forbidden
  })
}

test "a head who borrows a substitute's name can't put words in their mouth"
    with scenarios, test_tabs {
  play(() => {
    all = cast.open_school()
    id = all.ink(all.sam, cast.hours(1, 8, 15))
    all.rename(all.hal, "Sam")
    all.hal.send(Server.bookings.add_remark(id, "I didn't come in, so don't pay me."))
    all.rename(all.hal, "Hal")
    expect all.olga.open_tab("/").texts(css(".signature span")).last()
      == "Sam (now Hal) remarked for the office"
  })
}

type Writer = hal | olga | sam

// Each turn is a writer, and whose name they're given before they write.
type Turns = List<(Writer, Writer)> where it.size <= 8

test "two people's notes never read alike, whichever names they wrote under" (turns: Turns)
    with scenarios, test_tabs {
  set_time_limit(5m)
  play(() => {
    all = cast.open_school()
    id = all.pencil(all.sam, cast.hours(3, 8, 15))
    writers = [copy all.hal, copy all.olga, copy all.sam]
    for (writer, alias) in turns {
      all.rename(writers[Int(writer)], alias.name)
      writers[Int(writer)].send(Server.bookings.add_remark(id, "Agreed."))
    }

    // While people share a name, the margin still shows which side wrote what.
    disguised = all.sam.open_tab("/").texts(css(".signature span"))
    for writer in Writer.all { all.rename(writers[Int(writer)], writer.name) }
    restored = all.sam.open_tab("/").texts(css(".signature span"))
    for i, (one, _) in turns {
      for j, (other, _) in turns {
        if one != other { expect restored[i + 1] != restored[j + 1] }
        if one is :sam and other is not :sam { expect disguised[i + 1] != disguised[j + 1] }
      }
    }
  })
}

test "an invitation can be withdrawn only until they have an entry" with scenarios {
  play(() => {
    office = cast.open_school().olga
    for name in ["una", "val"] {
      office.send(Server.people.invite(name, "{name}@example.com", :substitute))
    }

    _ = office.send(
      Server.bookings.offer(look_up_id(office, "una"), cast.math(), cast.hours(3, 8, 15), "")
    )
    office.send(Server.people.withdraw(look_up_id(office, "val")))
    expect office.send(Server.people.withdraw(look_up_id(office, "una"))) fails e
      and e.message.contains("disable them instead")
  })
}

test "the office disables a substitute, who is shut out and not mailed, but is still owed"
    with scenarios {
  play(() => {
    all = cast.open_school()
    id = all.ink(all.sam, cast.hours(1, 8, 15))
    scenarios.wait(1m)
    since = checkpoint()
    all.olga.send(Server.people.set_disabled(id.substitute_id, true))
    expect cast.entry(all.sam, id) fails e and e.kind is :signed_out

    all.cancel(id)
    scenarios.wait(1m)
    expect since.outgoing_calls("MAIL sam@example.com").is_empty()
    statements = all.olga.send(Server.months.statements(none)).statements
    expect statements.map(it => "{it.name} {it.totals.total}") == ["Sam 420"]
    listed = all.olga.send(Server.roster.on_day(school.march(1)))
    expect listed.map(it => "{it.name} {it.can_be_booked}") == ["Sam false", "Tia true"]
  })
}

test "inviting again can't demote a head, or rename someone who has joined" with scenarios {
  play(() => {
    all = cast.open_school()
    all.hal.send(Server.people.invite("Hope", "hope@example.com", :head))
    all.olga.send(Server.people.invite("Oona", "una@example.com", :substitute))
    for email in ["hope@example.com", "sam@example.com"] {
      expect all.olga.send(Server.people.invite("Nobody", email, :substitute)) fails _
    }

    all.olga.send(Server.people.invite("Una", "una@example.com", :substitute))
    expect all.hal.send(Server.people.list()).map(it => "{it.name} {it.role.name}")[2..]
      == ["Sam substitute", "Tia substitute", "Hope head", "Una substitute"]
  })
}

test "once an invitee has an entry, only the head can rename them" with scenarios, test_tabs {
  play(() => {
    all = cast.open_school()
    for name in ["Uma", "Uma Rao"] {
      all.olga.send(Server.people.invite(name, "uma@example.com", :substitute))
    }

    uma_id = look_up_id(all.olga, "uma")
    id = all.olga.send(Server.bookings.offer(uma_id, cast.math(), cast.hours(2, 8, 15), ""))
    scenarios.wait(1m)

    (tab, since) = (all.olga.open_tab("/people"), checkpoint())
    tab.click("Invite someone")
    tab.type("Their name", "Una Rao")
    tab.type("Their email", "uma@example.com")
    tab.click("Invite")
    expect tab.is_visible("They have entries as “Uma Rao”, so ask the head to change their name.")
    scenarios.wait(1m)
    expect cast.entry(all.olga, id).substitute == "Uma Rao"
    expect since.outgoing_calls("MAIL").is_empty()

    tab.type("Their name", "Uma Rao")
    tab.click("Invite")
    code = mailed_code("uma", since)

    // A refusal leaves her link working, however the name or the address was spelled.
    expect all.olga.send(Server.people.invite("uma rao", "UMA@example.com", :substitute)) fails e
      and e.message.contains("ask the head")
    anonymous().send(Server.reset.set_password(code, "a-password"))

    _ = all.hal.send(Server.people.rename(uma_id, Edit.of("Uma Rao", "Una Rao")))
    expect cast.entry(all.olga, id).substitute == "Una Rao"
  })
}

test "a struck entry holds a name too, but the head can invite under another" with scenarios {
  play(() => {
    all = cast.open_school()
    all.olga.send(Server.people.invite("Uma", "uma@example.com", :substitute))
    offering =
      Server.bookings.offer(look_up_id(all.olga, "uma"), cast.math(), cast.hours(2, 8, 15), "")
    id = all.olga.send(offering)
    all.cancel(id)

    renaming = Server.people.invite("Una", "uma@example.com", :substitute)
    expect all.olga.send(renaming) fails e and e.kind is :forbidden
    all.hal.send(renaming)
    expect cast.entry(all.olga, id).substitute == "Una"
  })
}

test "the office is told that it can't give a role, and that only the head renames" with scenarios {
  play(() => {
    (all, id) = cast.with_the_booking()
    for giving in [
      Server.people.invite("Ned", "ned@example.com", :office),
      Server.people.set_role(id.substitute_id, :office),
    ] {
      expect all.olga.send(giving) fails e and e.message == "You aren't allowed to do that."
    }

    expect all.olga.send(Server.people.rename(id.substitute_id, Edit.of("Sam", "Samuel"))) fails e
      and e.message == "Only the head can do that."
  })
}
