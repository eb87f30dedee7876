// These scenes call the server directly, as anyone could.
import tasks
import server/scenarios { anonymous, kill, start, wait }
import ./cast { entry, hours, id_of, math, open_school, seen, wait_until }
import ./main { play }
import ./setup
import ./people
import ./months

with scenarios

test "a booking is penciled, inked, changed back to pencil, and inked again" {
  play(() => {
    all = open_school()
    id = all.pencil(all.sam, hours(3, 8, 15))
    expect entry(all.sam, id).standing is :penciled
    cast.accept(all.sam, id)
    expect entry(all.olga, id).standing is :inked

    wait(2h)
    all.change(id, hours(4, 8, 12))
    expect entry(all.olga, id).standing is :penciled
    cast.accept(all.sam, id)

    notes = entry(all.sam, id).lines.flat_map(line => line.notes)
    expect notes.map(note => "{note.act.name} {note.name} {note.at}") == [
      "offered Olga Mon, Mar 1, 2027, 4:00 am",
      "accepted Sam Mon, Mar 1, 2027, 4:00 am",
      "changed Olga Mon, Mar 1, 2027, 6:00 am",
      "accepted Sam Mon, Mar 1, 2027, 6:00 am",
    ]
  })
}

test "each reason that's given is kept in the margin" {
  play(() => {
    all = open_school()
    ids = [3, 4, 5].map(day => {
      all.olga.send(Server.bookings.offer(id_of(all.sam), math(), hours(day, 8, 15), "Please"))
    })

    all.olga.send(Server.bookings.change(seen(all.olga, ids[0]), hours(3, 8, 12), "Shorter"))
    all.olga.send(Server.bookings.cancel(seen(all.olga, ids[0]), "Snow"))
    all.sam.send(Server.bookings.decline(seen(all.sam, ids[1]), "Away"))
    cast.accept(all.sam, ids[2])
    all.sam.send(Server.bookings.withdraw(seen(all.sam, ids[2]), "Ill"))

    notes = ids.flat_map(id => entry(all.sam, id).lines.flat_map(line => line.notes))
    expect notes.map(note => note.remark)
      == ["Please", "Shorter", "Snow", "Please", "Away", "Please", "", "Ill"]
  })
}

test "a stale acceptance is refused and changes nothing, even if the hours were put back" {
  play(() => {
    all = open_school()
    id = all.pencil(all.sam, hours(3, 8, 15))
    stale = seen(all.sam, id)
    all.change(id, hours(4, 8, 15))
    if each(false, true) { all.change(id, hours(3, 8, 15)) }

    before = entry(all.olga, id)
    expect all.sam.send(Server.bookings.accept(stale)) fails e
      and e.message.contains("changed since you saw it")
    expect entry(all.olga, id) == before
  })
}

test "overlapping ink is refused, but hours that only touch aren't, nor are another's" {
  play(() => {
    all = open_school()
    morning = all.ink(all.sam, hours(3, 8, 12))
    midday = all.pencil(all.sam, hours(3, 11, 12))
    expect cast.accept(all.sam, midday) fails e
      and e.message
        == "You're already inked in for Wed, Mar 3, 8:00 am – 12:00 pm, which overlaps this."

    _ = all.ink(all.sam, hours(3, 12, 15))
    _ = all.ink(all.tia, hours(3, 8, 12))
    all.cancel(morning)
    cast.accept(all.sam, midday)
  })
}

test "of four overlapping offers that are accepted at once, just one is inked" {
  play(() => {
    all = open_school()
    ids = [8, 9, 10, 11].map(hour => all.pencil(all.sam, hours(3, hour, 12)))
    offers = ids.map(id => seen(all.sam, id))
    replies = simulate(
      only: [],
      () => tasks.map_index(4, i => all.sam.post_call(Server.bookings.accept(offers[i]))),
    )
    expect replies.count(reply => reply.status() == 200) == 1
    expect ids.count(id => entry(all.olga, id).standing is :inked) == 1
  })
}

test "if a change races an acceptance, one is refused, and the new hours are never in ink" {
  play(() => {
    all = open_school()
    id = all.pencil(all.sam, hours(3, 8, 15))
    accepting = Server.bookings.accept(seen(all.sam, id))
    changing = Server.bookings.change(seen(all.olga, id), hours(4, 8, 15), "")
    replies = simulate(only: [], () => tasks.map_index(2, i => {
      if i == 0 { all.sam.post_call(accepting) } else { all.olga.post_call(changing) }
    }))

    expect replies.count(reply => reply.status() == 200) == 1
    after = entry(all.olga, id)
    expect (after.standing, after.version.slot.date.day) is (:inked, 3) | (:penciled, 4)
  })
}

test "the office is stopped once if the cutoff has passed since it looked" {
  play(() => {
    all = open_school()
    id = all.ink(all.sam, hours(2, 8, 15))
    in_time = seen(all.olga, id)
    wait(9h)
    expect all.olga.send(Server.bookings.cancel(in_time, "")) fails e and e.message == cutoff_passed
    all.cancel(id)
    expect entry(all.sam, id).lines[0].is_owed
  })
}

test "a booking keeps its cutoff when the head sets a later one, and the zone can't change" {
  play(() => {
    all = open_school()
    id = all.ink(all.sam, hours(2, 8, 15))
    (was, later) = (setup.elm_street(), setup.Settings { ..setup.elm_street(), cutoff_days: 0 })
    _ = all.hal.send(Server.setup.update(calls.Edit.of(was, later)))
    newer = all.ink(all.tia, hours(2, 8, 15))
    wait(9h)
    all.cancel(id)
    all.cancel(newer)
    expect entry(all.sam, id).lines[0].is_owed and not entry(all.tia, newer).lines[0].is_owed

    moving = calls.Edit.of(later, setup.Settings { ..later, zone_name: "UTC" })
    expect all.hal.send(Server.setup.update(moving)) fails e and e.message.contains("time zone")
  })
}

test "hours that are backward, far off or over are refused" {
  play(() => {
    all = open_school()
    expect all.pencil(all.sam, hours(3, 12, each(8, 12))) fails e
      and e.message.contains("after the start")
    for year in [0, 2029, 9999] {
      far_off = Hours { ..hours(3, 8, 15), date: time.Date { year, month: 1, day: 1 } }
      expect all.pencil(all.sam, far_off) fails e and e.field == "date"
    }

    expect all.pencil(all.sam, hours(1, 1, 3)) fails e and e.message.contains("hours are over")
    _ = all.ink(all.sam, Hours { ..hours(1, 1, 3), is_already_worked: true })

    ignored = all.pencil(all.sam, hours(1, 5, 6))
    wait(2h)
    expect cast.accept(all.sam, ignored) fails e and e.message.contains("lapsed")
  })
}

test "an offer can be accepted a minute before it begins, and then stays in ink" {
  play(() => {
    all = open_school()
    id = all.pencil(all.sam, hours(2, 8, 15))
    wait_until(2, 7, minute: 59)
    cast.accept(all.sam, id)
    wait_until(2, 9)
    expect not entry(all.sam, id).has_lapsed and all.minutes_due() == 7 * 60
  })
}

test "a lapsed offer is penciled in again for a late arrival, and lasts until its end" {
  play(() => {
    all = open_school()
    id = all.pencil(all.sam, hours(2, 8, 15))
    first = seen(all.sam, id)
    wait_until(2, 8, minute: 20)
    all.change(id, hours(2, 8, 15))
    expect all.sam.send(Server.bookings.accept(first)) fails e
      and e.message.contains("changed since you saw it")

    if each(true, false) {
      wait_until(2, 8, minute: 25)
      cast.accept(all.sam, id)
      expect all.minutes_due() == 7 * 60
    } else {
      wait_until(2, 15)
      expect cast.accept(all.sam, id) fails e and e.message.starts_with("Those hours are over")
      expect entry(all.sam, id).has_lapsed and all.minutes_due() == 0
    }
  })
}

test "an offer lapses at its start on the night that the clocks go forward" {
  play(() => {
    all = open_school()
    (sams, tias) = (all.pencil(all.sam, hours(14, 1, 4)), all.pencil(all.tia, hours(14, 1, 4)))
    wait_until(14, 0, minute: 59)
    cast.accept(all.sam, sams)
    wait_until(14, 1)
    expect cast.accept(all.tia, tias) fails e and e.message.starts_with("Those hours have begun")
  })
}

test "a booking may be a year off to the day, and its hours are over from the minute they end" {
  play(() => {
    all = open_school()
    id = all.pencil(all.sam, hours(3, 8, 15))
    for away in [-367, -366, 366, 367] {
      date = school.march(1).plus_days(away) else panic("it's on the calendar")
      when = Hours { ..hours(1, 8, 15), date, is_already_worked: true }
      if away.abs() == 366 {
        _ = all.pencil(all.sam, when)
        all.change(id, when)
      } else {
        expect all.pencil(all.sam, when) fails e and e.field == "date"
        expect all.change(id, when) fails e and e.field == "date"
      }
    }

    expect all.change(id, hours(1, 3, 4)) fails e and e.message.contains("hours are over")
    all.change(id, Hours { ..hours(1, 3, 4), end: slots.clock_at(4 * 60 + 1) })
  })
}

test "each step is refused to everyone whose step it isn't" {
  play(() => {
    all = open_school()
    id = all.pencil(all.sam, hours(3, 8, 15))
    shown = seen(all.sam, id)
    for answer in [
      Server.bookings.accept(shown),
      Server.bookings.decline(shown, ""),
      Server.bookings.withdraw(shown, ""),
    ] {
      expect all.hal.send(answer) fails e and e.kind is :forbidden
      expect all.tia.send(answer) fails e and e.kind is :not_found
      expect anonymous().send(answer) fails e and e.kind is :signed_out
    }

    for call in [
      Server.bookings.cancel(shown, ""),
      Server.bookings.change(shown, hours(3, 8, 16), ""),
    ] {
      expect all.sam.send(call) fails e and e.kind is :forbidden
    }

    offering = Server.bookings.offer(id_of(all.sam), math(), hours(4, 8, 15), "")
    expect all.sam.send(offering) fails e and e.kind is :forbidden
    expect entry(all.tia, id) fails e and e.kind is :not_found
  })
}

test "only a current substitute is booked, and one who joins the office can't cancel their own" {
  play(() => {
    all = open_school()
    (id, tia_id) = (all.ink(all.sam, hours(1, 8, 15)), id_of(all.tia))
    all.hal.send(Server.people.set_role(id.substitute_id, :office))
    all.hal.send(Server.people.set_disabled(tia_id, true))
    expect all.sam.send(Server.bookings.cancel(seen(all.sam, id), "")) fails e
      and e.kind is :forbidden

    for who in [copy id.substitute_id, tia_id, "nobody"] {
      offering = Server.bookings.offer(who, math(), hours(4, 8, 15), "")
      expect all.olga.send(offering) fails e and e.field == "substitute_id"
    }
  })
}

test "a late cancellation is noted once, through crashes, disk faults and a restart" {
  set_time_limit(5m)
  play(() => {
    all = open_school()
    id = all.ink(all.sam, hours(1, 8, 15))
    canceling = Server.bookings.cancel(seen(all.olga, id), "Mr. Reed is back.")
    same_call = all.olga.with_header("idempotency-key", "one-press")
    _ = simulate(() => same_call.post_call(canceling))
    same_call.send(canceling)

    before = entry(all.sam, id)
    expect before.lines[0].is_owed and before.lines[0].notes.size == 3
    kill()
    start([])
    expect entry(all.sam, id) == before
  })
}

test "a no-show frees its hours and stops them counting, until a head overrules it once" {
  play(() => {
    all = open_school()
    id = all.ink(all.sam, hours(2, 8, 15))
    cast.wait_until(2, 7, 59)
    expect all.mark_no_show(id) fails e and e.message.contains("haven't begun")
    cast.wait_until(2, 8)
    expect all.olga.send(Server.bookings.mark_no_show(seen(all.olga, id), each("", " "))) fails e
      and e.message == "Give a reason, for the margin."
    all.mark_no_show(id)
    expect all.minutes_due() == 0 and entry(all.sam, id).lines[0].is_struck

    _ = all.ink(all.sam, hours(2, 10, 15))
    expect all.minutes_due() == 5 * 60
    expect all.olga.send(Server.bookings.overrule(seen(all.olga, id), "Sorry")) fails e
      and e.kind is :forbidden
    expect all.hal.send(Server.bookings.overrule(seen(all.hal, id), "")) fails e
      and e.message == "Give a reason, for the margin."

    all.overrule(id)
    line = entry(all.sam, id).lines[0]
    expect all.minutes_due() == 7 * 60 and line.is_struck and line.is_owed
    expect all.overrule(id) fails e and e.message.contains("no standing no-show")
    expect all.mark_no_show(id) fails e and e.message.contains("isn't in ink")
  })
}

test "a no-show leaves an earlier late change owed, and then takes only remarks" {
  play(() => {
    all = open_school()
    id = all.ink(all.sam, hours(2, 8, 15))
    cast.wait_until(1, 13)
    all.change(id, hours(2, 12, 16))
    expect all.mark_no_show(id) fails e and e.message.contains("isn't in ink")
    cast.accept(all.sam, id)
    expect all.minutes_due() == 8 * 60

    cast.wait_until(2, 12)
    all.mark_no_show(id)
    totals = all.olga.send(Server.months.statements(none)).statements[0].totals
    expect (totals.total, totals.owed) == (7 * 60, 7 * 60)

    if each(false, true) { all.overrule(id) }
    expect all.sam.send(Server.bookings.withdraw(seen(all.sam, id), "")) fails e
      and e.message.contains("isn't in ink")
    expect all.cancel(id) fails e and e.message.contains("struck out")
    expect all.change(id, hours(3, 8, 15)) fails e and e.message.contains("struck out")
    for person in [all.sam, all.olga] { person.send(Server.bookings.add_remark(id, "Noted.")) }
  })
}

test "a no-show or an overruling is refused if it's stale, or on one's own booking" {
  play(() => {
    all = open_school()
    (id, other) = (all.ink(all.sam, hours(1, 8, 12)), all.ink(all.sam, hours(1, 12, 15)))
    cast.wait_until(1, 12)
    stale = seen(all.hal, id)
    all.change(id, hours(1, 8, 13))
    all.mark_no_show(other)
    cast.accept(all.sam, id)
    expect all.hal.send(Server.bookings.mark_no_show(stale, "Absent")) fails e
      and e.message.contains("has changed since")

    all.hal.send(Server.people.set_role(id.substitute_id, :head))
    expect all.sam.send(Server.bookings.mark_no_show(seen(all.sam, id), "Absent")) fails e
      and e.kind is :forbidden
    expect all.sam.send(Server.bookings.overrule(seen(all.sam, other), "Present")) fails e
      and e.kind is :forbidden

    all.mark_no_show(id)
    expect all.hal.send(Server.bookings.overrule(stale, "Present")) fails e
      and e.message.contains("has changed since")
  })
}
