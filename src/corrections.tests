// These scenes correct a booking's teacher or class.
import tasks
import time
import server/scenarios { TestClient, checkpoint, kill, last_as_reply, start, wait }
import ./booking { Cover }
import ./bookings { EntryId }
import ./cast { Cast, entry, hours, math, science, seen, wait_until }
import ./daybook
import ./main { play }
import ./margin { Correction, MarginNote }
import ./months { Statement }
import ./payslip { Totals }
import ./people

with scenarios

// Sam is in ink for Tuesday, March 2, 8:00 to 3:00, for Mr. Reed, Math, and his mail has gone.
fn with_the_booking() -> (Cast, EntryId) {
  all = cast.open_school()
  wait_until(1, 9)
  id = all.ink(all.sam, hours(2, 8, 15))
  wait(1m)
  (all, id)
}

fn gym() -> Cover { Cover { ..math(), lesson: "Gym" } }

fn notes_of(person: TestClient, id: EntryId) -> List<MarginNote> {
  entry(person, id).lines.flat_map(line => line.notes)
}

fn statement_of(person: TestClient, month: time.Month = 3) -> Statement {
  person.send(Server.months.statements(cast.in_2027(month))).statements[0]
}

// The latest mail to someone, without its link.
fn last_mail(since: scenarios.Checkpoint, name: Str) -> List<Text> {
  wait(1m)
  body = last_as_reply(since.outgoing_calls("MAIL {name}@example.com")).body
  body.lines()
    .filter(line => not line.is_blank() and not line.starts_with("https:"))
    .map(it => "{it}")
}

test "a correction after the cutoff is a note and a mail, and leaves the ink as it was" {
  play(() => {
    (all, id) = with_the_booking()
    wait_until(1, 13)
    (was, since) = (entry(all.sam, id), checkpoint())
    all.correct(id, science(), "Rooms swapped")
    expect last_mail(since, "sam") == [
      "Olga of Elm Street School corrected this booking on Mon, Mar 1, 2027, 1:00 pm.",
      "Tue, Mar 2, 8:00 am – 3:00 pm, for Ms. Cole, Science",
      "It was for Mr. Reed, Math.",
      "“Rooms swapped”",
    ]
    sent = since.outgoing_calls("MAIL")
    expect sent.size == 1 and sent[0].contains("Booking corrected: Tue, Mar 2")

    kill()
    start([])
    [_, accepted, note] = notes_of(all.sam, id) else panic("it has three notes")
    expect (note.name, note.at, note.remark)
      == ("Olga", "Mon, Mar 1, 2027, 1:00 pm", "Rooms swapped")
    expect note.correction == Correction { before: math(), after: science() }
    expect note.verdict is none and accepted.accepted_for == math()

    shown = all.sam.send(Server.daybook.week(none, "")).days[1].entries[0]
    expect (shown.cover, shown.standing, shown.cutoff) == (science(), :inked, was.cutoff)
    expect shown.lines.map(line => (line.slot, line.is_struck)) == [(was.version.slot, false)]

    statement = statement_of(all.sam)
    expect statement.totals == Totals { inked: 7 * 60, owed: 0, overlap: 0, total: 7 * 60 }
    expect statement.items.map(item => (item.cover, item.note)) == [(science(), accepted)]
  })
}

test "a corrected booking is called off late by its own cutoff, and its mail has the new class" {
  play(() => {
    (all, id) = with_the_booking()
    wait_until(1, 11)
    all.correct(id, science())
    wait_until(1, 13)
    since = checkpoint()
    all.cancel(id)
    expect notes_of(all.sam, id)[3].verdict?.distance == "1 h after"
    expect last_mail(since, "sam")[1..]
      == ["Tue, Mar 2, 8:00 am – 3:00 pm, for Ms. Cole, Science", "The agreed 7 h are still owed."]

    statement = statement_of(all.sam)
    expect statement.totals.owed == 7 * 60 and statement.items[0].cover == science()
  })
}

type Ending = cancel | decline | withdraw | no_show | overrule

test "what's struck out can't be corrected" {
  play(() => {
    (all, inked) = with_the_booking()
    ending = each(Ending.all)
    id = if ending is :decline { all.pencil(all.sam, hours(3, 8, 12)) } else { inked }
    wait_until(2, 8)
    match ending {
      :cancel => all.cancel(id)
      :decline => all.sam.send(Server.bookings.decline(seen(all.sam, id), ""))
      :withdraw => all.sam.send(Server.bookings.withdraw(seen(all.sam, id), ""))
      :no_show | :overrule => all.mark_no_show(id)
    }

    if ending is :overrule { all.overrule(id) }
    expect all.correct(id, science()) fails e and e.message.contains("struck out")
  })
}

test "a corrected offer stays in pencil, and is accepted only once it has been read again" {
  play(() => {
    all = with_the_booking().0
    id = all.pencil(all.tia, hours(3, 8, 12))
    (stale, since) = (seen(all.tia, id), checkpoint())
    all.correct(id, gym())
    expect last_mail(since, "tia")[3] == "It's in pencil until you accept it."

    before = entry(all.tia, id)
    expect (before.standing, before.cover) == (:penciled, gym())
    expect all.tia.send(Server.daybook.in_pencil()) == [before]
    expect all.tia.send(Server.bookings.accept(stale)) fails e
      and e.message.contains("changed since you saw it")
    expect entry(all.tia, id) == before

    cast.accept(all.tia, id)
    all.correct(id, science())
    expect statement_of(all.tia).totals.inked == 4 * 60
    expect notes_of(all.tia, id).map(note => note.accepted_for) == [none, none, some(gym()), none]
  })
}

test "every decision from before a correction is stale, even if it was corrected back" {
  play(() => {
    (all, id) = with_the_booking()
    offer = all.pencil(all.sam, hours(3, 8, 12))
    wait_until(2, 8)
    (olgas, sams, offered) = (seen(all.olga, id), seen(all.sam, id), seen(all.sam, offer))
    covers: List<Cover> = if each(false, true) { [science(), math()] } else { [science()] }
    for cover in covers {
      all.correct(id, cover)
      all.correct(offer, cover)
    }

    for (person, call) in [
      (all.olga, Server.bookings.change(olgas, hours(4, 8, 12), "")),
      (all.olga, Server.bookings.correct(olgas, gym(), "")),
      (all.olga, Server.bookings.cancel(olgas, "")),
      (all.olga, Server.bookings.mark_no_show(olgas, "Absent")),
      (all.sam, Server.bookings.withdraw(sams, "")),
      (all.sam, Server.bookings.accept(offered)),
      (all.sam, Server.bookings.decline(offered, "")),
    ] {
      expect person.send(call) fails e and e.message.contains("changed since you saw it")
    }
  })
}

test "neither a remark nor the cutoff's passing makes a correction stale" {
  play(() => {
    (all, id) = with_the_booking()
    shown = seen(all.olga, id)
    all.sam.send(Server.bookings.add_remark(id, "Which room?"))
    wait_until(1, 13)
    all.olga.send(Server.bookings.correct(shown, science(), ""))
    all.sam.send(Server.bookings.add_remark(id, "Thanks"))
    expect entry(all.sam, id).cover == science() and statement_of(all.sam).totals.owed == 0
  })
}

test "a lapsed offer is still lapsed once it's corrected, and its mail doesn't say otherwise" {
  play(() => {
    all = with_the_booking().0
    id = all.pencil(all.tia, hours(3, 8, 12))
    wait_until(3, each(9, 13))
    since = checkpoint()
    all.correct(id, gym())
    expect entry(all.tia, id).has_lapsed and not entry(all.tia, id).may_answer
    expect cast.accept(all.tia, id) fails e and e.message.contains("lapsed")
    expect last_mail(since, "tia")[2..] == ["It was for Mr. Reed, Math.", "The offer has lapsed."]
  })
}

test "only the office corrects, and not its own booking, and a refusal leaves no note or mail" {
  play(() => {
    (all, id) = with_the_booking()
    (before, since) = (entry(all.olga, id), checkpoint())
    for person in [all.sam, all.tia] {
      expect person.send(Server.bookings.correct(seen(all.sam, id), science(), "")) fails e
        and e.kind is :forbidden
    }

    expect all.correct(id, math(), "Why") fails e
      and e.message == "That's the teacher and the class that it already has."

    all.hal.send(Server.people.set_role(id.substitute_id, each(:office, :head)))
    expect all.sam.send(Server.bookings.correct(seen(all.sam, id), science(), "")) fails e
      and e.kind is :forbidden

    wait(1m)
    expect entry(all.olga, id) == before and since.outgoing_calls("MAIL").is_empty()
  })
}

test "of two corrections and an acceptance at once, just one is saved" {
  play(() => {
    all = cast.open_school()
    id = all.pencil(all.sam, hours(3, 8, 15))
    (people_at_once, shown) = ([all.olga, all.hal, all.sam], seen(all.sam, id))
    calls_at_once = [
      Server.bookings.correct(shown, science(), ""),
      Server.bookings.correct(shown, gym(), ""),
      Server.bookings.accept(shown),
    ]
    replies = simulate(only: [], () => {
      tasks.map_index(3, i => people_at_once[i].post_call(calls_at_once[i]))
    })

    expect replies.count(reply => reply.status() == 200) == 1
    after = entry(all.olga, id)
    expect (after.standing is :inked) == (after.cover == math())
    expect notes_of(all.olga, id).size == 2
  })
}

test "ink that's over is corrected and corrected back, and can then be marked a no-show" {
  play(() => {
    (all, id) = with_the_booking()
    wait_until(5, 9)
    all.correct(id, science())
    all.correct(id, math())
    expect notes_of(all.sam, id).filter_map(note => note.correction) == [
      Correction { before: math(), after: science() },
      Correction { before: science(), after: math() },
    ]
    expect statement_of(all.sam).totals.inked == 7 * 60

    all.mark_no_show(id)
    expect all.minutes_due() == 0
  })
}

test "an adjustment links to the note that ended the ink, and not to a correction before it" {
  play(() => {
    (before, id) = with_the_booking()
    var all = before
    all.skip_to(4, 1)
    all.close(3)
    all.correct(id, science())
    expect all.olga.send(Server.months.statements(none)).statements.is_empty()

    all.mark_no_show(id)
    [line] = statement_of(all.sam, 4).adjustments else panic("March has one")
    expect line.minutes == -7 * 60
    expect line.notes.map(it => (it.note.act, it.cover)) == [(:marked_no_show, science())]
  })
}

test "a closed month keeps the teacher and class that it closed with, and the daybook moves on" {
  play(() => {
    (before, id) = with_the_booking()
    var all = before
    closed_with = each(math(), gym())
    if closed_with != math() { all.correct(id, closed_with) }

    // Closing April first takes March with it.
    all.skip_to(5, 3)
    all.close(each(3, 4))
    closed = statement_of(all.sam)
    expect closed.items.map(item => item.cover) == [closed_with]

    all.correct(id, science())
    kill()
    start([])
    expect statement_of(all.sam) == closed and entry(all.sam, id).cover == science()
  })
}

test "an adjustment's notes follow a correction until their own month is closed" {
  play(() => {
    (before, id) = with_the_booking()
    var all = before
    all.skip_to(4, 1)
    all.close(3)
    all.change(id, bookings.Hours { ..hours(2, 12, 16), is_already_worked: true })
    cast.accept(all.sam, id)
    all.correct(id, gym())
    expect statement_of(all.sam, 4).adjustments[0].notes.map(it => it.cover) == [gym(), gym()]

    all.skip_to(5, 3)
    all.close(4)
    closed = statement_of(all.sam, 4)
    all.correct(id, science())
    expect statement_of(all.sam, 4) == closed and closed.adjustments[0].notes[0].cover == gym()
    expect statement_of(all.sam, 3).items[0].cover == math()
  })
}

test "a statement gives a no-show's corrected class, and that of hours owed before a correction" {
  play(() => {
    (all, id) = with_the_booking()
    missed = all.ink(all.sam, hours(3, 8, 12))
    wait_until(3, 8)
    all.change(id, hours(4, 8, 12))
    all.correct(id, gym())
    all.correct(missed, science())
    all.mark_no_show(missed)

    statement = statement_of(all.sam)
    expect statement.items.map(item => (item.cover, item.is_owed)) == [(gym(), true)]
    expect statement.no_shows.map(it => it.cover) == [science()]
  })
}
