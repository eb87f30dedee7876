// These scenes correct a booking's teacher or class.
import calls
import tasks
import test_tabs { BrowserTab, css }
import server/scenarios { TestClient, checkpoint, kill, start, wait }
import ./booking { Cover }
import ./bookings { EntryId }
import ./cast {
  bookmark, entry, hours, math, month_for, science, seen, wait_until, with_the_booking,
}
import ./daybook
import ./inbox { only_mail_to }
import ./main { play }
import ./margin { Correction, MarginNote }
import ./months
import ./payslip { Totals }
import ./people

with scenarios

fn gym() -> Cover { Cover { ..math(), lesson: "Gym" } }

fn notes_of(person: TestClient, id: EntryId) -> List<MarginNote> {
  entry(person, id).lines.flat_map(line => line.notes)
}

test "a correction after the cutoff is a note and a mail, and leaves the ink as it was" {
  play(() => {
    (all, id) = with_the_booking()
    wait_until(1, 13)
    (was, since) = (entry(all.sam, id), checkpoint())
    all.correct(id, science(), "Rooms swapped")
    wait(1m)
    expect only_mail_to("sam", since).lines == [
      "Olga of Elm Street School corrected this booking on Mon, Mar 1, 2027, 1:00 pm.",
      "Tue, Mar 2, 8:00 am – 3:00 pm, for Ms. Cole, Science",
      "It was for Mr. Reed, Math.",
      "“Rooms swapped”",
      cast.link_to(id),
    ]
    sent = since.outgoing_calls("MAIL")
    expect sent.size == 1 and sent[0].contains("Booking corrected: Tue, Mar 2")

    kill()
    start([])
    [_, accepted, note] = notes_of(all.sam, id) else panic("it has three notes")
    expect (note.name, note.at, note.remark)
      == ("Olga", "Mon, Mar 1, 2027, 1:00 pm", "Rooms swapped")
    expect note.correction == Correction { before: math(), after: science() }
    expect note.verdict is none and accepted.accepted_for == math()

    shown = all.sam.send(Server.daybook.week(none, "")).days[1].entries[0]
    expect (shown.cover, shown.standing, shown.cutoff) == (science(), :inked, was.cutoff)
    expect shown.lines.map(line => (line.slot, line.is_struck)) == [(was.version.slot, false)]

    statement = month_for(all.sam, 3).statements[0]
    expect statement.totals == Totals { inked: 7 * 60, owed: 0, overlap: 0, total: 7 * 60 }
    expect statement.items.map(item => (item.cited.cover, item.cited.note))
      == [(science(), accepted)]
  })
}

test "a corrected booking is called off late by its own cutoff, and its mail has the new class" {
  play(() => {
    (all, id) = with_the_booking()
    wait_until(1, 11)
    all.correct(id, science())
    wait_until(1, 13)
    since = checkpoint()
    all.cancel(id)
    expect notes_of(all.sam, id)[3].verdict?.distance == "1 h after"
    wait(1m)
    expect only_mail_to("sam", since).lines[1..] == [
      "Tue, Mar 2, 8:00 am – 3:00 pm, for Ms. Cole, Science",
      "The agreed 7 h are still owed.",
      cast.link_to(id),
    ]

    statement = month_for(all.sam, 3).statements[0]
    expect statement.totals.owed == 7 * 60 and statement.items[0].cited.cover == science()
  })
}

type Ending = cancel | decline | withdraw | no_show | overrule

test "what's struck out can't be corrected" {
  play(() => {
    (all, inked) = with_the_booking()
    ending = each(Ending.all)
    id = if ending is :decline { all.pencil(all.sam, hours(3, 8, 12)) } else { inked }
    wait_until(2, 8)
    match ending {
      :cancel => all.cancel(id)
      :decline => all.sam.send(Server.bookings.decline(seen(all.sam, id), ""))
      :withdraw => all.sam.send(Server.bookings.withdraw(seen(all.sam, id), ""))
      :no_show | :overrule => all.mark_no_show(id)
    }

    if ending is :overrule { all.overrule(id) }
    expect all.correct(id, science()) fails e and e.message.contains("struck out")
  })
}

test "a corrected offer stays in pencil, and is accepted only once it has been read again" {
  play(() => {
    all = with_the_booking().0
    id = all.pencil(all.tia, hours(3, 8, 12))
    wait(1m)
    (stale, since) = (seen(all.tia, id), checkpoint())
    all.correct(id, gym())
    wait(1m)
    expect only_mail_to("tia", since).lines[3] == "It's in pencil until you accept it."

    before = entry(all.tia, id)
    expect (before.standing, before.cover) == (:penciled, gym())
    expect all.tia.send(Server.daybook.in_pencil()) == [before]
    expect all.tia.send(Server.bookings.accept(stale)) fails e
      and e.message.contains("changed since you saw it")
    expect entry(all.tia, id) == before

    cast.accept(all.tia, id)
    all.correct(id, science())
    expect month_for(all.tia, 3).statements[0].totals.inked == 4 * 60
    expect notes_of(all.tia, id).map(note => note.accepted_for) == [none, none, some(gym()), none]
  })
}

test "every decision from before a correction is stale, even if it was corrected back" {
  play(() => {
    (all, id) = with_the_booking()
    offer = all.pencil(all.sam, hours(3, 8, 12))
    wait_until(2, 8)
    (olgas, sams, offered) = (seen(all.olga, id), seen(all.sam, id), seen(all.sam, offer))
    covers: List<Cover> = if each(false, true) { [science(), math()] } else { [science()] }
    for cover in covers {
      all.correct(id, cover)
      all.correct(offer, cover)
    }

    for (person, call) in [
      (all.olga, Server.bookings.change(olgas, hours(4, 8, 12), "")),
      (all.olga, Server.bookings.correct(bookmark(olgas), gym(), "")),
      (all.olga, Server.bookings.cancel(olgas, "")),
      (all.olga, Server.bookings.mark_no_show(olgas, "Absent")),
      (all.sam, Server.bookings.withdraw(sams, "")),
      (all.sam, Server.bookings.accept(offered)),
      (all.sam, Server.bookings.decline(offered, "")),
    ] {
      expect person.send(call) fails e and e.message.contains("changed since you saw it")
    }
  })
}

test "neither a remark nor the cutoff's passing makes a correction stale" {
  play(() => {
    (all, id) = with_the_booking()
    shown = seen(all.olga, id)
    all.sam.send(Server.bookings.add_remark(id, "Which room?"))
    wait_until(1, 13)
    all.olga.send(Server.bookings.correct(bookmark(shown), science(), ""))
    all.sam.send(Server.bookings.add_remark(id, "Thanks"))
    expect entry(all.sam, id).cover == science()
      and month_for(all.sam, 3).statements[0].totals.owed == 0
  })
}

test "a lapsed offer is still lapsed once it's corrected, and its mail doesn't say otherwise" {
  play(() => {
    all = with_the_booking().0
    id = all.pencil(all.tia, hours(3, 8, 12))
    wait_until(3, each(9, 13))
    since = checkpoint()
    all.correct(id, gym())
    expect entry(all.tia, id).has_lapsed and not entry(all.tia, id).may_answer
    expect cast.accept(all.tia, id) fails e and e.message.contains("lapsed")
    wait(1m)
    expect only_mail_to("tia", since).lines[2..]
      == ["It was for Mr. Reed, Math.", "The offer has lapsed.", cast.link_to(id)]
  })
}

test "only the office corrects, and not its own booking, and a refusal leaves no note or mail" {
  play(() => {
    (all, id) = with_the_booking()
    (before, since) = (entry(all.olga, id), checkpoint())
    for person in [all.sam, all.tia] {
      expect person.send(
        Server.bookings.correct(bookmark(seen(all.sam, id)), science(), "")
      ) fails e and e.kind is :forbidden
    }

    expect all.correct(id, math(), "Why") fails e
      and e.message == "That's the teacher and the class that it already has."

    all.hal.send(Server.people.set_role(id.substitute_id, each(:office, :head)))
    expect all.sam.send(Server.bookings.correct(bookmark(seen(all.sam, id)), science(), "")) fails e
      and e.kind is :forbidden

    wait(1m)
    expect entry(all.olga, id) == before and since.outgoing_calls("MAIL").is_empty()
  })
}

test "of two corrections and an acceptance at once, just one is saved" {
  play(() => {
    all = cast.open_school()
    id = all.pencil(all.sam, hours(3, 8, 15))
    (people_at_once, shown) = ([all.olga, all.hal, all.sam], seen(all.sam, id))
    calls_at_once = [
      Server.bookings.correct(bookmark(shown), science(), ""),
      Server.bookings.correct(bookmark(shown), gym(), ""),
      Server.bookings.accept(shown),
    ]
    replies = simulate(only: [], () => {
      tasks.map_index(3, i => people_at_once[i].post_call(calls_at_once[i]))
    })

    expect replies.count(reply => reply.status() == 200) == 1
    after = entry(all.olga, id)
    expect (after.standing is :inked) == (after.cover == math())
    expect notes_of(all.olga, id).size == 2
  })
}

test "ink that's over is corrected and corrected back, and can then be marked a no-show" {
  play(() => {
    (all, id) = with_the_booking()
    wait_until(5, 9)
    all.correct(id, science())
    all.correct(id, math())
    expect notes_of(all.sam, id).filter_map(note => note.correction) == [
      Correction { before: math(), after: science() },
      Correction { before: science(), after: math() },
    ]
    expect month_for(all.sam, 3).statements[0].totals.inked == 7 * 60

    all.mark_no_show(id)
    expect all.minutes_due() == 0
  })
}

test "an adjustment links to the note that ended the ink, and not to a correction before it" {
  play(() => {
    var (all, id) = with_the_booking()
    all.skip_to(4, 1)
    all.close(3)
    all.correct(id, science())
    expect all.olga.send(Server.months.statements(none)).statements.is_empty()

    all.mark_no_show(id)
    [line] = month_for(all.sam, 4).statements[0].adjustments else panic("March has one")
    expect line.minutes == -7 * 60
    expect line.notes.map(it => (it.note.act, it.cover)) == [(:marked_no_show, science())]
  })
}

test "a closed month keeps the teacher and class that it closed with, and the daybook moves on" {
  play(() => {
    var (all, id) = with_the_booking()
    closed_with = each(math(), gym())
    if closed_with != math() { all.correct(id, closed_with) }

    // Closing April first takes March with it.
    all.skip_to(5, 3)
    all.close(each(3, 4))
    closed = month_for(all.sam, 3).statements[0]
    expect closed.items.map(item => item.cited.cover) == [closed_with]

    all.correct(id, science())
    kill()
    start([])
    expect month_for(all.sam, 3).statements[0] == closed and entry(all.sam, id).cover == science()
  })
}

test "an adjustment's notes follow a correction until their own month is closed" {
  play(() => {
    var (all, id) = with_the_booking()
    all.skip_to(4, 1)
    all.close(3)
    all.change(id, cast.hours_on(3, 2, 12, 16))
    cast.accept(all.sam, id)
    all.correct(id, gym())
    expect month_for(all.sam, 4).statements[0].adjustments[0].notes.map(it => it.cover)
      == [gym(), gym()]

    all.skip_to(5, 3)
    all.close(4)
    closed = month_for(all.sam, 4).statements[0]
    all.correct(id, science())
    expect month_for(all.sam, 4).statements[0] == closed
      and closed.adjustments[0].notes[0].cover == gym()
    expect month_for(all.sam, 3).statements[0].items[0].cited.cover == math()
  })
}

test "a statement gives a no-show's corrected class, and that of hours owed before a correction" {
  play(() => {
    (all, id) = with_the_booking()
    missed = all.ink(all.sam, hours(3, 8, 12))
    wait_until(3, 8)
    all.change(id, hours(4, 8, 12))
    all.correct(id, gym())
    all.correct(missed, science())
    all.mark_no_show(missed)

    statement = month_for(all.sam, 3).statements[0]
    expect statement.items.map(item => (item.cited.cover, item.is_owed)) == [(gym(), true)]
    expect statement.no_shows.map(it => it.cover) == [science()]
  })
}

fn open_form(clerk: TestClient) -> BrowserTab {
  tab = clerk.open_tab("/")
  tab.click("Correct Sam, Tue, Mar 2, 8:00 am – 3:00 pm")
  tab
}

test "the form starts with the present class, outlasts the cutoff, and leaves both in the margin"
    with test_tabs {
  play(() => {
    all = with_the_booking().0
    wait_until(1, 11, minute: 58)
    tab = open_form(all.olga)
    expect (tab.value("Covering for"), tab.value("Class")) == ("Mr. Reed", "Math")
    tab.type("Covering for", "Ms. Cole")
    tab.type("Class", "Science")
    tab.type("Remark, for the margin (optional)", "Rooms swapped")

    // Another entry's note refreshes the dialog after the cutoff.
    wait_until(1, 12, minute: 2)
    _ = all.pencil(all.tia, hours(9, 8, 12))
    wait(5s)
    expect tab.texts(css("dialog .alert:not(.danger)"))
      == ["The hours stay as they are, and this adds nothing to what's owed."]
    tab.click("Save the correction")
    expect tab.count(css("dialog")) == 0

    for page in [tab, all.sam.open_tab("/")] {
      expect page.texts(css("h3, .ink"))
        == ["Sam for Ms. Cole, Science", "Tue, Mar 2, 8:00 am – 3:00 pm"]
      expect page.texts(css(".signature span, .cover, q")) == [
        "Olga offered",
        "Sam accepted",
        "For Mr. Reed, Math",
        "Olga corrected",
        "From Mr. Reed, Math to Ms. Cole, Science",
        "Rooms swapped",
      ]
    }

    expect open_form(all.hal).value("Class") == "Science"
  })
}

test "the form refuses the same class, a blank teacher, a long class and a stale press"
    with test_tabs {
  play(() => {
    (all, id) = with_the_booking()
    (before, since, olgas) = (entry(all.olga, id), checkpoint(), open_form(all.olga))
    refused: List<(Text, Text, Text)> = [
      ("Mr. Reed", "Math", "That's the teacher and the class that it already has."),
      (" ", "Math", "Enter up to 80 characters."),
      ("Mr. Reed", "x".repeat(81), "Enter up to 80 characters."),
    ]
    for (teacher, lesson, message) in refused {
      olgas.type("Covering for", teacher)
      olgas.type("Class", lesson)
      olgas.click("Save the correction")
      expect olgas.has_text(css("dialog"), message)
    }

    // The server has the same limits as the form.
    call = Server.bookings.correct(bookmark(seen(all.olga, id)), science(), "")
    for body in [call.body.replace("Ms. Cole", " "), call.body.replace("Science", "x".repeat(81))] {
      expect all.olga.post_call(calls.ExportCall { ..call, body }).status() == 400
    }

    wait(1m)
    expect entry(all.olga, id) == before and since.outgoing_calls("MAIL").is_empty()

    olgas.type("Class", "x".repeat(80))
    hals = open_form(all.hal)
    hals.type("Covering for", "Mr. REED")
    hals.click("Save the correction")
    wait(each(0s, 5s))
    olgas.click("Save the correction")
    expect olgas.has_text(css("dialog"), "has changed since")
    expect olgas.has_text(css("dialog"), "For Mr. REED, Math")
    expect entry(all.sam, id).cover == Cover { teacher: "Mr. REED", lesson: "Math" }
  })
}

test "the form warns of the new teacher's other entry, and later warnings go by the correction"
    with test_tabs {
  play(() => {
    all = with_the_booking().0
    offering = Server.bookings.offer(cast.id_of(all.tia), science(), hours(2, 10, 12), "")
    cast.accept(all.tia, all.olga.send(offering))
    (tab, warnings) = (open_form(all.olga), css(".other-cover p"))
    expect tab.count(warnings) == 0
    tab.type("Covering for", "Ms. Cole")
    expect tab.texts(warnings) == ["Tia is in ink from 10:00 am to 12:00 pm."]
    tab.click("Save the correction")

    tab.click("Offer Tue, Mar 2")
    tab.click("Morning")
    tab.type("Covering for", "Mr. Reed")
    expect tab.count(warnings) == 0
    tab.type("Covering for", "Ms. Cole")
    tab.type("From", "11:00")
    expect tab.texts(warnings)
      == ["Sam is in ink from 8:00 am to 3:00 pm.", "Tia is in ink from 10:00 am to 12:00 pm."]
  })
}
