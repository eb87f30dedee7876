import server/scenarios { checkpoint, kill, set_peer, start, wait }
import ./cast { hours, link_to, open_school }
import ./inbox { mail_to, only_mail_to }
import ./main { play }
import ./bookings
import ./people { invited }

test "a substitute is mailed about each of the office's notes, and nobody else is" with scenarios {
  play(() => {
    all = open_school()
    since = checkpoint()
    id = all.pencil(all.sam, hours(1, 8, 12))
    all.change(id, hours(1, 8, 15))
    cast.accept(all.sam, id)
    wait(1m)
    all.cancel(id)
    wait(1m)

    sent = mail_to("sam", since)
    expect sent.size == 3 and mail_to("tia", since).is_empty()
    expect sent[2].lines == [
      "Olga of Elm Street School canceled this booking on Mon, Mar 1, 2027, 4:01 am.",
      "Mon, Mar 1, 8:00 am – 3:00 pm, for Mr. Reed, Math",
      "The agreed 7 h are still owed.",
      link_to(id),
    ]
  })
}

test "the mail about a change has both wordings, and the office's reason" with scenarios {
  play(() => {
    all = open_school()
    id = all.ink(all.sam, hours(3, 8, 15))
    wait(1m)
    since = checkpoint()
    all.olga.send(Server.bookings.change(cast.seen(all.olga, id), hours(4, 8, 12), "A field trip"))
    wait(1m)

    expect only_mail_to("sam", since).lines[1..5] == [
      "Thu, Mar 4, 8:00 am – 12:00 pm, for Mr. Reed, Math",
      "It was for Wed, Mar 3, 8:00 am – 3:00 pm.",
      "“A field trip”",
      "It's in pencil until you accept it.",
    ]
  })
}

test "a substitute is mailed about a no-show, and about its overruling" with scenarios {
  play(() => {
    all = open_school()
    id = all.ink(all.sam, hours(2, 8, 15))
    cast.wait_until(2, 8)
    since = checkpoint()
    all.mark_no_show(id)
    wait(1m)
    all.overrule(id)
    wait(1m)

    sent = mail_to("sam", since)
    expect sent.size == 2 and since.outgoing_calls("MAIL").size == 2
    expect sent[0].subject == "No-show marked: Tue, Mar 2, 8:00 am – 3:00 pm"
    expect sent[1].subject == "No-show overruled: Tue, Mar 2, 8:00 am – 3:00 pm"
    expect sent[0].lines == [
      "Olga of Elm Street School marked a no-show on this booking on Tue, Mar 2, 2027, 8:00 am.",
      "Tue, Mar 2, 8:00 am – 3:00 pm, for Mr. Reed, Math",
      "“Didn't come”",
      link_to(id),
    ]
    expect sent[1].lines[..4] == [
      "Hal of Elm Street School overruled the no-show on this booking on Tue, Mar 2, 2027, 8:01 am.",
      "Tue, Mar 2, 8:00 am – 3:00 pm, for Mr. Reed, Math",
      "“He was in the gym”",
      "The agreed 7 h are still owed.",
    ]
  })
}

// How many mails each of these people has been sent.
fn mail_counts(since: scenarios.Checkpoint, names: [Str]) -> List<Int> {
  names.map(name => mail_to(name, since).size)
}

test "a withdrawal or a decline is mailed once, to just the working office" with scenarios {
  play(() => {
    all = open_school()
    all.hal.send(Server.people.set_disabled(invited("Dee", :office).1, true))
    all.hal.send(Server.people.invite("Ned", "ned@example.com", :office))
    (id, is_inked) = (all.pencil(all.sam, hours(2, 8, 15)), each(true, false))
    if is_inked { cast.accept(all.sam, id) }
    cast.wait_until(2, 6)

    since = checkpoint()
    for status in [200, 400] {
      shown = cast.seen(all.sam, id)
      call = if is_inked {
        Server.bookings.withdraw(shown, "Fever")
      } else {
        Server.bookings.decline(shown, "Fever")
      }

      expect all.sam.post_call(call).status() == status
      wait(1m)
      expect mail_counts(since, ["olga", "admin"]) == [1, 1]
      expect since.outgoing_calls("MAIL").size == 2
    }

    (did, left) = if is_inked { ("withdrew from", "withdrawn") } else { ("declined", "declined") }
    for sent in [only_mail_to("olga", since), only_mail_to("admin", since)] {
      expect sent.subject == "Booking {left}: Tue, Mar 2, 8:00 am – 3:00 pm"
      expect sent.lines == [
        "Sam {did} this booking on Tue, Mar 2, 2027, 6:00 am.",
        "Tue, Mar 2, 8:00 am – 3:00 pm, for Mr. Reed, Math",
        "“Fever”",
        link_to(id),
      ]
    }
  })
}

test "the office's mail outlasts an outage, and skips whoever has left the office" with scenarios {
  play(() => {
    all = open_school()
    (id, dee_id) = (all.ink(all.sam, hours(2, 8, 15)), invited("Dee", :office).1)
    wait(1m)
    set_peer("smtp", :down)
    all.sam.send(Server.bookings.withdraw(cast.seen(all.sam, id), "Fever"))
    wait(1m)
    all.hal.send(Server.people.set_role(cast.id_of(all.olga), :substitute))
    all.hal.send(Server.people.set_disabled(dee_id, true))
    kill()

    since = checkpoint()
    set_peer("smtp", :ok)
    start([])
    wait(20m)
    expect mail_counts(since, ["admin", "olga", "dee"]) == [1, 0, 0]
  })
}

test "a subject says what was done, and gives the hours as they now stand" with scenarios {
  play(() => {
    since = checkpoint()
    (all, id) = cast.with_the_booking()
    all.change(id, hours(3, 8, 12))
    wait(1m)
    all.cancel(id)
    wait(1m)

    // The first is his invitation.
    sent = mail_to("sam", since)[1..]
    expect sent.map(mail => mail.subject) == [
      "Booking offered: Tue, Mar 2, 8:00 am – 3:00 pm",
      "Booking changed: Wed, Mar 3, 8:00 am – 12:00 pm",
      "Booking canceled: Wed, Mar 3, 8:00 am – 12:00 pm",
    ]
    expect sent.map(mail => mail.lines[0]) == [
      "Olga of Elm Street School offered this booking on Mon, Mar 1, 2027, 9:00 am.",
      "Olga of Elm Street School changed this booking on Mon, Mar 1, 2027, 9:01 am.",
      "Olga of Elm Street School canceled this booking on Mon, Mar 1, 2027, 9:02 am.",
    ]
  })
}

test "each kind of mail outlasts an outage and a restart, and goes out once" with scenarios {
  play(() => {
    var (all, id) = cast.with_the_booking()
    all.skip_to(4, 1)
    set_peer("smtp", :down)
    all.close(3)
    tias = all.pencil(all.tia, cast.hours_on(4, 6, 8, 12))
    all.sam.send(Server.bookings.withdraw(cast.seen(all.sam, id), ""))
    wait(1m)
    kill()

    since = checkpoint()
    set_peer("smtp", :ok)
    start([])
    wait(20m)
    sent = ["sam", "tia", "olga", "admin"].map(name => only_mail_to(name, since))
    expect since.outgoing_calls("MAIL").size == 4
    expect sent.map(mail => mail.subject) == [
      "March 2027 is closed: 7 h to pay",
      "Booking offered: Tue, Apr 6, 8:00 am – 12:00 pm",
      "Booking withdrawn: Tue, Mar 2, 8:00 am – 3:00 pm",
      "Booking withdrawn: Tue, Mar 2, 8:00 am – 3:00 pm",
    ]
    expect sent.filter_map(mail => mail.lines.last()) == [
      "https://app.example/months/{id.substitute_id}?month=2027-03",
      link_to(tias),
      link_to(id),
      link_to(id),
    ]
  })
}

test "each kind of notice that an earlier release queued is read as that kind" {
  (fields, kind) = each(
    (`"number":2`, Kind.note_for_substitute(2)),
    (`"number":2,"clerk_id":"olga"`, Kind.note_for_clerk("olga", 2)),
    (`"month":"2027-03"`, Kind.closing(cast.in_2027(3))),
  )

  queued = `{"substitute_id":"sam","subject":"News","text":"Hello",` + fields + "}"
  expect json.decode_saved<Notice>(queued)
    == Notice { substitute_id: "sam", kind, subject: "News", text: "Hello" }
}
