import calls { Edit, Seen }
import sql { Sql }
import server/access_test { Customer }
import server/request_search
import server/scenarios { TestClient, anonymous }
import server/two_worlds
import ./account { signed_in }
import ./bookings { Bookmark, EntryId, Version }
import ./cast { bookmark, hours, hours_on, id_of, math, science, seen }
import ./main { play }
import ./people { invited }
import ./setup { elm_street }
import ./entries
import ./daybook
import ./months
import ./sample
import ./closing

// This fails if a substitute can see or change what's another's, or use what's only for the office.
// It finds each export by itself.
test "each route keeps users apart" with scenarios {
  set_time_limit(5m)
  access_test.run(play_with_open_book, set_up_users, [
    :shared("/_calls/reset/*"),
    :untested("/_calls/setup/open_book"),  // It works only once, so setup.tests covers it.
  ])
}

// This is a run of its own, since one that's given `read_rows` reaches fewer of the writes.
test "no route shows a substitute an address of the office's" with scenarios {
  set_time_limit(5m)
  exceptions: List<access_test.Exception> = [
    :shared("/_calls/reset/*"),
    :untested("/_calls/setup/open_book /_calls/sample/load"),  // These need an unopened book.

    // The run above shows that these refuse a substitute.
    :untested("/_calls/closing/close /_calls/bookings/overrule"),
  ]
  access_test.run(play_with_open_book, set_up_secret_office, except: exceptions, read_rows: answer)
}

fn set_up_secret_office(name: Str) -> Customer {
  customer = set_up_users(name)
  (clerk, substitute) = (customer.staff[1], customer.people[0])
  missed = clerk.send(Server.bookings.offer(id_of(substitute), math(), hours_on(2, 5, 8, 12), ""))
  cast.accept(substitute, missed)
  clerk.send(Server.bookings.mark_no_show(seen(clerk, missed), "No {name}"))
  _ = seen(substitute, missed)
  Customer { ..customer, never_sees: [(customer.people, office_addresses())] }
}

// `never_sees` takes a query. There's no SQL here, so `answer` stands in for a database.
fn office_addresses() -> Sql { "select address from office" }

fn answer(query: Sql) -> List<List<Text?>> {
  if query.text_if_constant() != office_addresses().text_if_constant() { return [] }

  clerks = access_test.names.flat_map(name => [at_desk("clerk", name), at_desk("left", name)])
  (clerks + ["admin"]).map(clerk => [some("{clerk}@example.com")])
}

// The office is mailed about both users, and the test refuses a mail that has both their names. So
// a clerk's address has only an initial, and it's `never_sees` that notices if that leaks.
fn at_desk(desk: Str, user_name: Str) -> Text { "{desk}-{user_name.first_bytes(1)}" }

test "no request breaks a rule, or gets a 500" (seed: request_search.Seed) with scenarios {
  set_time_limit(5m)

  // The search can't get these to save, since they need an open invitation or an unopened book.
  // Nor does it get as far as a no-show, which model.tests plays.
  never_saved: [Str] = [
    "POST /_calls/bookings/mark_no_show",
    "POST /_calls/bookings/overrule",
    "POST /_calls/people/withdraw",
    "POST /_calls/reset/set_password",
    "POST /_calls/sample/load",
    "POST /_calls/setup/open_book",
  ]
  request_search.run(play_with_open_book, seed, set_up_long_history, except: never_saved)
}

// The search replays parts of its set-up, so this gives it a correction, and a booking that's
// changed several times.
fn set_up_long_history(name: Str) -> Customer {
  customer = set_up_users(name)
  (head, substitute) = (customer.staff[0], customer.people[0])
  second = EntryId { substitute_id: id_of(substitute), number: 2 }
  head.send(Server.bookings.correct(bookmark(seen(head, second)), science(), ""))

  id = head.send(Server.bookings.offer(id_of(substitute), math(), hours(1, 8, 15), ""))
  for day in 22..=25 {
    cast.accept(substitute, id)
    head.send(Server.bookings.change(seen(head, id), hours(day, 8, 15), ""))
  }

  customer
}

fn play_with_open_book(scene: fn()) {
  play(() => {
    head = signed_in("admin")
    head.send(Server.setup.open_book("Hal", elm_street()))
    :ready(january) =
      head.send(Server.closing.preview(cast.in_2027(1))) else panic("January is over")
    head.send(Server.closing.close(Seen.of(january.version)))
    scene()
  })
}

// The next five play a scene twice, changing only a secret, and fail if any route then sends an
// outsider something different.
test "a substitute can't tell that another has been booked" with scenarios {
  set_time_limit(5m)
  two_worlds.run(play, worlds => {
    all = cast.open_school()
    (own, sam_id) = (all.pencil(all.tia, hours(1, 8, 15)), id_of(all.sam))
    secret = EntryId { substitute_id: sam_id, number: 1 }
    _ = worlds.secretly(owner: all.olga, outsiders: [copy all.tia, anonymous()], () => {
      reply = all.olga.post_call(Server.bookings.offer(sam_id, math(), hours(1, 8, 15), ""))
      cast.accept(all.sam, secret)
      reply
    })

    forged = Bookmark { id: secret, decisions_seen: 2 }
    guess = Seen.of(Version { ..cast.entry(all.tia, own).version, bookmark: forged })
    _ = all.tia.post_call(Server.entries.one(secret))
    _ = all.tia.post_call(Server.bookings.withdraw(guess, ""))
    _ = all.tia.post_call(Server.daybook.week(none, sam_id))
    _ = all.tia.post_call(Server.months.statements(none))
    try_the_offices_calls([copy all.tia, anonymous()], guess)
    cast.accept(all.tia, own)
    _ = all.ink(all.tia, hours(2, 8, 15))
  })
}

test "a substitute can't tell how another's booking went, or what they're owed" with scenarios {
  set_time_limit(5m)
  two_worlds.run(play, worlds => {
    all = cast.open_school()
    (own, secret) = (all.pencil(all.tia, hours(1, 8, 15)), all.pencil(all.sam, hours(1, 8, 15)))

    // This is up to date in the second world, and stale in the first.
    guess = seen(all.sam, secret)
    _ = worlds.secretly(owner: all.sam, outsiders: [copy all.tia, anonymous()], () => {
      cast.accept(all.sam, secret)
      all.change(secret, hours(2, 8, 12))
      cast.accept(all.sam, secret)
      all.correct(secret, science())
      for _ in 0..19 { all.sam.send(Server.bookings.add_remark(secret, "Private")) }
      all.sam.post_call(Server.bookings.add_remark(secret, "The last that there's room for"))
    })

    for call in [
      Server.bookings.accept(guess),
      Server.bookings.decline(guess, ""),
      Server.bookings.withdraw(guess, ""),
      Server.bookings.cancel(guess, ""),
      Server.bookings.mark_no_show(guess, "Why"),
      Server.bookings.overrule(guess, "Why"),
      Server.bookings.change(guess, hours(2, 8, 12), ""),
      Server.bookings.correct(bookmark(guess), science(), ""),
      Server.bookings.add_remark(secret, "Hello"),
      Server.bookings.add_remark(secret, ""),
    ] {
      _ = all.tia.post_call(call)
    }

    _ = all.tia.post_call(Server.entries.one(secret))
    _ = all.tia.post_call(Server.daybook.week(none, secret.substitute_id))
    _ = all.tia.post_call(Server.months.statements(none))
    all.change(own, hours(2, 8, 12))
  })
}

test "only the office can tell what a member's email address is" with scenarios {
  set_time_limit(5m)
  two_worlds.run(play_with_open_book, worlds => {
    (admin, (bo, bo_id)) = (signed_in("admin"), invited("bo"))
    _ = worlds.secretly_either(
      owner: admin,
      outsiders: [copy bo, anonymous()],
      () => admin.post_call(Server.people.invite("Ann", "ann@example.com", :substitute)),
      () => admin.post_call(Server.people.invite("Ann", "dana@example.com", :substitute)),
    )

    _ = bo.post_call(Server.daybook.week(none, ""))
    _ = bo.post_call(Server.months.statements(none))

    // Booking someone mails them, and loading the sample would find that Dana's address is taken.
    ann_id = admin.send(Server.people.list())[2].id
    for who in [ann_id, bo_id] {
      offering = Server.bookings.offer(who, math(), hours(3, 8, 15), "")
      shown = seen(admin, admin.send(offering))
      try_the_offices_calls([copy bo, anonymous()], shown)
      for outsider in [copy bo, anonymous()] {
        _ = outsider.post_call(offering)
        _ = outsider.post_call(Server.bookings.change(shown, hours(4, 8, 15), ""))
        _ = outsider.post_call(Server.sample.load("UTC", "a-password"))
      }
    }
  })
}

test "a substitute can't tell that they have a namesake, who is booked for their class"
    with scenarios {
  set_time_limit(5m)
  two_worlds.run(play, worlds => {
    all = cast.open_school()
    (own, tias) = (all.ink(all.sam, hours(2, 8, 15)), all.ink(all.tia, hours(2, 8, 12)))
    _ = worlds.secretly(owner: all.hal, outsiders: [copy all.sam, anonymous()], () => {
      all.hal.post_call(Server.people.rename(tias.substitute_id, Edit.of("Tia", "Sam")))
    })

    replies = [
      all.sam.post_call(Server.entries.one(own)),
      all.sam.post_call(Server.daybook.week(none, "")),
      all.sam.post_call(Server.daybook.in_pencil()),
      all.sam.post_call(Server.months.statements(none)),
    ]
    expect not replies.any(reply => reply.contains("@example.com"))

    try_the_offices_calls([copy all.sam, anonymous()], seen(all.sam, own))
    withdrawing = Server.bookings.withdraw(seen(all.sam, own), "")
    for outsider in [copy all.sam, anonymous()] {
      _ = outsider.post_call(withdrawing)
      _ = outsider.post_call(Server.sample.load("UTC", "a-password"))
    }
  })
}

test "a substitute can't tell what another was paid, or what was adjusted" with scenarios {
  set_time_limit(5m)
  two_worlds.run(play, worlds => {
    all = cast.open_school()
    _ = all.ink(all.sam, hours_on(1, 4, 8, 12))
    (paid, late) =
      (all.pencil(all.tia, hours_on(1, 4, 8, 12)), all.pencil(all.tia, hours_on(1, 5, 8, 12)))
    _ = worlds.secretly(owner: all.tia, outsiders: [copy all.sam, anonymous()], () => {
      all.tia.post_call(Server.bookings.accept(seen(all.tia, paid)))
    })

    all.close(1)
    _ = all.olga.post_call(Server.bookings.mark_no_show(seen(all.olga, paid), "Absent"))
    cast.accept(all.tia, late)
    for month in 1..=3 {
      _ = all.sam.post_call(Server.months.statements(cast.in_2027(month)))
    }

    for outsider in [copy all.sam, anonymous()] {
      _ = outsider.post_call(Server.bookings.decline(seen(all.tia, paid), ""))
    }

    _ = all.sam.post_call(Server.closing.preview(cast.in_2027(2)))
    _ = all.sam.post_call(Server.closing.close(all.look_at(2)))
    all.close(2)
    for month in 1..=3 {
      _ = all.sam.post_call(Server.months.statements(cast.in_2027(month)))
    }
  })
}

test "no page or mail gives a substitute the address of a clerk who dealt with them"
    with scenarios {
  play(() => {
    all = cast.open_school()
    since = scenarios.checkpoint()
    (missed, moved) =
      (all.ink(all.sam, hours_on(1, 4, 8, 12)), all.ink(all.sam, hours_on(1, 5, 8, 12)))
    all.close(1)
    all.mark_no_show(missed)
    all.overrule(missed)
    all.change(moved, hours_on(2, 5, 8, 12))
    all.correct(moved, science())
    all.olga.send(Server.bookings.add_remark(moved, "Is that right?"))
    all.cancel(all.ink(all.sam, hours_on(1, 6, 8, 12)))
    scenarios.wait(1m)

    var replies = [missed, moved].map(id => all.sam.post_call(Server.entries.one(id)))
    replies.push(all.sam.post_call(Server.daybook.week(hours_on(1, 4, 8, 12).date, "")))
    replies.push(all.sam.post_call(Server.daybook.in_pencil()))
    for month in 1..=2 {
      replies.push(all.sam.post_call(Server.months.statements(cast.in_2027(month))))
    }

    expect replies.all(reply => reply.contains("Olga") and not reply.contains("@example.com"))

    mails = since.outgoing_calls("MAIL sam@example.com")
    expect mails.size == 9
    expect not mails.any(mail => mail.contains("olga@") or mail.contains("admin@"))
  })
}

// two_worlds can't make up the arguments for these.
fn try_the_offices_calls(outsiders: [TestClient], shown: Seen<Version>) {
  february = closing.Version { month: cast.in_2027(2), digest: "" }
  for outsider in outsiders {
    _ = outsider.post_call(Server.bookings.mark_no_show(shown, "Why"))
    _ = outsider.post_call(Server.bookings.overrule(shown, "Why"))
    _ = outsider.post_call(Server.bookings.correct(bookmark(shown), science(), ""))
    _ = outsider.post_call(Server.closing.close(Seen.of(february)))
  }
}

// List what a lower role may use after `except`, so that a route that's added later is refused too.
const only_for_heads = """
  /_calls/setup/* /_calls/sample/* /_calls/bookings/overrule
  /_calls/people/* except /_calls/people/list /_calls/people/invite /_calls/people/withdraw
  /_calls/people/set_disabled
  """

// This is called for each of two users, on one server. If the test can't make an export work, it
// prints a line to add here, and a release waits for that.
fn set_up_users(name: Str) -> Customer {
  (user, signed_out, admin) = (invited(name).0, invited("old-{name}").0, signed_in("admin"))
  expect signed_out.post("/_calls/sign_out", "").status() == 204

  clerk = invited(at_desk("clerk", name), :office, surname: name).0
  (leaver, leaver_id) = invited(at_desk("left", name), :office, surname: name)

  // This invitation is left open, so that there's one to withdraw.
  admin.send(Server.people.invite("new-{name}", "new-{name}@example.com", :substitute))
  _ = admin.send(Server.people.list())

  fill_book(admin, user, name)
  Customer {
    people: [user],
    staff: [copy admin, copy clerk],  // They may see every user's data.
    staff_only: [
      "/_calls/people/*", "/_calls/setup/*", "/_calls/sample/*", "/_calls/roster/*",
      "/_calls/closing/*", "/_calls/bookings/offer", "/_calls/bookings/change",
      "/_calls/bookings/correct", "/_calls/bookings/cancel", "/_calls/bookings/mark_no_show",
      "/_calls/bookings/overrule",
    ],
    refused: [(signed_out, "/_calls/account/me"), (clerk, only_for_heads)],
    leavers: [(leaver, admin.new_call(Server.people.set_disabled(leaver_id, true)))],
  }
}

// Gives a substitute entries in pencil and in ink, with their name in them so that a leak shows.
fn fill_book(head: TestClient, substitute: TestClient, name: Str) {
  _ = head.send(Server.setup.update(Edit.of(elm_street(), elm_street())))

  for day in 2..=5 {
    id = head.send(
      Server.bookings.offer(id_of(substitute), math(), hours(day, 8, 12), "For {name}")
    )
    if day >= 4 { cast.accept(substitute, id) }
    if day == 5 {
      substitute.send(Server.bookings.withdraw(seen(substitute, id), ""))
    }
  }

  // These are in the closed month, and in the one that's next to close.
  for month in [1, 2] {
    offering =
      Server.bookings.offer(id_of(substitute), math(), hours_on(month, 4, 8, 12), "For {name}")
    cast.accept(substitute, head.send(offering))
  }

  _ = head.send(Server.closing.preview(cast.in_2027(2)))

  _ = substitute.send(Server.months.statements(school.march(1).year_month()))

  // A change to the same hours works only once, so it comes last, and the others try it first.
  first = EntryId { substitute_id: id_of(substitute), number: 1 }
  head.send(Server.bookings.change(seen(head, first), hours(2, 8, 15), ""))
}
