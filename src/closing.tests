import tasks
import test_tabs { css }
import server/scenarios { TestClient, anonymous, checkpoint, kill, start, wait }
import ../share/words
import ./booking { Cover }
import ./bookings { EntryId, Hours }
import ./cast {
  Cast, hours, hours_on, in_2027, month_for, open_school, seen, sheet, with_the_booking,
}
import ./inbox { only_mail_to }
import ./main { play }
import ./months
import ./payslip { Pay }
import ./people

with scenarios

// Each statement as its name, its total, and the sheet's four figures after that, in hours.
fn figures(person: TestClient, month: time.Month) -> List<Text> {
  month_for(person, month).statements.map(it => {
    Pay { adjusted, brought_forward, to_pay, carried_forward } = it.pay
    minutes = [it.totals.total, adjusted, brought_forward, to_pay, carried_forward]
    "{it.name} {minutes.map(each_one => "{each_one / 60}").join(" ")}"
  })
}

// Each adjustment as its month, its hours, and the entries and notes that it links to.
fn adjustments(person: TestClient, month: time.Month) -> List<Text> {
  month_for(person, month).statements.flat_map(it => it.adjustments).map(line => {
    notes = line.notes.map(it => "{it.id.number}.{it.note.number} {it.note.act.name}")
    "{line.month} {line.minutes / 60}: {notes.join(", ")}"
  })
}

// It's April 5, and Olga closed March on April 1.
fn with_march_closed() -> (Cast, EntryId) {
  var (all, id) = with_the_booking()
  all.skip_to(4, 1)
  all.close(3)
  all.skip_to(4, 5)
  (all, id)
}

fn withdraw(all: Cast, id: EntryId) {
  all.sam.send(Server.bookings.withdraw(seen(all.sam, id), ""))
}

test "the office closes a month once it's over, just once, and in order" {
  play(() => {
    var all = with_the_booking().0
    all.skip_to(3, 31, hour: 23, minute: 59)
    expect all.close(3) fails e and e.message == "That month isn't over yet."
    expect not month_for(all.olga, 3).may_close

    all.skip_to(4, 1, hour: 0)
    expect month_for(all.olga, 3).may_close and not month_for(all.sam, 3).may_close
    expect all.sam.send(Server.closing.close(all.look_at(3))) fails e and e.kind is :forbidden
    expect anonymous().send(Server.closing.close(all.look_at(3))) fails e and e.kind is :signed_out
    all.close(3)
    closed = months.Closed { name: "Olga", name_now: "Olga", at: "Thu, Apr 1, 2027, 12:00 am" }
    expect month_for(all.sam, 3).closed == closed and month_for(all.tia, 1).closed == closed
    expect month_for(all.olga, 4).closed is none
    expect all.close(each(2, 3)) fails e and e.message == "That month is already closed."

    all.skip_to(6, 1)
    expect all.close(5) fails e and e.message.contains("an earlier one is still open")
    all.close(4)
    all.close(5)
    expect month_for(all.olga, 3).closed == closed
  })
}

type Meanwhile =
  | withdrawal
  | late_cancel
  | write_up
  | swap
  | earlier_month
  | correction
  | corrected_offer
  | remark
  | offer
  | rename
  | later_month

test "a closing is refused just if its items have changed since the office looked" {
  set_time_limit(5m)
  play(() => {
    var (all, id) = with_the_booking()
    all.skip_to(4, 1)
    (shown, meanwhile) = (all.look_at(3), each(Meanwhile.all))
    match meanwhile {
      :withdrawal => withdraw(all, id)
      :late_cancel => all.cancel(id)
      :write_up => _ = all.ink(all.tia, hours_on(3, 31, 8, 12))
      :swap => {
        withdraw(all, id)
        _ = all.ink(all.sam, hours_on(3, 3, 8, 15))
      }
      :earlier_month => _ = all.ink(all.tia, hours_on(2, 26, 8, 12))
      :correction => all.correct(id, cast.science())
      :corrected_offer => all.correct(all.pencil(all.sam, hours_on(3, 31, 8, 12)), cast.science())
      :remark => all.sam.send(Server.bookings.add_remark(id, "Thank you."))
      :offer => _ = all.pencil(all.tia, hours_on(3, 31, 8, 12))
      :rename => all.rename(all.sam, "Samuel")
      :later_month => _ = all.ink(all.sam, hours_on(4, 6, 8, 12))
    }

    wait(1m)
    (rows, since) = (scenarios.stored_rows("ledgers"), checkpoint())
    if meanwhile is :remark | :offer | :corrected_offer | :rename | :later_month {
      all.olga.send(Server.closing.close(shown))
      expect month_for(all.olga, 3).closed is not none
    } else {
      expect all.olga.send(Server.closing.close(shown)) fails e and e.message == hours_changed
      expect month_for(all.olga, 3).closed is none and scenarios.stored_rows("ledgers") == rows
      wait(1m)
      expect since.outgoing_calls("MAIL").is_empty()
    }
  })
}

fn hal_writes_up(all: Cast, substitute: TestClient, cover: Cover, when: Hours) -> EntryId {
  all.hal.send(Server.bookings.offer(cast.id_of(substitute), cover, when, ""))
}

type SameHours = replaced_withdrawal | replaced_no_show | new_no_show

test "a page that was offline doesn't close on another entry or a new no-show" with test_tabs {
  set_time_limit(5m)
  play(() => {
    var (all, id) = with_the_booking()
    all.skip_to(4, 1)
    tab = all.olga.open_tab("/months?month=2027-03")
    tab.click("Close the month")
    tab.set_network(:offline)

    meanwhile = each(SameHours.all)
    if meanwhile is :new_no_show {
      missed = hal_writes_up(all, all.tia, cast.math(), hours_on(3, 3, 8, 15))
      cast.accept(all.tia, missed)
      all.mark_no_show(missed)
    } else {
      if meanwhile is :replaced_withdrawal { withdraw(all, id) } else { all.mark_no_show(id) }
      cast.accept(all.sam, hal_writes_up(all, all.sam, cast.science(), hours_on(3, 2, 8, 15)))
    }

    wait(1m)
    since = checkpoint()
    tab.set_network(:ok)
    tab.click("Close it for payroll")
    wait(1m)
    expect month_for(all.olga, 3).closed is none and since.outgoing_calls("MAIL").is_empty()
    expect tab.has_text(css("dialog"), "changed since")

    tab.click("Close it for payroll")
    expect month_for(all.olga, 3).closed is not none and figures(all.sam, 3) == ["Sam 7 0 0 7 0"]
  })
}

test "an equal adjustment for another day stops a closing, and remarks, names and pencil don't" {
  play(() => {
    var (all, id) = with_the_booking()
    wednesday = all.ink(all.sam, hours(3, 8, 15))
    all.skip_to(4, 1)
    all.close(3)
    all.mark_no_show(id)
    all.skip_to(5, 3)
    first_look = all.look_at(4)
    expect adjustments(all.olga, 4) == ["2027-03 -7: 1.3 marked_no_show"]

    all.overrule(id)
    all.mark_no_show(wednesday)
    expect all.olga.send(Server.closing.close(first_look)) fails e and e.message == hours_changed

    second_look = all.look_at(4)
    all.sam.send(Server.bookings.add_remark(wednesday, "I was ill."))
    all.rename(all.sam, "Samuel")
    _ = hal_writes_up(all, all.tia, cast.math(), hours_on(4, 6, 8, 15))
    all.olga.send(Server.closing.close(second_look))
    expect figures(all.olga, 4) == ["Samuel 0 -7 0 0 -7", "Tia 0 0 0 0 0"]
  })
}

test "a closed month stays as it was, through later notes and a restart, but for its names" {
  play(() => {
    var (all, id) = with_the_booking()
    (missed, unanswered) = (all.ink(all.sam, hours(3, 8, 12)), all.pencil(all.sam, hours(4, 8, 9)))
    all.skip_to(4, 1)
    all.mark_no_show(missed)
    open = month_for(all.olga, 3)
    all.close(3)
    closed = month_for(all.olga, 3)
    expect closed.statements == open.statements and closed.statements[0].no_shows.size == 1

    all.change(id, hours_on(4, 6, 8, 12))
    all.overrule(missed)
    all.cancel(unanswered)
    _ = all.ink(all.tia, hours_on(3, 31, 8, 12))
    _ = all.ink(all.tia, hours_on(2, 26, 8, 12))
    all.olga.send(Server.people.set_disabled(id.substitute_id, true))
    kill()
    start([])
    expect month_for(all.olga, 3) == closed and month_for(all.olga, 2).statements.is_empty()

    _ = all.hal.send(Server.people.rename(id.substitute_id, calls.Edit.of("Sam", "Samuel")))
    all.rename(all.olga, "Olga Berg")
    renamed = month_for(all.olga, 3)
    expect renamed.statements[0].name == "Samuel" and renamed.closed?.name_now == "Olga Berg"
    expect renamed.statements[0].items[0].cited.note.name_now == "Samuel"
  })
}

test "of two closings and a withdrawal at once, what's closed is what was seen, and just once" {
  play(() => {
    var (all, id) = with_the_booking()
    all.skip_to(4, 1)
    closing = Server.closing.close(all.look_at(3))
    withdrawing = Server.bookings.withdraw(seen(all.sam, id), "")
    replies = simulate(only: [], () => tasks.map_index(3, i => match i {
      0 => all.olga.post_call(closing)
      1 => all.sam.post_call(withdrawing)
      else => all.hal.post_call(closing)
    }))

    march = month_for(all.olga, 3)
    expect replies[1].status() == 200 and replies.all(reply => reply.status() < 500)
    expect (replies.count(reply => reply.status() == 200), march.statements[0].totals.total)
      == if march.closed is none { (1, 0) } else { (2, 7 * 60) }
  })
}

test "a write-up in a closed month is paid in the first open one, and just once" {
  play(() => {
    var all = with_march_closed().0
    _ = all.ink(all.tia, hours_on(3, 31, 8, 12))
    expect figures(all.olga, 3) == ["Sam 7 0 0 7 0"] and figures(all.tia, 3).is_empty()
    expect figures(all.olga, 4) == ["Tia 0 4 0 4 0"] and figures(all.olga, 5).is_empty()
    expect adjustments(all.tia, 4) == ["2027-03 4: 1.2 accepted"]
    expect figures(all.sam, 4).is_empty()

    all.skip_to(5, 3)
    all.close(4)
    expect figures(all.olga, 4) == ["Tia 0 4 0 4 0"] and figures(all.olga, 5).is_empty()
    expect adjustments(all.tia, 4) == ["2027-03 4: 1.2 accepted"]
  })
}

test "hours that are taken back come off later pay, and what's left is carried forward" {
  play(() => {
    var (all, id) = with_march_closed()
    all.sam.send(Server.bookings.add_remark(id, "I was ill."))
    withdraw(all, id)
    _ = all.ink(all.sam, hours_on(4, 6, 8, 12))
    expect figures(all.olga, 3) == ["Sam 7 0 0 7 0"] and figures(all.olga, 4) == ["Sam 4 -7 0 0 -3"]
    expect adjustments(all.sam, 4) == ["2027-03 -7: 1.4 withdrew"]
    expect figures(all.olga, 5).is_empty()

    all.skip_to(5, 3)
    all.close(4)
    _ = all.ink(all.sam, hours_on(5, 4, 8, 15))
    expect figures(all.sam, 5) == ["Sam 7 0 -3 4 0"]
  })
}

test "a balance keeps someone on the list from month to month, even if they're disabled" {
  play(() => {
    var (all, id) = with_march_closed()
    withdraw(all, id)
    all.skip_to(6, 1)
    all.olga.send(Server.people.set_disabled(id.substitute_id, true))
    all.close(4)
    all.close(5)
    expect [4, 5, 6, 7].map(month => figures(all.olga, month).join(""))
      == ["Sam 0 -7 0 0 -7", "Sam 0 0 -7 0 -7", "Sam 0 0 -7 0 -7", ""]
  })
}

test "a late change in a closed month is adjusted only by what it adds" {
  play(() => {
    (all, id) = with_march_closed()
    march = month_for(all.sam, 3)
    all.change(id, hours_on(3, 2, 12, 16))
    expect figures(all.olga, 4).is_empty()
    cast.accept(all.sam, id)
    expect adjustments(all.sam, 4) == ["2027-03 1: 1.3 changed, 1.4 accepted"]
    expect month_for(all.sam, 3) == march and march.statements[0].items.size == 1
    expect march.statements[0].totals
      == payslip.Totals { inked: 420, owed: 0, overlap: 0, total: 420 }
  })
}

test "a day that's moved late out of a closed month is adjusted under its own date" with test_tabs {
  set_time_limit(2m)
  play(() => {
    var all = with_the_booking().0
    all.skip_to(4, 1)
    all.close(3)
    id = all.ink(all.tia, hours_on(3, 31, 8, 15))
    all.change(id, hours_on(4, 6, 8, 12))
    cast.accept(all.tia, id)
    if each(false, true) {
      all.skip_to(5, 3)
      all.close(4)
    }

    expect figures(all.tia, 4) == ["Tia 4 7 0 11 0"]
    expect adjustments(all.tia, 4) == ["2027-03 7: 1.3 changed"]
    tab = all.tia.open_tab("/months?month=2027-04")
    expect tab.texts(css("tbody tr:has(.hours)"))[0].starts_with("Tue, Apr 6 8:00 am – 12:00 pm")
    expect tab.texts(css("tbody .stack small"))
      == ["Mr. Reed, Math: Wed, Mar 31, 8:00 am – 3:00 pm"]
  })
}

test "an adjustment gives a change the hours that it struck out, and an acceptance its own" {
  play(() => {
    var all = with_the_booking().0
    all.skip_to(4, 1)
    all.close(3)
    id = all.ink(all.tia, hours_on(3, 30, 8, 15))
    all.change(id, hours_on(3, 31, 8, 12))
    cast.accept(all.tia, id)
    expect adjustments(all.tia, 4) == ["2027-03 11: 1.3 changed, 1.4 accepted"]

    cited = month_for(all.tia, 4).statements[0].adjustments[0].notes
    expect cited.map(it => words.day_and_hours(it.slot))
      == ["Tue, Mar 30, 8:00 am – 3:00 pm", "Wed, Mar 31, 8:00 am – 12:00 pm"]
  })
}

test "adjustments for two months that cancel out are both listed, and stop a stale closing" {
  play(() => {
    var (all, id) = with_march_closed()
    all.skip_to(5, 3)
    shown = all.look_at(4)
    withdraw(all, id)
    _ = all.ink(all.sam, hours_on(1, 5, 8, 15))
    expect adjustments(all.sam, 4) == ["2027-01 7: 2.2 accepted", "2027-03 -7: 1.3 withdrew"]
    expect figures(all.olga, 4) == ["Sam 0 0 0 0 0"]
    expect all.olga.send(Server.closing.close(shown)) fails e and e.message == hours_changed
  })
}

test "a first closing takes the earlier months, whose no-shows and overrulings are then adjusted" {
  play(() => {
    var (all, id) = with_the_booking()
    _ = all.ink(all.sam, hours_on(4, 6, 8, 12))
    all.skip_to(5, 3)
    all.close(4)
    expect figures(all.olga, 3) == ["Sam 7 0 0 7 0"] and figures(all.olga, 4) == ["Sam 4 0 0 4 0"]
    expect month_for(all.olga, 3).closed is not none

    all.skip_to(5, 4)
    all.mark_no_show(id)
    expect figures(all.olga, 5) == ["Sam 0 -7 0 0 -7"]
    expect adjustments(all.sam, 5) == ["2027-03 -7: 1.3 marked_no_show"]
    if each(true, false) {
      all.overrule(id)
      expect figures(all.olga, 5).is_empty()
    } else {
      all.skip_to(6, 1)
      all.close(5)
      all.overrule(id)
      expect figures(all.olga, 6) == ["Sam 0 7 -7 0 0"]
      expect adjustments(all.sam, 6) == ["2027-03 7: 1.4 overruled"]
      expect figures(all.olga, 5) == ["Sam 0 -7 0 0 -7"]
    }
  })
}

test "a closing mails those on the month's list their own hours, unless they're disabled" {
  play(() => {
    var (all, id) = with_the_booking()
    uma = people.invited("Uma")
    _ = all.ink(uma.0, hours(3, 8, 12))
    _ = all.ink(all.tia, hours_on(2, 26, 8, 12))
    all.skip_to(4, 1, hour: 0)
    all.olga.send(Server.people.set_disabled(uma.1, true))

    march = checkpoint()
    all.close(3)
    wait(1m)
    expect march.outgoing_calls("MAIL").size == 1
    expect only_mail_to("sam", march).lines == [
      "Olga of Elm Street School closed March 2027 for payroll on Thu, Apr 1, 2027, 12:00 am.",
      "Your hours to pay: 7 h",
      "https://app.example/months/{id.substitute_id}?month=2027-03",
    ]

    withdraw(all, id)
    _ = all.ink(all.tia, hours_on(3, 31, 8, 12))
    all.skip_to(5, 3)
    april = checkpoint()
    all.close(4)
    wait(1m)
    expect april.outgoing_calls("MAIL").size == 2
    expect only_mail_to("sam", april).lines[1..3]
      == ["Your hours to pay: 0 h", "Carried forward: -7 h"]
    expect only_mail_to("tia", april).lines[1] == "Your hours to pay: 4 h"
  })
}

test "a first closing is saved and mailed once, through crashes, disk faults and a restart" {
  set_time_limit(5m)
  play(() => {
    var all = with_the_booking().0
    _ = all.ink(all.sam, hours_on(4, 6, 8, 12))
    all.skip_to(5, 3)
    closing = Server.closing.close(all.look_at(4))
    same_call = all.olga.with_header("idempotency-key", "one-press")
    scenarios.set_peer("smtp", :down, optional: true)
    _ = simulate(() => same_call.post_call(closing))
    same_call.send(closing)
    kill()

    scenarios.set_peer("smtp", :ok)
    restarted = checkpoint()
    start([])
    wait(20m)
    expect figures(all.olga, 3) == ["Sam 7 0 0 7 0"] and figures(all.olga, 4) == ["Sam 4 0 0 4 0"]
    expect only_mail_to("sam", restarted).lines[1] == "Your hours to pay: 4 h"
  })
}

test "the sheet is a draft until its month is closed, and then stays as it was" with test_tabs {
  play(() => {
    var (all, id) = with_the_booking()
    all.skip_to(3, 31, hour: 23, minute: 59)
    rows: List<Text> = ["Sam 7.00,0.00,0.00,7.00,0.00,0.00,7.00,0.00"]
    expect sheet(all.olga, 3) == ("cover-2027-03-draft.csv", rows)
    all.skip_to(4, 1, hour: 0)
    all.close(3)
    withdraw(all, id)
    _ = all.ink(all.tia, hours_on(3, 31, 8, 12))
    expect sheet(all.olga, 3) == ("cover-2027-03.csv", rows)
  })
}

test "the list, the statements and the sheet show adjustments and balances" with test_tabs {
  set_time_limit(2m)
  play(() => {
    var (all, id) = with_march_closed()
    withdraw(all, id)
    _ = all.ink(all.sam, hours_on(4, 6, 8, 12))
    _ = all.ink(all.tia, hours_on(3, 31, 8, 12))
    expect sheet(all.olga, 4).1 == [
      "Sam 4.00,0.00,0.00,4.00,-7.00,0.00,0.00,-3.00",
      "Tia 0.00,0.00,0.00,0.00,4.00,0.00,4.00,0.00",
    ]

    list = all.olga.open_tab("/months")
    expect list.texts(css(".pay dd")) == ["-3 h", "0 h", "4 h", "-3 h"]
    expect list.texts(css("tbody tr:has(a)"))
      == ["Sam — 4 h — — 4 h -7 h — 0 h -3 h", "Tia — — — — 0 h 4 h — 4 h —"]
    list.click("Previous month")
    expect list.texts(css(".closed")) == ["Closed by Olga on Thu, Apr 1, 2027, 9:00 am"]
    list.close()

    tab = all.tia.open_tab("/months")
    expect tab.texts(css(".pay dd")) == ["4 h", "0 h", "4 h", "0 h"]
    expect tab.texts(css("tbody tr:has(a)")) == [
      "March 2027 Mr. Reed, Math: Wed, Mar 31, 8:00 am – 12:00 pm Tia accepted Mon, Apr 5, 2027, 9:00 am 4 h",
    ]
    tab.click(css(".cited"))
    expect tab.texts(css(".margin [aria-current] .signature span")) == ["Tia accepted"]
    tab.close()

    all.skip_to(5, 3)
    all.close(4)
    _ = all.ink(all.sam, hours_on(5, 4, 8, 15))
    expect sheet(all.olga, 5).1 == ["Sam 7.00,0.00,0.00,7.00,0.00,-3.00,4.00,0.00"]
    expect all.sam.open_tab("/months").texts(css(".pay dd")) == ["0 h", "-3 h", "4 h", "0 h"]
  })
}

test "the office sees the hours to pay and what's in pencil, and closes the month" with test_tabs {
  play(() => {
    var all = with_the_booking().0
    _ = all.ink(all.sam, hours_on(4, 6, 8, 12))
    _ = all.pencil(all.tia, hours_on(4, 7, 8, 12))
    _ = all.pencil(all.tia, hours_on(3, 9, 8, 12))
    all.skip_to(5, 3)
    tab = all.olga.open_tab("/months")
    expect not tab.is_visible("Close the month")
    tab.click("Previous month")
    tab.click("Close the month")
    expect tab.texts(css(".payees li")) == ["Sam 4 h to pay", "Tia 0 h to pay"]
    expect tab.texts(css(".unanswered")) == ["In pencil, and not counted: 1 entry"]
    expect tab.texts(css(".earlier li")) == ["March 2027 7 h"]

    tab.set_network(each(:ok, :lost_reply(1)))
    tab.click("Close it for payroll")
    wait(20s)
    expect tab.count(css("dialog")) == 0 and not tab.is_visible("Close the month")
    expect tab.texts(css(".closed")) == ["Closed by Olga on Mon, May 3, 2027, 9:00 am"]
    expect tab.has_text(css("main"), "Not counted: 1 entry in pencil at the closing")
  })
}

test "a withdrawal while the dialog is open stops the press, and a remark doesn't" with test_tabs {
  play(() => {
    var (all, id) = with_the_booking()
    all.skip_to(4, 1)
    tab = all.olga.open_tab("/months?month=2027-03")
    tab.click("Close the month")
    if each(true, false) { tab.set_network(:offline) }

    is_withdrawn = each(true, false)
    if is_withdrawn {
      withdraw(all, id)
    } else {
      all.sam.send(Server.bookings.add_remark(id, "Hi"))
    }

    wait(5s)
    tab.set_network(:ok)
    tab.click("Close it for payroll")
    wait(10s)
    expect (month_for(all.olga, 3).closed is none) == is_withdrawn
    if is_withdrawn {
      expect tab.has_text(css("dialog"), "changed since")
      expect tab.texts(css(".payees li")) == ["Sam 0 h to pay"]
      all.close(3)
      wait(1m)
      expect tab.is_visible("This month has just been closed.")
    }
  })
}

test "the dialog says that its month is closed only if it is" with test_tabs {
  set_time_limit(5m)
  play(() => {
    var all = with_the_booking().0
    all.skip_to(4, 1)
    (hers, his, said) = each(
      (3, 1, "March 2027 is still open. February 2027 has to close first."),
      (2, 2, "This month has just been closed."),
      (2, 3, "This month has just been closed."),
    )

    tab = all.olga.open_tab("/months?month={in_2027(hers)}")
    tab.click("Close the month")
    all.hal.send(Server.closing.close(all.look_at(his)))
    wait(5s)
    expect tab.texts(css("dialog p")) == [said]
  })
}

test "whichever month closes first, each open dialog says how its own month stands" with test_tabs {
  set_time_limit(5m)
  play(() => {
    var all = open_school()
    all.skip_to(5, 1, hour: 0)
    tabs = [3, 4].map(month => {
      tab = all.olga.open_tab("/months?month={in_2027(month)}")
      tab.click("Close the month")
      (month, tab)
    })

    for last in each(1, 2, 3, 4)..=4 {
      all.close(last)
      wait(5s)
      for (month, tab) in tabs {
        (said, next) = (tab.texts(css("dialog")).join(""), words.month(in_2027(last + 1)))
        expect said.contains("has just been closed") == (month <= last)
        expect tab.is_visible("Close it for payroll") == (month == last + 1)
        expect said.contains("is still open. {next} has to close first.") == (month > last + 1)
      }
    }
  })
}

test "a month that isn't over after all, since the clock went back, is still open" with test_tabs {
  set_time_limit(2m)
  play(() => {
    var all = open_school()
    all.skip_to(4, 1, hour: 0)
    tab = all.olga.open_tab("/months?month=2027-03")
    tab.click("Close the month")
    scenarios.move_clock(-10m)
    wait(5s)
    expect tab.texts(css("dialog p")) == ["March 2027 is still open, since it isn't over yet."]
  })
}

test "an adjustment leads to its closed month, which doesn't have the later no-show"
    with test_tabs {
  play(() => {
    var (all, id) = with_the_booking()
    wednesday = all.ink(all.sam, hours(3, 8, 12))
    all.skip_to(4, 1)
    all.close(3)
    all.mark_no_show(wednesday)

    tab = all.olga.open_tab("/months/{id.substitute_id}")
    expect tab.texts(css("h1, h2")) == ["April 2027", "Adjustments for closed months"]
    expect tab.texts(css("td > a, td > b")) == ["March 2027", "-4 h"]
    expect tab.texts(css(".pay dd")) == ["-4 h", "0 h", "0 h", "-4 h"]

    tab.click("March 2027")
    expect tab.texts(css("h1, h2")) == ["March 2027"] and tab.is_visible("Statement for Sam")
    expect tab.texts(css(".closed")) == ["Closed by Olga on Thu, Apr 1, 2027, 9:00 am"]
    expect tab.texts(css(".total dd")) == ["11 h"] and tab.count(css("table")) == 1
  })
}

test "a month with no entries closes, and nobody is mailed" with test_tabs {
  play(() => {
    all = with_the_booking().0
    (tab, since) = (all.olga.open_tab("/months?month=2027-02"), checkpoint())
    tab.click("Close the month")
    expect tab.is_visible("Nobody has hours to pay this month.")
    expect tab.is_visible("In pencil, and not counted: 0 entries")
    tab.click("Close it for payroll")
    wait(1m)
    expect month_for(all.olga, 2).closed is not none and since.outgoing_calls("MAIL").is_empty()
  })
}

test "each figure has its own heading, and sorts the list by itself" with test_tabs {
  set_time_limit(2m)
  play(() => {
    var (all, id) = with_march_closed()
    withdraw(all, id)
    all.skip_to(5, 3)
    all.close(4)
    all.cancel(all.ink(all.sam, hours_on(5, 3, 10, 12)))
    _ = all.ink(all.sam, hours_on(5, 3, 11, 14))
    _ = all.ink(all.tia, hours_on(5, 4, 8, 18))
    _ = all.ink(all.tia, hours_on(3, 31, 8, 13))

    tab = all.olga.open_tab("/months")
    expect tab.texts(css(".stats > div")) == [
      "In ink 13 h", "Still owed 2 h", "Less overlap 1 h", "Total 14 h",
      "Adjustments 5 h", "Brought forward -7 h", "Hours to pay 15 h", "Carried forward -3 h",
    ]

    // Sam has the least of each, but for what's owed and its overlap.
    headings = tab.texts(css("th button"))[1..]
    expect headings == [
      "In ink", "Still owed", "Overlap", "Total",
      "Adjustments", "Brought forward", "Hours to pay", "Carried forward",
    ]
    for heading in headings {
      least = if heading is "Still owed" | "Overlap" { "Tia" } else { "Sam" }
      for is_ascending in [true, false] {
        tab.click(css("th button", text: heading))
        expect (tab.texts(css("td:first-child a"))[0] == least) == is_ascending
      }
    }
  })
}
