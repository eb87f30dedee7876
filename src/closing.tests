import tasks
import server/scenarios { TestClient, anonymous, kill, start }
import ./bookings { EntryId, Hours }
import ./cast { Cast, hours, in_2027, open_school, seen }
import ./main { play }
import ./months { Month }
import ./people

with scenarios

// Sam is in ink for Tuesday, March 2, 8:00 to 3:00.
fn with_the_booking() -> (Cast, EntryId) {
  all = open_school()
  cast.wait_until(1, 9)
  (all, all.ink(all.sam, hours(2, 8, 15)))
}

fn hours_on(month: time.Month, day: Int, from_hour: Int, to_hour: Int) -> Hours {
  date = time.Date.of(2027, month, day) else panic("no such day")
  Hours { ..hours(1, from_hour, to_hour), date, is_already_worked: true }
}

fn month_for(person: TestClient, month: time.Month) -> Month {
  person.send(Server.months.statements(in_2027(month)))
}

fn withdraw(all: Cast, id: EntryId) {
  all.sam.send(Server.bookings.withdraw(seen(all.sam, id), ""))
}

test "the office closes a month once it's over, just once, and in order" {
  play(() => {
    var all = with_the_booking().0
    all.skip_to(3, 31, hour: 23, minute: 59)
    expect all.close(3) fails e and e.message == "That month isn't over yet."
    expect not month_for(all.olga, 3).may_close

    all.skip_to(4, 1, hour: 0)
    expect month_for(all.olga, 3).may_close and not month_for(all.sam, 3).may_close
    expect all.sam.send(Server.closing.close(all.look_at(3))) fails e and e.kind is :forbidden
    expect anonymous().send(Server.closing.close(all.look_at(3))) fails e and e.kind is :signed_out
    all.close(3)
    closed = months.Closed { name: "Olga", name_now: "Olga", at: "Thu, Apr 1, 2027, 12:00 am" }
    expect month_for(all.sam, 3).closed == closed and month_for(all.tia, 1).closed == closed
    expect month_for(all.olga, 4).closed is none
    expect all.close(each(2, 3)) fails e and e.message == "That month is already closed."

    all.skip_to(6, 1)
    expect all.close(5) fails e and e.message.contains("an earlier one is still open")
    all.close(4)
    all.close(5)
    expect month_for(all.olga, 3).closed == closed
  })
}

type Meanwhile =
  | withdrawal
  | late_cancel
  | write_up
  | swap
  | earlier_month
  | remark
  | offer
  | rename
  | later_month

test "a closing is refused just if hours have changed since the office looked" {
  set_time_limit(5m)
  play(() => {
    (before, id) = with_the_booking()
    var all = before
    all.skip_to(4, 1)
    (shown, meanwhile) = (all.look_at(3), each(Meanwhile.all))
    match meanwhile {
      :withdrawal => withdraw(all, id)
      :late_cancel => all.cancel(id)
      :write_up => _ = all.ink(all.tia, hours_on(3, 31, 8, 12))
      :swap => {
        withdraw(all, id)
        _ = all.ink(all.sam, hours_on(3, 3, 8, 15))
      }
      :earlier_month => _ = all.ink(all.tia, hours_on(2, 26, 8, 12))
      :remark => all.sam.send(Server.bookings.add_remark(id, "Thank you."))
      :offer => _ = all.pencil(all.tia, hours_on(3, 31, 8, 12))
      :rename => all.rename(all.sam, "Samuel")
      :later_month => _ = all.ink(all.sam, hours_on(4, 6, 8, 12))
    }

    rows = scenarios.stored_rows("ledgers")
    if meanwhile is :remark | :offer | :rename | :later_month {
      all.olga.send(Server.closing.close(shown))
      expect month_for(all.olga, 3).closed is not none
    } else {
      expect all.olga.send(Server.closing.close(shown)) fails e and e.message == hours_changed
      expect month_for(all.olga, 3).closed is none and scenarios.stored_rows("ledgers") == rows
    }
  })
}

test "a closed month stays as it was, through later notes and a restart, but for its names" {
  play(() => {
    (before, id) = with_the_booking()
    var all = before
    (missed, unanswered) = (all.ink(all.sam, hours(3, 8, 12)), all.pencil(all.sam, hours(4, 8, 9)))
    all.skip_to(4, 1)
    all.mark_no_show(missed)
    open = month_for(all.olga, 3)
    all.close(3)
    closed = month_for(all.olga, 3)
    expect closed.statements == open.statements and closed.statements[0].no_shows.size == 1

    all.change(id, hours_on(4, 6, 8, 12))
    all.overrule(missed)
    all.cancel(unanswered)
    _ = all.ink(all.tia, hours_on(3, 31, 8, 12))
    _ = all.ink(all.tia, hours_on(2, 26, 8, 12))
    all.olga.send(Server.people.set_disabled(id.substitute_id, true))
    kill()
    start([])
    expect month_for(all.olga, 3) == closed and month_for(all.olga, 2).statements.is_empty()

    _ = all.hal.send(Server.people.rename(id.substitute_id, calls.Edit.of("Sam", "Samuel")))
    all.rename(all.olga, "Olga Berg")
    renamed = month_for(all.olga, 3)
    expect renamed.statements[0].name == "Samuel" and renamed.closed?.name_now == "Olga Berg"
    expect renamed.statements[0].items[0].note.name_now == "Samuel"
  })
}

test "of two closings and a withdrawal at once, what's closed is what was seen, and just once" {
  play(() => {
    (before, id) = with_the_booking()
    var all = before
    all.skip_to(4, 1)
    closing = Server.closing.close(all.look_at(3))
    withdrawing = Server.bookings.withdraw(seen(all.sam, id), "")
    replies = simulate(only: [], () => tasks.map_index(3, i => match i {
      0 => all.olga.post_call(closing)
      1 => all.sam.post_call(withdrawing)
      else => all.hal.post_call(closing)
    }))

    march = month_for(all.olga, 3)
    expect replies[1].status() == 200 and replies.all(reply => reply.status() < 500)
    expect (replies.count(reply => reply.status() == 200), march.statements[0].totals.total)
      == if march.closed is none { (1, 0) } else { (2, 7 * 60) }
  })
}
