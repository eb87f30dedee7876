// These tests break each rule in `State.rules` on purpose. The mutations never do, so nothing else
// would notice if a rule were weakened or removed.
import zone
import ./booking { Act, Cover, Note, Signature, Standing, Step }
import ./payroll
import ./school { moment, new_york, slot_on }

// Olga works in the office. Sam has had five offers for the same hours. He has accepted the first,
// the second is in pencil, and the rest were declined, withdrawn from and canceled.
fn sample_state() -> State {
  var sample = State { school: new_york() }
  for id in ["hal", "olga", "sam", "tia"] { sample.names.put(id, id) }
  cover = Cover { teacher: "Mr. Reed", lesson: "Math" }
  offer = Booking.offered(cover, new_york().wording_for(slot_on(3, 8, 15)), signed("olga"), "")
  inked = offer.after(:accept, 1, signed("sam"), "", here())
  sample.bookings.put(("sam", 1), Private("sam", inked))
  sample.bookings.put(("sam", 2), Private("sam", offer))
  sample.bookings.put(
    ("sam", 3),
    Private("sam", offer.after(:decline, 1, signed("sam"), "", here())),
  )
  sample.bookings.put(
    ("sam", 4),
    Private("sam", inked.after(:withdraw, 2, signed("sam"), "", here())),
  )
  sample.bookings.put(
    ("sam", 5),
    Private("sam", offer.after(:cancel, 1, signed("olga"), "", here())),
  )
  sample
}

fn here() -> zone.Zone { new_york().time_zone() }

fn after_the_cutoff() -> Moment { moment("2027-03-02T18:00:00-05:00") }

fn signed(id: Str) -> Signature {
  Signature { author_id: id, name: id, at: after_the_cutoff() }
}

table role_of(user_id: Str) -> Role {
  "hal"  => :head
  "olga" => :office
  else   => :substitute
}

// Returns the name of the rule that stops `user_id` from making this edit, or "" if none does.
fn broken_by(user_id: Str, make_edit: fn(edit State)) -> Text {
  before = sample_state()
  var after = copy before
  make_edit(edit after)
  broken_between(before, after, user_id, after_the_cutoff())
}

fn broken_between(before: State, after: State, user_id: Str, now: Moment) -> Text {
  var tx = saved_state.fake_tx(user_id, now, role_of(user_id).rank())
  saved_state.run_rules(before, after, edit tx)
  if tx.broken_rule is some(rule) { "{rule.text()}" } else { "" }
}

// The same for a step on one of Sam's bookings, whose result is then tampered with.
fn broken_by_step(user_id: Str, number: Int, step: Step, tamper: fn(edit Booking)) -> Text {
  stored = sample_state().bookings.get(("sam", number)) else panic("Sam has five")
  var row = opened(stored).after(step, opened(stored).decision_count(), signed(user_id), "", here())
  tamper(edit row)
  broken_by(user_id, current => current.bookings.put(("sam", number), Private("sam", row)))
}

// The same for a note that `Booking.after` would have refused to write.
fn broken_by_note(user_id: Str, number: Int, act: Act, standing: Standing) -> Text {
  broken_by_step(user_id, number, :remark, row => {
    row.latest.act = act
    row.latest.standing = standing
    row.latest.standing_number += 1
  })
}

test "only the office can set someone else's name" {
  expect broken_by(each("tia", "olga"), current => current.names.put("tia", "Tia")) == ""
  expect broken_by("sam", current => current.names.put("tia", "Tia")).contains("else's name")
}

test "only the head renames someone who has entries" {
  expect broken_by("hal", current => current.names.put("sam", "Sam")) == ""
  expect broken_by("olga", current => current.names.put("sam", "sam")) == ""
  expect broken_by(each("sam", "olga"), current => current.names.put("sam", "Sam"))
    == "only the head renames someone who has entries"
}

test "someone who has entries keeps a name in the book" {
  expect broken_by("hal", current => current.names.remove("tia")) == ""
  expect broken_by("hal", current => current.names.remove("sam")).contains("keeps a name")
}

test "only the head changes the school's settings, and not its time zone" {
  expect broken_by("hal", current => { current.school = new_york(2) }) == ""
  expect broken_by("olga", current => { current.school = new_york(2) }).contains("only the head")

  moved = School { ..new_york(), zone_name: "UTC" }
  expect broken_by("hal", current => { current.school = moved }).contains("time zone is fixed")
}

test "not even the head can remove a booking" {
  expect broken_by("hal", current => current.bookings.remove(("sam", 1))).contains("never removed")
}

test "history can't be rewritten or shortened" {
  rule = "each change adds a note and rewrites none"
  expect broken_by_step("olga", 1, :remark, _ => {}) == ""
  expect broken_by_step("olga", 1, :remark, row => { row.earlier[0].remark = "x" }) == rule
  expect broken_by_step("olga", 1, :remark, row => row.earlier.truncate(1)) == rule
  expect broken_by_step("olga", 1, :remark, row => { row.offered_for.lesson = "Art" }) == rule
}

test "a note can't be backdated or put in another's name" {
  rule = "a note has its author's name and the server's time"
  expect broken_by_step("olga", 1, :remark, row => { row.latest.signature.at -= 1ms }) == rule
  expect broken_by_step("olga", 1, :remark, row => { row.latest.signature = signed("sam") }) == rule
  expect broken_by_step("olga", 1, :remark, row => { row.latest.signature.name = "sam" }) == rule
}

test "someone who has no name can't leave a blank one on a note" {
  stored = sample_state().bookings.get(("sam", 1)) else panic("Sam has five")
  row = opened(stored).after(:cancel, 2, Signature { ..signed("olga"), name: "" }, "", here())
  broken = broken_by("olga", current => {
    current.names.remove("olga")
    current.bookings.put(("sam", 1), Private("sam", row))
  })

  expect broken == "a note has its author's name and the server's time"
}

test "the office books, and only the substitute answers" {
  rule = "the office books, a head overrules, and only the substitute answers"
  expect broken_by_step("sam", 1, :withdraw, _ => {}) == ""
  expect broken_by_step(each("olga", "tia"), 1, :withdraw, _ => {}) == rule
  expect broken_by_step("olga", 2, :accept, _ => {}) == rule
  expect broken_by_step("sam", 1, :cancel, _ => {}) == rule
  expect broken_by_step("tia", 1, :remark, _ => {}) == rule
}

test "a remark can't ink or reword a booking, and a change can't stay in ink" {
  rule = "a note does just what it says"
  other = new_york().wording_for(slot_on(4, 8, 15))
  expect broken_by_step("olga", 2, :remark, row => { row.latest.standing = :inked }) == rule
  expect broken_by_step("olga", 1, :remark, row => { row.latest.wording = other }) == rule
  expect broken_by_step("sam", 2, :accept, row => { row.latest.wording = other }) == rule
  expect broken_by_step("olga", 1, :change(other), row => { row.latest.standing = :inked }) == rule
}

test "only pencil is answered, and only ink is withdrawn from" {
  rule = "a note does just what it says"
  expect broken_by_note("sam", 2, :declined, :declined) == ""
  for number in [1, 3, 4, 5] {
    expect broken_by_note("sam", number, :accepted, :inked) == rule
    expect broken_by_note("sam", number, :declined, :declined) == rule
  }

  for number in 2..=5 {
    expect broken_by_note("sam", number, :withdrew, :withdrawn) == rule
  }
}

test "what's declined, withdrawn from or canceled can't be penciled in or canceled again" {
  (act, standing) = each((Act.changed, Standing.penciled), (Act.canceled, Standing.canceled))
  expect broken_by_note("olga", 2, act, standing) == ""
  expect broken_by_note("olga", each(3..=5), act, standing) == "what's struck out stays struck out"
}

// The rule that stops Tia from accepting March 3, 8:00 to 3:00. Both times count from its start.
fn broken_by_accepting(penciled: Duration, accepted: Duration) -> Text {
  start = moment("2027-03-03T08:00:00-05:00")
  (cover, wording) =
    (Cover { teacher: "Ms. Cole", lesson: "Art" }, new_york().wording_for(slot_on(3, 8, 15)))
  offer = Booking.offered(cover, wording, Signature { ..signed("olga"), at: start + penciled }, "")
  var inked = offer.after(:accept, 1, signed("tia"), "", here())
  inked.latest.signature.at = start + accepted

  var before = sample_state(), after = sample_state()
  before.bookings.put(("tia", 1), Private("tia", offer))
  after.bookings.put(("tia", 1), Private("tia", inked))
  broken_between(before, after, "tia", start + accepted)
}

test "hours that have begun or ended since they were penciled can't be accepted" {
  rule = "an offer isn't accepted once it has lapsed"
  expect broken_by_accepting(-1h, -1ms) == "" and broken_by_accepting(-1ms, 0s) == rule
  expect broken_by_accepting(0s, 7h - 1ms) == "" and broken_by_accepting(0s, 7h) == rule
  expect broken_by_accepting(7h, 100h) == ""
}

// The rule that stops `user_id` from writing this note on Sam's booking, which is in ink or else a
// no-show, at this time from its start.
fn broken_by_no_show(
  user_id: Str,
  step: Step,
  from_start: Duration,
  tamper: fn(edit Note),
) -> Text {
  start = moment("2027-03-03T08:00:00-05:00")
  var before = sample_state()
  var row = copy opened(before.bookings.get(("sam", 1)) else panic("Sam has five"))
  if step is not :mark_no_show {
    row = row.after(:mark_no_show, 2, Signature { ..signed("olga"), at: start }, "Absent", here())
    before.bookings.put(("sam", 1), Private("sam", row))
  }

  row = row.after(
    step,
    row.decision_count(),
    Signature { ..signed(user_id), at: start },
    "Why",
    here(),
  )
  row.latest.signature.at = start + from_start
  tamper(edit row.latest)
  var after = copy before
  after.bookings.put(("sam", 1), Private("sam", row))
  broken_between(before, after, user_id, start + from_start)
}

test "a no-show waits for the start and has a reason, and only a head overrules it" {
  rule = "a no-show has begun, and each note on it has a reason"
  expect broken_by_no_show("olga", :mark_no_show, 0s, _ => {}) == ""
  expect broken_by_no_show("olga", :mark_no_show, -1ms, _ => {}) == rule
  expect broken_by_no_show("hal", :overrule, 0s, _ => {}) == ""
  for step in [Step.mark_no_show, :overrule] {
    expect broken_by_no_show("hal", step, 0s, note => { note.remark = " " }) == rule
    expect broken_by_no_show(each("sam", "tia"), step, 0s, _ => {}).contains("the office books")
  }

  expect broken_by_no_show("olga", :overrule, 0s, _ => {}).contains("a head overrules")
}

test "only ink is a no-show, which stays struck out, and is owed just if it's overruled" {
  rule = "a note does just what it says"
  expect broken_by_note("olga", each(2..=5), :marked_no_show, :no_show) == rule
  expect broken_by_note("hal", 1, :overruled, :overruled) == rule
  expect broken_by_no_show("hal", :overrule, 0s, note => { note.standing = :inked }) == rule
  expect broken_by_no_show("hal", :overrule, 0s, note => { note.owed = none }).contains("are owed")
  expect broken_by_no_show("olga", :mark_no_show, 0s, note => { note.owed = note.wording.slot })
    .contains("are owed")

  broken = broken_by_no_show("olga", :remark, 0s, note => {
    note.act = :changed
    note.standing = :penciled
  })

  expect broken == "what's struck out stays struck out"
}

test "a change can't keep its standing number, and a remark or a correction can't have a new one" {
  rule = "each note but a remark or a correction has a new standing number"
  other = new_york().wording_for(slot_on(4, 8, 15))
  expect broken_by_step("olga", 2, :change(other), row => { row.latest.standing_number -= 1 })
    == rule
  expect broken_by_step("olga", 1, :remark, row => { row.latest.standing_number += 1 }) == rule
  expect broken_by_step("olga", 1, :correct(art()), row => { row.latest.standing_number += 1 })
    == rule
}

fn art() -> Cover { Cover { teacher: "Ms. Cole", lesson: "Art" } }

test "only the office's correction changes the teacher or class, and it changes nothing else" {
  (rule, correct) = ("a note does just what it says", Step.correct(art()))
  other = new_york().wording_for(slot_on(4, 8, 15))
  expect broken_by_step("olga", each(1, 2), correct, _ => {}) == ""
  expect broken_by_step(each("sam", "tia"), 1, correct, _ => {}).contains("the office books")
  expect broken_by_step("sam", 2, :accept, row => { row.latest.corrected_to = art() }) == rule
  expect broken_by_step("olga", 1, :remark, row => { row.latest.corrected_to = art() }) == rule
  expect broken_by_step("olga", 1, correct, row => { row.latest.corrected_to = none }) == rule
  expect broken_by_step("olga", 1, correct, row => { row.latest.standing = :penciled }) == rule
  expect broken_by_step("olga", 2, correct, row => { row.latest.standing = :inked }) == rule
  expect broken_by_step("olga", 1, correct, row => { row.latest.wording = other }) == rule
  expect broken_by_step("olga", 1, correct, row => { row.latest.owed = row.slot() })
    .contains("are owed")
}

test "what's struck out can't be corrected" {
  broken = broken_by_step("olga", each(3..=5), :remark, row => {
    row.latest.act = :corrected
    row.latest.corrected_to = art()
  })

  expect broken == "what's struck out stays struck out"
}

test "what's owed can't be left out or made up" {
  rule = "just late call-offs and overruled no-shows are owed"
  expect broken_by_step("olga", 1, :cancel, _ => {}) == ""
  expect broken_by_step("olga", 1, :cancel, row => { row.latest.owed = none }) == rule
  expect broken_by_step("olga", 2, :cancel, row => { row.latest.owed = slot_on(3, 8, 15) }) == rule
}

test "nobody is inked into overlapping bookings" {
  expect broken_by_step("sam", 2, :accept, _ => {}) == "nobody is inked into overlapping bookings"
}

fn month(number: time.Month) -> time.YearMonth { time.YearMonth { year: 2027, month: number } }

fn may_first() -> Moment { moment("2027-05-01T00:00:00-04:00") }

// Closes a month on May 1, as closing.stet does.
fn close(edit db: State, number: time.Month, user_id: Str) {
  theirs = db.bookings.all().to_list().map(((key, row)) => (key, copy opened(row)))
  added = payroll.first_payslips(month(number), theirs).filter(slip => not db.is_closed(slip.month))
  payslips = payslips_in(db.ledgers.get("sam")) + added
  db.ledgers.put("sam", Private("sam", Ledger { payslips }))
  db.closings.put(month(number).first_day(), Signature { ..signed(user_id), at: may_first() })
  db.closed_through = month(number)
}

// The rule that stops this edit on May 1, when the book is closed through this month.
fn broken_once_closed(through: time.Month, user_id: Str, make_edit: fn(edit State)) -> Text {
  var before = sample_state()
  close(edit before, through, "olga")
  var after = copy before
  make_edit(edit after)
  broken_between(before, after, user_id, may_first())
}

fn edit_payslips(edit db: State, tamper: fn(edit List<Payslip>)) {
  var payslips = payslips_in(db.ledgers.get("sam"))
  tamper(edit payslips)
  db.ledgers.put("sam", Private("sam", Ledger { payslips }))
}

test "months close in order once they're over, and none reopens" {
  rule = "months close in order once they're over, and none reopens"
  expect broken_once_closed(3, "olga", db => close(edit db, 4, "olga")) == ""
  expect broken_once_closed(2, "olga", db => close(edit db, 4, "olga")) == rule
  expect broken_once_closed(4, "olga", db => close(edit db, 5, "olga")) == rule
  expect broken_once_closed(3, "hal", db => { db.closed_through = month(2) }) == rule
  expect broken_once_closed(3, "hal", db => { db.closed_through = none }) == rule
  expect broken_by("olga", db => close(edit db, 3, "olga")) == rule
}

test "not even the head can remove, rewrite or make up a closing" {
  rule = "a closing is never removed, rewritten or made up"
  expect broken_once_closed(3, "hal", db => db.closings.remove(month(3).first_day())) == rule
  day = month(each(2, 3, 4)).first_day()
  expect broken_once_closed(3, "hal", db => db.closings.put(day, signed("hal"))) == rule
}

test "only the office closes a month, in its own name and at the server's time" {
  rule = "the office signs a closing, at the server's time"
  expect broken_once_closed(3, "sam", db => close(edit db, 4, "sam")) == rule
  expect broken_once_closed(3, "hal", db => close(edit db, 4, "olga")) == rule
  expect broken_once_closed(3, "olga", db => { db.closed_through = month(4) }) == rule

  backdated = broken_once_closed(3, "olga", db => {
    close(edit db, 4, "olga")
    db.closings.put(month(4).first_day(), signed("olga"))
  })

  expect backdated == rule
}

test "a closed month's payslips can't be changed, removed or added to" {
  is_closing = each(false, true)
  tampering = each(0..5)
  broken = broken_once_closed(3, "hal", db => {
    if is_closing { close(edit db, 4, "hal") }
    match tampering {
      0 => db.ledgers.remove("sam")
      1 => edit_payslips(edit db, slips => { slips[0].totals.total += 1 })
      2 => edit_payslips(edit db, slips => slips.clear())
      3 => edit_payslips(edit db, slips => slips.push(Payslip { ..slips[0], month: month(2) }))
      else => edit_payslips(edit db, slips => slips.push(Payslip { ..slips[0], month: month(5) }))
    }
  })

  expect broken == "a closed month's payslips never change"
}

test "a closing can't pay too much, too little or nothing, or make up a balance" {
  tampering = each(0..5)
  broken = broken_once_closed(2, "olga", db => {
    close(edit db, 3, "olga")
    match tampering {
      0 => edit_payslips(edit db, slips => { slips[0].pay.to_pay += 1 })
      1 => edit_payslips(edit db, slips => { slips[0].pay.to_pay -= 1 })
      2 => edit_payslips(edit db, slips => { slips[0].pay.carried_forward -= 1 })
      3 => edit_payslips(edit db, slips => slips.push(copy slips[0]))
      else => edit_payslips(edit db, slips => slips.clear())
    }
  })

  expect broken == "no hour is paid twice or lost"
  expect broken_once_closed(2, "olga", db => close(edit db, 3, "olga")) == ""
}

// Returns whether a start would find the book in order, and clear of overlapping ink, if another
// release had left one of Sam's bookings like this.
fn audited(number: Int, tamper: fn(edit Booking)) -> (Bool, Bool) {
  var found = sample_state()
  var row = copy opened(found.bookings.get(("sam", number)) else panic("Sam has five"))
  tamper(edit row)
  found.bookings.put(("sam", number), Private("sam", row))
  (found.audit_order(), found.audit_ink())
}

test "a start finds overlapping ink, and ink that doesn't match its acceptance" {
  expect audited(1, _ => {}) == (true, true)
  expect audited(2, row => { row = row.after(:accept, 1, signed("sam"), "", here()) })
    == (true, false)
  expect audited(1, row => { row.latest.act = :remarked }) == (false, true)
  expect audited(1, row => { row.latest.standing = :canceled }) == (false, true)

  var misfiled = sample_state()
  misfiled.bookings.put(("tia", 1), misfiled.bookings.get(("sam", 2)) else panic("Sam has five"))
  expect not misfiled.audit_order()
}
