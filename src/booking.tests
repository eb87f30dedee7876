import ./school { moment, new_york, slot_on }

// This is for Wednesday, March 3, so its cutoff is noon on Tuesday.
fn full_day() -> Wording { new_york().wording_for(slot_on(3, 8, 15)) }
fn next_week() -> Wording { new_york().wording_for(slot_on(10, 8, 12)) }
fn monday() -> Moment { moment("2027-03-01T09:00:00-05:00") }
fn eight_am() -> Moment { moment("2027-03-03T08:00:00-05:00") }

fn math() -> Cover { Cover { teacher: "Mr. Reed", lesson: "Math" } }
fn art() -> Cover { Cover { teacher: "Ms. Cole", lesson: "Art" } }

fn offered_at(at: Moment) -> Booking {
  signature = Signature { author_id: "olga", name: "Olga", at }
  Booking.offered(math(), full_day(), signature, "")
}

fn then(booking: Booking, step: Step, at: Moment) -> Booking {
  signature = Signature { author_id: "", name: "", at }
  booking.after(step, booking.decision_count(), signature, "", new_york().time_zone())
}

fn inked() -> Booking { then(offered_at(monday()), :accept, monday()) }

test "calling off at the cutoff is in time, and a moment later owes the agreed hours" {
  step = each(Step.cancel, Step.change(next_week()))
  expect then(inked(), step, full_day().cutoff).latest.owed is none
  expect then(inked(), step, full_day().cutoff + 1ms).latest.owed == full_day().slot
}

test "nothing is owed for pencil, a withdrawal or a remark" {
  late = full_day().cutoff + 1h
  expect then(offered_at(monday()), :cancel, late).latest.owed is none
  expect then(inked(), each(Step.withdraw, Step.remark), late).latest.owed is none
}

test "a wording that's changed and changed back is still stale" {
  moved = then(offered_at(monday()), :change(next_week()), monday())
  restored = then(moved, :change(full_day()), monday())
  here = new_york().time_zone()
  expect restored.after(:accept, 1, restored.latest.signature, "", here) fails Refusal.stale
}

test "an offer lapses at the moment that its hours begin, and a remark doesn't revive it" {
  (offer, answer) = (offered_at(each(monday(), eight_am() - 1ms)), each(Step.accept, Step.decline))
  expect then(offer, :accept, eight_am() - 1ms).latest.standing is :inked
  expect then(offer, answer, eight_am()) fails Refusal.begun
  expect then(offer, answer, full_day().ends_at - 1ms) fails Refusal.begun
  expect then(offer, answer, full_day().ends_at) fails Refusal.over
  expect then(then(offer, :remark, eight_am() + 1h), answer, eight_am() + 2h) fails Refusal.begun
  expect then(then(offer, :remark, eight_am() + 8h), answer, eight_am() + 9h) fails Refusal.over
}

test "what's penciled at or after its start stays open until its end" {
  end = full_day().ends_at
  at = each(eight_am(), end - 1ms)
  late = each(offered_at(at), then(offered_at(monday()), :change(full_day()), at))
  expect then(late, :accept, end - 1ms).latest.standing is :inked
  expect then(late, :accept, end) fails Refusal.over
  expect then(late, :change(full_day()), at) fails Refusal.unchanged
}

test "a lapsed offer that's penciled in for later hours lapses when those begin" {
  from_nine = Step.change(new_york().wording_for(slot_on(3, 9, 15)))
  again = then(offered_at(monday()), from_nine, eight_am() + 20m)
  expect then(again, :accept, eight_am() + 59m).latest.standing is :inked
  expect then(again, :accept, eight_am() + 1h) fails Refusal.begun
}

test "hours that are written up afterward can still be accepted" {
  end = full_day().ends_at
  expect then(offered_at(each(end, end + 1h)), :accept, end + 100h).latest.standing is :inked

  penciled_again = then(offered_at(monday()), :change(full_day()), end + 1h)
  expect then(penciled_again, :accept, end + 2h).latest.standing is :inked
}

test "a step that doesn't suit how the booking stands is refused" {
  expect then(inked(), each(Step.accept, Step.decline), monday()) fails Refusal.not_in_pencil
  expect then(offered_at(monday()), :withdraw, monday()) fails Refusal.not_in_ink
  expect then(inked(), :change(full_day()), monday()) fails Refusal.unchanged

  canceled = then(inked(), :cancel, monday())
  expect then(
    canceled,
    each(Step.cancel, Step.change(next_week())),
    monday(),
  ) fails Refusal.struck_out
}

test "a booking that's canceled, declined or withdrawn from takes only remarks" {
  struck = each(
    then(offered_at(monday()), :decline, monday()),
    then(offered_at(monday()), :cancel, monday()),
    then(inked(), :withdraw, monday()),
    then(inked(), :cancel, monday()),
  )

  remarked = then(struck, :remark, monday())
  expect remarked.latest.standing == struck.latest.standing
  for ended in [struck, remarked] {
    for step in [Step.cancel, :change(next_week()), :change(full_day()), :correct(art())] {
      expect then(ended, step, monday()) fails Refusal.struck_out
    }

    expect then(ended, :accept, monday()) fails Refusal.not_in_pencil
    expect then(ended, :decline, monday()) fails Refusal.not_in_pencil
    expect then(ended, :withdraw, monday()) fails Refusal.not_in_ink
  }
}

test "a correction keeps the wording and the standing, and owes nothing however late it is" {
  (was, at) = (each(offered_at(monday()), inked()), each(monday(), eight_am(), eight_am() + 100h))
  corrected = then(was, :correct(art()), at)
  expect corrected.cover() == art() and corrected.latest.owed is none
  expect (corrected.latest.wording, corrected.latest.standing) == (full_day(), was.latest.standing)
  expect then(corrected, :correct(art()), at) fails Refusal.same_cover
}

test "a booking that's corrected and corrected back is still stale, and remembers each cover" {
  corrected = then(then(offered_at(monday()), :correct(art()), monday()), :remark, monday())
  restored = then(corrected, :correct(math()), monday())
  expect [1, 2, 3, 4].map(it => restored.cover_at(it)) == [math(), art(), art(), math()]

  here = new_york().time_zone()
  expect restored.after(
    :accept,
    each(1, 2),
    restored.latest.signature,
    "",
    here,
  ) fails Refusal.stale
}

test "a correction doesn't move the moment at which an offer lapses, even if the clock went back" {
  end = full_day().ends_at
  offer = offered_at(each(monday(), eight_am(), end))
  corrected = then(offer, :correct(art()), each(monday(), eight_am(), end + 1h))
  for now in [eight_am() - 1ms, eight_am(), end - 1ms, end, end + 100h] {
    here = new_york().time_zone()
    expect corrected.has_lapsed(now, here) == offer.has_lapsed(now, here)
  }
}
