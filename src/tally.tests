import ./school { march, slot_on }

type Step = Int where 0 <= it <= 12

test "the total is the number of different minutes" (drawn: List<(Bool, Step, Step)>) {
  booked = drawn.map(((is_first_day, start, length)) => Slot {
    date: march(if is_first_day { 1 } else { 2 }),
    start: start * 5,
    end: start * 5 + length + 1,
  })

  var minutes = Set<(Int, Int)>(), total = 0
  for i, slot in booked {
    for minute in slot.start..slot.end { minutes.add((slot.date.day, minute)) }
    total += slot.minutes() - overlap(slot, booked[..i])
  }

  expect total == minutes.size
}

expect overlap(slot_on(1, 8, 15), [slot_on(1, 7, 10), slot_on(1, 9, 11), slot_on(2, 8, 15)]) == 180
