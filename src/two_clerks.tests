// Olga types in an entry's form while Hal saves the same entry.
import random
import test_tabs { css }
import server/scenarios { wait }
import ./booking { Cover }
import ./bookings { EntryId, Hours }
import ./cast { Cast, bookmark, entry, hours, seen }
import ./main { play }
import ./school

with scenarios, test_tabs

const tuesday = "Sam, Tue, Mar 2, 8:00 am – 3:00 pm"

test "after Hal's correction, her second press saves what she typed and what he did" {
  play(() => {
    (all, id) = cast.with_the_booking()
    tab = all.olga.open_tab("/")
    tab.click("Correct {tuesday}")
    tab.type("Class", "Gym")
    hals =
      each(Cover { ..cast.math(), teacher: "Ms. Cole" }, Cover { ..cast.math(), lesson: "Art" })
    all.hal.send(Server.bookings.correct(bookmark(seen(all.hal, id)), hals, ""))
    wait(5s)
    tab.click("Save the correction")
    expect tab.has_text(css("dialog"), "has changed since") and entry(all.sam, id).cover == hals

    expect (tab.value("Covering for"), tab.value("Class")) == (hals.teacher, "Gym")
    tab.click("Save the correction")
    expect entry(all.sam, id).cover == Cover { teacher: hals.teacher, lesson: "Gym" }
  })
}

test "after Hal moves a booking, her second press pencils in her new end on his day" {
  play(() => {
    all = cast.open_school()
    id = all.ink(all.sam, hours(2, 8, 15))
    tab = all.olga.open_tab("/")
    tab.click("Change {tuesday}")
    tab.type("Until", "12:00")
    all.hal.send(Server.bookings.change(seen(all.hal, id), hours(4, 8, 15), ""))
    wait(5s)
    tab.click("Pencil in the change")
    expect tab.has_text(css("dialog"), "has changed since")
    expect entry(all.sam, id).version.slot == school.slot_on(4, 8, 15)

    tab.click("Pencil in the change")
    expect tab.texts(css(".pencil span")) == ["Thu, Mar 4, 8:00 am – 12:00 pm"]
  })
}

type Form = correct | change

// The booking begins with each field's first choice.
table Part | form: Form | label: Str     | choices: List<Text> {
  teacher  | :correct   | "Covering for" | ["Mr. Reed", "Ms. Cole", "Dr. Park"]
  lesson   | :correct   | "Class"        | ["Math", "Gym", "Art"]
  date     | :change    | "Date"         | ["2027-03-02", "2027-03-03", "2027-03-04"]
  start    | :change    | "From"         | ["08:00", "09:00", "10:00"]
  end      | :change    | "Until"        | ["15:00", "12:00", "13:00"]
}

fn saved_in(form: Form, all: Cast, id: EntryId) -> List<Text> {
  shown = entry(all.sam, id)
  if form is :correct { return [shown.cover.teacher, shown.cover.lesson] }

  slot = shown.version.slot
  ["{slot.date}", "{(slot.start / 60).zero_pad(2)}:00", "{(slot.end / 60).zero_pad(2)}:00"]
}

fn hal_saves(form: Form, all: Cast, id: EntryId, values: [Text]) {
  if form is :correct {
    cover = Cover { teacher: values[0], lesson: values[1] }
    all.hal.send(Server.bookings.correct(bookmark(seen(all.hal, id)), cover, ""))
  } else {
    numbers = [values[0][8..], values[1][..2], values[2][..2]].filter_map(it => it.to_int())
    all.hal.send(
      Server.bookings.change(seen(all.hal, id), hours(numbers[0], numbers[1], numbers[2]), "")
    )
  }
}

// Each run opens a page, and takes seconds.
type FewSeeds = u32 where it < 60

test "a field follows the booking until she alters it, and then keeps her typing" (seed: FewSeeds) {
  set_time_limit(5m)
  play(() => {
    (all, form) = (cast.open_school(), Form.all[seed % 2])
    (id, parts) = (all.ink(all.sam, hours(2, 8, 15)), Part.all.filter(it => it.form == form))
    tab = all.olga.open_tab("/")
    tab.click("{if form is :correct { "Correct" } else { "Change" }} {tuesday}")

    // `known` is what her page has heard of.
    var rng = random.new(seed), hers = Map<Int, Text>(), has_heard = false
    var saved = saved_in(form, all, id), known = saved_in(form, all, id)
    offline_from = [0, 3, 6][rng.below(3)]
    for turn in 0..6 {
      if turn == offline_from { tab.set_network(:offline) }

      index = rng.below(parts.size)
      is_hers = turn < 5 and rng.below(2) == 0
      now_has = if is_hers { hers.get(index) else known[index] } else { saved[index] }
      value = parts[index].choices.filter(it => it != now_has)[rng.below(2)]
      if is_hers {
        tab.type(parts[index].label, value)
        if value == known[index] { _ = hers.swap_remove(index) } else { hers[index] = value }
      } else {
        saved[index] = value
        hal_saves(form, all, id, saved)
        wait(5s)
        if turn < offline_from { (known, has_heard) = (saved, true) }
      }
    }

    // A page that has heard of a save stops her press itself, and would stop another for later
    // news. Otherwise it's the server that refuses.
    if has_heard { tab.set_network(:ok) }
    tab.click(css("dialog footer button:last-child"))
    tab.set_network(:ok)
    wait(10s)
    expect tab.has_text(css("dialog"), "has changed since") and saved_in(form, all, id) == saved

    wanted = List.filled_by(parts.size, i => hers.get(i) else saved[i])
    expect parts.map(it => tab.value(it.label)) == wanted
    tab.click(css("dialog footer button:last-child"))
    expect saved_in(form, all, id) == wanted
  })
}

test "a button for the usual hours counts as her typing, and so does a field that she has cleared" {
  play(() => {
    all = cast.open_school()
    (id, tab) = (all.ink(all.sam, hours(2, 8, 15)), all.olga.open_tab("/"))
    tab.click("Change {tuesday}")
    tab.click("Morning")
    tab.type("Date", "")
    hal_saves(:change, all, id, ["2027-03-04", "09:00", "13:00"])
    wait(5s)
    expect tab.has_text(css("dialog hgroup"), "Thu, Mar 4")
    expect (tab.value("Date"), tab.value("From"), tab.value("Until")) == ("", "08:30", "12:00")
  })
}
