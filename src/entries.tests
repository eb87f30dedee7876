// These scenes press an entry's buttons.
import calls { Edit }
import test_tabs { BrowserTab, css }
import server/scenarios { becomes_true, wait }
import ./cast { entry, hours, open_school }
import ./main { play }
import ./months
import ./setup { Settings, elm_street }

with scenarios, test_tabs

const tuesday = "Sam, Tue, Mar 2, 8:00 am – 3:00 pm"

test "accepting turns pencil to ink once, on both screens, whatever the network does" {
  play(() => {
    all = open_school()
    id = all.pencil(all.sam, hours(2, 8, 15))
    (office, phone) = (all.olga.open_tab("/"), all.sam.open_tab("/"))
    expect office.texts(css(".actions button")) == ["Change", "Correct", "Cancel"]
    expect phone.texts(css(".actions button")) == ["Accept", "Decline"]

    phone.click("Accept {tuesday}")
    expect phone.has_text(css("dialog"), "Tuesday, March 2, 2027")
    expect phone.has_text(css("dialog"), "after Mon, Mar 1, 12:00 pm, you're still owed the 7 h.")
    phone.set_network(each(:ok, :lost_request(1), :lost_reply(1), :repeat(5s)))
    phone.click("Ink it in")
    wait(45s)
    expect office.texts(css(".ink")) == ["Tue, Mar 2, 8:00 am – 3:00 pm"]
    expect phone.texts(css(".actions button")) == ["Withdraw"]
    expect entry(all.sam, id).lines[0].notes.size == 2
  })
}

test "a substitute who accepts while the office changes the wording is told, and isn't inked" {
  play(() => {
    all = open_school()
    id = all.pencil(all.sam, hours(2, 8, 15))
    phone = all.sam.open_tab("/")
    phone.click("Accept {tuesday}")
    all.change(id, hours(each(2, 4), 8, 17))
    expect becomes_true(15s, () => phone.count(css(".wording")) == 2)
    phone.click("Ink it in")
    expect phone.has_text(css("body"), "This booking has changed since you saw it")
    expect entry(all.sam, id).standing is :penciled
  })
}

test "a dialog that was opened in time can't accept hours that have since begun" {
  play(() => {
    all = open_school()
    _ = all.pencil(all.sam, hours(2, 8, 15))
    cast.wait_until(2, 7, minute: 59)
    phone = all.sam.open_tab("/")
    phone.click("Accept {tuesday}")
    (hour, minute) = each((8, 0), (14, 59))
    cast.wait_until(2, hour, minute)
    phone.click("Ink it in")
    expect phone.has_text(css("dialog"), "Those hours have begun, so the offer has lapsed.")
    expect becomes_true(5s, () => phone.texts(css(".standing")) == ["Lapsed without an answer"])
    expect phone.count(css(".signature")) == 1 and all.minutes_due() == 0
  })
}

test "a substitute declines one booking, and withdraws late from another, which isn't owed" {
  play(() => {
    all = open_school()
    _ = all.pencil(all.sam, hours(2, 8, 15))
    _ = all.ink(all.sam, hours(1, 8, 15))
    tab = all.sam.open_tab("/")
    tab.click("Decline {tuesday}")
    tab.type("Reason, for the margin (optional)", "Dentist")
    tab.click("Decline it")
    tab.click("Withdraw Sam, Mon, Mar 1, 8:00 am – 3:00 pm")
    tab.click("Withdraw from it")
    expect tab.texts(css(".standing")) == ["Withdrawn", "Declined"]
    expect tab.texts(css("li:last-child .signature span")) == ["Sam withdrew", "Sam declined"]
    expect tab.count(css(".ink del")) == 1 and tab.count(css(".pencil del")) == 1
    expect tab.texts(css("q")) == ["Dentist"] and tab.count(css(".stamp")) == 0
  })
}

test "the office changes the date and hours in time, after a mistake" {
  play(() => {
    all = open_school()
    _ = all.ink(all.sam, hours(2, 8, 15))
    tab = all.olga.open_tab("/")
    tab.click("Change {tuesday}")
    expect tab.has_text(css("dialog"), "You're in time. The cutoff is Mon, Mar 1, 12:00 pm")
    tab.type("Until", "07:00")
    tab.click("Pencil in the change")
    expect tab.is_visible("The end has to be after the start.")

    tab.click("Morning")
    tab.type("Date", "2027-03-04")
    tab.click("Pencil in the change")
    expect tab.texts(css(".pencil")) == ["Thu, Mar 4, 8:30 am – 12:00 pm"]
    expect tab.is_visible("Moved to Thu, Mar 4")
    expect tab.count(css(".stamp")) == 0 and tab.count(css("dialog")) == 0
  })
}

test "if the cutoff passes while the dialog is open, the office is warned before it owes" {
  play(() => {
    all = open_school()
    id = all.ink(all.sam, hours(2, 8, 15))
    wait(7h + 58m)
    tab = all.olga.open_tab("/")
    tab.click("Cancel {tuesday}")
    expect tab.has_text(css("dialog"), "You're in time.")
    wait(5m)
    tab.click("Strike it out")
    expect tab.has_text(css("dialog"), "has changed since")
    expect tab.has_text(css("dialog"), "so the agreed 7 h will still be owed.")
    expect entry(all.sam, id).standing is :inked

    tab.click("Strike it out")
    expect tab.texts(css(".stamp")) == ["7 h still owed"]
    expect tab.is_visible("Late: 3 min after the cutoff of Mon, Mar 1, 12:00 pm")
  })
}

test "if an offer is accepted while the office is canceling it, the dialog stays and warns" {
  play(() => {
    all = open_school()
    id = all.pencil(all.sam, hours(1, 8, 15))
    tab = all.olga.open_tab("/pencil")
    tab.click("Cancel Sam, Mon, Mar 1, 8:00 am – 3:00 pm")
    tab.type("Reason, for the margin (optional)", "Mr. Reed is back.")
    cast.accept(all.sam, id)
    wait(5s)
    expect tab.texts(css("dialog .alert"))
      == ["The cutoff was Fri, Feb 26, 12:00 pm, so the agreed 7 h will still be owed."]

    tab.click("Strike it out")
    expect tab.has_text(css("dialog"), "has changed since")
    expect entry(all.sam, id).standing is :inked
    tab.click("Strike it out")
    expect entry(all.sam, id).lines[0].notes.last()?.remark == "Mr. Reed is back."
    expect entry(all.sam, id).standing is :canceled and tab.count(css("dialog")) == 0
  })
}

test "on a page that's behind, one press can't owe hours that the dialog began by ruling out" {
  play(() => {
    all = open_school()
    id = all.pencil(all.sam, hours(1, 8, 15))
    tab = all.olga.open_tab("/")
    tab.set_network(:offline)
    cast.accept(all.sam, id)
    tab.click("Cancel Sam, Mon, Mar 1, 8:00 am – 3:00 pm")
    wait(each(1s, 40s))
    was_reassured = tab.texts(css("dialog .alert")).join("").contains("adds nothing")

    tab.set_network(:ok)
    wait(20s)
    expect tab.has_text(css("dialog"), "will still be owed")
    tab.click("Strike it out")
    expect (entry(all.sam, id).standing is :inked) == was_reassured
  })
}

type Interruption = accepted | declined | canceled | corrected | moved_a_day | moved_a_week

test "whatever someone else does, an open dialog stays, and its next press saves nothing" {
  set_time_limit(5m)
  play(() => {
    all = open_school()
    id = all.pencil(all.sam, hours(2, 8, 15))
    (button, screen) =
      (each("Accept", "Decline", "Change", "Correct", "Cancel"), each("/", "/pencil"))
    person = if button is "Accept" | "Decline" { copy all.sam } else { copy all.hal }
    tab = person.open_tab(screen)
    tab.click("{button} {tuesday}")
    match each(Interruption.all) {
      :accepted => cast.accept(all.sam, id)
      :declined => all.sam.send(Server.bookings.decline(cast.seen(all.sam, id), ""))
      :canceled => all.cancel(id)
      :corrected => all.correct(id, cast.science())
      :moved_a_day => all.change(id, hours(3, 8, 15))
      :moved_a_week => all.change(id, hours(9, 8, 15))
    }

    wait(5s)
    expect tab.count(css("dialog")) == 1
    before = entry(all.olga, id)
    tab.click(css("dialog footer button:last-child"))
    expect tab.has_text(css("dialog"), "has changed since")
    expect entry(all.olga, id) == before
  })
}

test "canceling a shortened day doesn't promise that its owed hours won't be" {
  play(() => {
    all = open_school()
    id = all.ink(all.sam, hours(1, 8, 15))
    all.change(id, hours(1, 8, 12))
    tab = all.olga.open_tab("/")
    tab.click("Cancel Sam, Mon, Mar 1, 8:00 am – 12:00 pm")
    expect tab.texts(css("dialog .alert"))
      == ["These hours are only in pencil, so this adds nothing to what's owed."]
  })
}

type AlreadyOwed = by_none | by_this_entry | by_another
type CallOff = cancel_pencil | cancel_ink | withdraw

fn minutes_owed(all: cast.Cast) -> Int {
  all.olga.send(Server.months.statements(none)).statements.sum(it => it.totals.owed)
}

test "what a dialog says will be owed is what the month then counts" {
  set_time_limit(5m)
  play(() => {
    (all, already, call_off) = (open_school(), each(AlreadyOwed.all), each(CallOff.all))
    var id = all.pencil(all.sam, hours(1, 8, 15))
    if already is not :by_none { cast.accept(all.sam, id) }

    // With this, the morning's cutoff is still to come.
    if each(false, true) {
      later = Settings { ..elm_street(), cutoff_days: 0 }
      _ = all.hal.send(Server.setup.update(Edit.of(elm_street(), later)))
    }

    if already is :by_another {
      all.cancel(id)
      id = all.pencil(all.sam, hours(1, 8, 12))
    } else {
      all.change(id, hours(1, 8, 12))
    }

    if call_off is not :cancel_pencil { cast.accept(all.sam, id) }

    tab = if call_off is :withdraw { all.sam.open_tab("/") } else { all.olga.open_tab("/") }
    tab.click(css(".actions button:last-child"))
    (said, before) = (tab.texts(css("dialog .alert")).join(""), minutes_owed(all))
    tab.click(css("dialog button.danger"))
    expect entry(all.sam, id).standing is :canceled | :withdrawn
    expect (minutes_owed(all) > before) == said.contains("will still be owed")
    expect minutes_owed(all) == 0 or not said.contains("won't be")
  })
}

test "either side can write a remark, which doesn't make an offer stale" {
  play(() => {
    all = open_school()
    id = all.pencil(all.sam, hours(2, 8, 15))
    offer = cast.seen(all.sam, id)
    tab = all.olga.open_tab("/")
    tab.click(css("h3 a"))
    tab.type("Remark", "Park by the gym.")
    tab.click("Write in the margin")
    expect tab.texts(css("q")) == ["Park by the gym."] and tab.value("Remark") == ""
    all.sam.send(Server.bookings.accept(offer))

    thanking = Server.bookings.add_remark(id, "Thanks")
    expect all.tia.send(thanking) fails e and e.kind is :not_found
    expect all.sam.send(Server.bookings.add_remark(id, " ")) fails e and e.field == "remark"
    for _ in 0..20 { all.sam.send(thanking) }
    expect all.sam.send(thanking) fails e and e.message.contains("no room")
    all.olga.send(thanking)
    expect entry(all.sam, id).standing is :inked
  })
}

test "the office marks a no-show once the hours begin, and the head overrules it" {
  play(() => {
    all = open_school()
    id = all.ink(all.sam, hours(2, 8, 15))
    cast.wait_until(2, 7, 59)
    tab = all.olga.open_tab("/")
    expect tab.texts(css(".actions button")) == ["Change", "Correct", "Cancel"]

    cast.wait_until(2, 8)
    tab.reload()
    tab.click("No-show {tuesday}")
    expect tab.has_text(css("dialog .alert"), "its 7 h will stop counting")
    tab.click("Mark the no-show")
    expect entry(all.sam, id).standing is :inked
    tab.type("Reason, for the margin", "Didn't come")
    tab.click("Mark the no-show")
    expect tab.texts(css(".standing")) == ["No-show"] and tab.count(css(".actions button")) == 0

    heads = all.hal.open_tab("/")
    heads.click("Overrule {tuesday}")
    expect heads.has_text(css("dialog .alert"), "the agreed 7 h will still be owed")
    heads.type("Reason, for the margin", "He was in the gym")
    heads.click("Overrule it")
    expect heads.count(css(".actions button")) == 0

    sams = all.sam.open_tab("/")
    expect sams.texts(css(".signature span"))[2..]
      == ["Olga marked a no-show", "Hal overruled the no-show"]
    expect sams.texts(css("q")) == ["Didn't come", "He was in the gym"]
    expect sams.texts(css(".wording del, .stamp, .standing"))
      == ["Tue, Mar 2, 8:00 am – 3:00 pm", "7 h still owed", "No-show, overruled"]
  })
}

// The dialog's warning, whether that's in red, and the label of its last field.
fn dialog_in(tab: BrowserTab) -> (Text, Bool, Text?) {
  (
    tab.texts(css("dialog p.alert")).join(""),
    tab.count(css("dialog p.alert.danger")) == 1,
    tab.texts(css("dialog label")).last(),
  )
}

test "after the cutoff each dialog has its own warning, and one that's overtaken saves nothing" {
  play(() => {
    (all, id) = cast.with_the_booking()
    cast.wait_until(1, 13)
    (olgas, sams) = (all.olga.open_tab("/"), all.sam.open_tab("/"))
    olgas.click("Correct {tuesday}")
    expect dialog_in(olgas)
      == (
        "The hours stay as they are, and this adds nothing to what's owed.",
        false,
        some("Remark, for the margin (optional)"),
      )

    olgas.click("Leave it")
    olgas.click("Change {tuesday}")
    expect dialog_in(olgas)
      == (
        "The cutoff was Mon, Mar 1, 12:00 pm, so the agreed 7 h will still be owed.",
        true,
        some("Reason, for the margin (optional)"),
      )

    sams.click("Withdraw {tuesday}")
    expect dialog_in(sams)
      == (
        "You give up the 7 h, apart from any that are already owed. If it's soon, please call the office too.",
        false,
        some("Reason, for the margin (optional)"),
      )

    sams.click("Withdraw from it")
    wait(5s)
    expect dialog_in(olgas).0 == "This booking has moved on, so that can't be done now."

    withdrawn = entry(all.olga, id)
    olgas.click("Pencil in the change")
    expect olgas.has_text(css("dialog"), "has changed since")
    olgas.type("Until", "12:00")
    olgas.click("Pencil in the change")
    expect olgas.has_text(css("dialog"), "This booking has been struck out.")
    expect withdrawn.standing is :withdrawn and entry(all.olga, id) == withdrawn
  })
}
