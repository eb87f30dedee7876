import test_tabs { BrowserTab, css }
import server/scenarios { TestClient, becomes_true, checkpoint, wait }
import ./bookings { EntryId, Hours }
import ./cast { Cast, hours, open_school }
import ./main { play }
import ./people
import ./school

with scenarios, test_tabs

test "the office sees who is free, and offers a booking once though the reply is lost" {
  play(() => {
    all = open_school()
    _ = all.ink(all.sam, hours(9, 8, 12))
    _ = all.pencil(all.tia, hours(9, 13, 15))
    tab = all.olga.open_tab("/")
    tab.click("Offer Thu, Mar 4")
    expect tab.value("Date") == "2027-03-04"
    tab.type("Date", "2027-03-09")
    expect tab.texts(css("dialog option"))
      == ["Choose someone", "Sam (already inked 8:00 am – 12:00 pm)", "Tia (has another offer)"]

    tab.click("Afternoon")
    tab.type("Substitute", "Sam (free)")
    tab.type("Covering for", "Ms. Cole")
    tab.type("Class", "Art")
    tab.set_network(:lost_reply(1))
    tab.click("Pencil it in")
    wait(45s)
    expect tab.texts(css("h3"))
      == ["Sam for Mr. Reed, Math", "Sam for Ms. Cole, Art", "Tia for Mr. Reed, Math"]
    expect tab.texts(css(".pencil"))[0] == "Tue, Mar 9, 12:00 pm – 3:30 pm"

    tab.type("Whose entries", "Tia")
    expect tab.texts(css("h3 a")) == ["Tia"]
  })
}

test "a past day is written up only once the office says that it was worked" {
  play(() => {
    tab = open_school().olga.open_tab("/?date=2027-02-26")
    tab.click("Offer Fri, Feb 26")
    tab.type("Substitute", "Tia (free)")
    tab.type("Covering for", "Ms. Cole")
    tab.type("Class", "Art")
    tab.click("Pencil it in")
    expect tab.has_text(css("dialog"), "Those hours are over.")
    tab.click("These hours have already been worked")
    tab.click("Pencil it in")
    expect tab.texts(css(".pencil")) == ["Fri, Feb 26, 8:30 am – 3:30 pm"]
  })
}

test "a substitute has no way to offer, or to list the others" {
  play(() => {
    sam = open_school().sam
    expect not sam.open_tab("/").is_visible("Offer a booking")
    expect sam.send(Server.roster.on_day(school.march(1))) fails e and e.kind is :forbidden
    asking = Server.roster.other_cover("Mr. Reed", school.slot_on(2, 8, 15), none)
    expect sam.send(asking) fails e and e.kind is :forbidden
  })
}

fn warnings(tab: BrowserTab) -> List<Text> { tab.texts(css(".other-cover p")) }

fn type_offer(tab: BrowserTab, teacher: Str, from: Str, until: Str) {
  tab.type("Covering for", teacher)
  tab.type("From", from)
  tab.type("Until", until)
}

test "the office is warned before it books a class twice, and can all the same" {
  play(() => {
    all = open_school()
    _ = all.ink(all.sam, hours(2, 8, 15))
    (tab, since) = (all.olga.open_tab("/"), checkpoint())
    tab.click("Offer Tue, Mar 2")
    type_offer(tab, " mr.  reed", "15:00", "16:00")
    expect warnings(tab).is_empty()
    type_offer(tab, "Ms. Cole", "12:00", "15:00")
    expect warnings(tab).is_empty()
    type_offer(tab, " mr.  reed", "12:00", "15:00")
    expect warnings(tab) == ["Sam is in ink from 8:00 am to 3:00 pm."]

    tab.type("Class", "Math")
    tab.type("Substitute", "Tia (free)")
    tab.click("Pencil it in")
    phone = all.tia.open_tab("/")
    phone.click("Accept Tia, Tue, Mar 2, 12:00 pm – 3:00 pm")
    expect not phone.screen().contains("Sam")
    phone.click("Ink it in")
    expect all.minutes_due() == 10 * 60

    wait(1m)
    sent = since.outgoing_calls("MAIL tia@example.com")
    expect sent.size == 1 and not sent[0].contains("Sam")
  })
}

test "the warning goes once the other substitute has withdrawn" {
  play(() => {
    all = open_school()
    (id, tab) = (all.ink(all.sam, hours(2, 8, 15)), all.olga.open_tab("/"))
    tab.click("Offer Tue, Mar 2")
    type_offer(tab, "Mr. Reed", "12:00", "15:00")
    expect warnings(tab).size == 1
    all.sam.send(Server.bookings.withdraw(cast.seen(all.sam, id), ""))
    expect becomes_true(5s, () => warnings(tab).is_empty())
  })
}

test "a change warns of each other live entry, and never of itself" {
  play(() => {
    all = open_school()
    _ = all.ink(all.sam, hours(2, 8, 15))
    _ = all.pencil(all.sam, hours(1, 12, 14))
    tias = all.ink(all.tia, hours(1, 7, 9))
    _ = all.pencil(all.tia, hours(1, 5, 15))
    all.change(all.pencil(all.tia, hours(1, 10, 11)), hours(4, 10, 11))
    cast.wait_until(1, 6)
    all.rename(all.tia, "sam")
    all.olga.send(Server.people.set_disabled(tias.substitute_id, true))

    tab = all.olga.open_tab("/")
    tab.click("Change Sam, Tue, Mar 2, 8:00 am – 3:00 pm")
    expect warnings(tab).is_empty()
    tab.type("Date", "2027-03-01")
    expect warnings(tab) == [
      "sam, tia@example.com is in ink from 7:00 am to 9:00 am. Substitute disabled",
      "Sam, sam@example.com is in pencil from 12:00 pm to 2:00 pm.",
    ]
    expect said_of_substitute(tab) == ["Sam, sam@example.com has another offer."]
  })
}

fn said_of_substitute(tab: BrowserTab) -> List<Text> { tab.texts(css("dialog .busy")) }

fn offer_for_ms_cole(all: Cast, substitute: TestClient, when: Hours) -> EntryId {
  all.olga.send(Server.bookings.offer(cast.id_of(substitute), cast.science(), when, ""))
}

test "a change warns that the substitute is already inked or has another offer, and still saves" {
  play(() => {
    all = open_school()
    id = all.ink(all.sam, hours(2, 8, 15))
    cast.accept(all.sam, offer_for_ms_cole(all, all.sam, hours(3, 8, 15)))
    _ = offer_for_ms_cole(all, all.sam, hours(4, 8, 12))
    tab = all.olga.open_tab("/")
    tab.click("Change Sam, Tue, Mar 2, 8:00 am – 3:00 pm")

    typed: List<(Int, Text, Text, List<Text>)> = [
      (2, "08:00", "12:00", []),
      (3, "15:00", "16:00", []),
      (4, "08:00", "15:00", ["Sam has another offer."]),
      (3, "08:00", "15:00", ["Sam is already inked 8:00 am – 3:00 pm."]),
    ]
    for (day, from, until, said) in typed {
      tab.type("Date", "{school.march(day)}")
      tab.type("From", from)
      tab.type("Until", until)
      expect said_of_substitute(tab) == said
    }

    tab.click("Pencil in the change")
    expect cast.entry(all.sam, id).version.slot == school.slot_on(3, 8, 15)
  })
}

test "the offer form stops counting an offer once it has lapsed" {
  play(() => {
    all = open_school()
    _ = offer_for_ms_cole(all, all.tia, hours(2, 8, 15))
    cast.wait_until(2, 7, minute: 59)
    tab = all.olga.open_tab("/")
    tab.click("Offer Tue, Mar 2")
    type_offer(tab, "Mr. Reed", "09:00", "12:00")
    expect tab.texts(css("dialog option"))[2] == "Tia (has another offer)"
    cast.wait_until(2, 8, minute: 10)
    expect tab.texts(css("dialog option"))[2] == "Tia (free)"
  })
}

test "the offer form doesn't say who is free by the day that it had before" {
  play(() => {
    all = open_school()
    _ = all.ink(all.sam, hours(3, 8, 15))
    tab = all.olga.open_tab("/")
    tab.click("Offer Tue, Mar 2")
    tab.set_network(:offline)
    tab.type("Date", "2027-03-03")
    expect tab.texts(css("dialog option"))[1..] == ["Sam", "Tia"]

    tab.set_network(:ok)
    wait(20s)
    expect tab.texts(css("dialog option"))[1..]
      == ["Sam (already inked 8:00 am – 3:00 pm)", "Tia (free)"]
  })
}

test "the filter has whoever can be booked or has entries, and the offer form only the first" {
  play(() => {
    (all, id) = cast.with_the_booking()
    all.olga.send(Server.people.set_disabled(people.invited("Uma").1, true))
    all.hal.send(Server.people.set_role(id.substitute_id, :office))
    tab = all.olga.open_tab("/")
    expect tab.texts(css("option")) == ["Everyone", "Sam", "Tia"]
    tab.click("Offer a booking")
    expect tab.texts(css("dialog option"))[1..] == ["Tia (free)"]

    all.rename(all.tia, "Sam")
    wait(5s)
    expect tab.texts(css("dialog option"))[1..] == ["Sam, tia@example.com (free)"]
  })
}
