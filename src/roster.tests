import test_tabs { css }
import server/scenarios { wait }
import ./cast { hours, open_school }
import ./main { play }
import ./school

with scenarios, test_tabs

test "the office sees who is free, and offers a booking once though the reply is lost" {
  play(() => {
    all = open_school()
    _ = all.ink(all.sam, hours(9, 8, 12))
    _ = all.pencil(all.tia, hours(9, 13, 15))
    tab = all.olga.open_tab("/")
    tab.click("Offer Thu, Mar 4")
    expect tab.value("Date") == "2027-03-04"
    tab.type("Date", "2027-03-09")
    expect tab.texts(css("dialog option"))
      == ["Choose someone", "Sam (already inked 8:00 am – 12:00 pm)", "Tia (has another offer)"]

    tab.click("Afternoon")
    tab.type("Substitute", "Sam (free)")
    tab.type("Covering for", "Ms. Cole")
    tab.type("Class", "Art")
    tab.set_network(:lost_reply(1))
    tab.click("Pencil it in")
    wait(45s)
    expect tab.texts(css("h3"))
      == ["Sam for Mr. Reed, Math", "Sam for Ms. Cole, Art", "Tia for Mr. Reed, Math"]
    expect tab.texts(css(".pencil"))[0] == "Tue, Mar 9, 12:00 pm – 3:30 pm"

    tab.type("Whose entries", "Tia")
    expect tab.texts(css("h3 a")) == ["Tia"]
  })
}

test "a past day is written up only once the office says that it was worked" {
  play(() => {
    tab = open_school().olga.open_tab("/?date=2027-02-26")
    tab.click("Offer Fri, Feb 26")
    tab.type("Substitute", "Tia (free)")
    tab.type("Covering for", "Ms. Cole")
    tab.type("Class", "Art")
    tab.click("Pencil it in")
    expect tab.has_text(css("dialog"), "Those hours are over.")
    tab.click("These hours have already been worked")
    tab.click("Pencil it in")
    expect tab.texts(css(".pencil")) == ["Fri, Feb 26, 8:30 am – 3:30 pm"]
  })
}

test "a substitute has no way to offer, or to list the others" {
  play(() => {
    sam = open_school().sam
    expect not sam.open_tab("/").is_visible("Offer a booking")
    expect sam.send(Server.roster.on_day(school.march(1))) fails e and e.kind is :forbidden
  })
}
