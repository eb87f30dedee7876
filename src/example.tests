// This follows the example in README.md, press by press.
import test_tabs { css, open_tab }
import server/scenarios { checkpoint, wait }
import ./account { mailed_code, sign_in_by_form }
import ./cast
import ./main { play }
import ./school

test "the README's example ends with 7 h owed, on any day and at any hour"
    with scenarios, test_tabs {
  set_time_limit(5m)
  play(() => {
    // These are a Monday morning, a Friday night, both days of a weekend on which the clocks
    // change, and a month's last day.
    (day, hour) = each((1, 5), (5, 23), (13, 1), (14, 9), (31, 11))
    cast.wait_until(day, hour)
    tomorrow = school.march(day).plus_days(1) else panic("it's on the calendar")

    (hal, since) = (open_tab("/"), checkpoint())
    sign_in_by_form(hal, "admin", "a-password")
    hal.click("Set up the school")
    hal.type("Your name, for the margin", "Hal")
    hal.type("School's name", "Elm Street School")
    hal.type("Time zone", "new york")
    hal.click("America/New York")
    hal.type("School days before", "2")
    hal.click("Open the book")

    hal.click("People")
    hal.click("Invite someone")
    hal.type("Their name", "Sam")
    hal.type("Their email", "sam@example.com")
    hal.click("Invite")
    sam = open_tab("/reset#{mailed_code("sam", since)}", browser: "private")
    sam.type("Password", "another-password")
    sam.click("Set password")
    sam.click("Sign in with it")
    sign_in_by_form(sam, "sam", "another-password")

    hal.click("Daybook")
    hal.click("Offer a booking")
    hal.type("Covering for", "Mr. Reed")
    hal.type("Class", "Math")
    hal.type("Date", "{tomorrow}")
    hal.type("Substitute", "Sam (free)")
    hal.click("Pencil it in")
    wait(5s)

    sam.click("You have 1 offer to answer")
    sam.click(css(".actions button", text: "Accept"))
    sam.click("Ink it in")
    wait(5s)

    hal.click(css(".actions button", text: "Cancel"))
    expect hal.has_text(css("dialog .alert.danger"), "the agreed 7 h will still be owed")
    hal.click("Strike it out")
    expect hal.texts(css(".stamp")) == ["7 h still owed"]

    hal.click("Month's end")
    if tomorrow.day == 1 { hal.click("Next month") }
    hal.click("Download for payroll")
    expect hal.downloads()[0].text().replace("\u{feff}", "").lines() == [
      "Substitute,Email,Hours in ink,Hours still owed,Overlap,Total hours,Adjustments,Brought forward,Hours to pay,Carried forward",
      "Sam,sam@example.com,0.00,7.00,0.00,7.00,0.00,0.00,7.00,0.00",
    ]
  })
}
