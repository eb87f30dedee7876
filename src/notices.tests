import server/scenarios { checkpoint, last_as_reply, wait }
import ./cast { hours, open_school }
import ./main { play }
import ./bookings

test "a substitute is mailed about each of the office's notes, and nobody else is" with scenarios {
  play(() => {
    all = open_school()
    since = checkpoint()
    id = all.pencil(all.sam, hours(1, 8, 12))
    all.change(id, hours(1, 8, 15))
    cast.accept(all.sam, id)
    wait(1m)
    all.cancel(id)
    wait(1m)

    sent = since.outgoing_calls("MAIL sam@example.com")
    expect sent.size == 3 and since.outgoing_calls("MAIL tia@example.com").is_empty()
    expect last_as_reply(sent).body.lines().filter(line => not line.is_blank()) == [
      "Olga of Elm Street School canceled this booking on Mon, Mar 1, 2027, 4:01 am.",
      "Mon, Mar 1, 8:00 am – 3:00 pm, for Mr. Reed, Math",
      "The agreed 7 h are still owed.",
      "https://app.example/entries/{id.substitute_id}/1",
    ]
  })
}

test "the mail about a change has both wordings, and the office's reason" with scenarios {
  play(() => {
    all = open_school()
    id = all.ink(all.sam, hours(3, 8, 15))
    since = checkpoint()
    all.olga.send(Server.bookings.change(cast.seen(all.olga, id), hours(4, 8, 12), "A field trip"))
    wait(1m)

    body = last_as_reply(since.outgoing_calls("MAIL sam@example.com")).body
    expect body.lines().filter(line => not line.is_blank())[1..5] == [
      "Thu, Mar 4, 8:00 am – 12:00 pm, for Mr. Reed, Math",
      "It was for Wed, Mar 3, 8:00 am – 3:00 pm.",
      "“A field trip”",
      "It's in pencil until you accept it.",
    ]
  })
}
