// Mails a substitute when the office offers, changes or cancels one of their bookings. It's a
// courtesy: what's owed goes by the note's time, and not by when the mail arrives.
import error
import json { Json }
import smtp
import server/backend { Tx }
import server/jobs
import server/mail
import ../share/words
import ./access
import ./booking { Booking }
import ./mail_settings
import ./margin
import ./school { School }
import ./state { BookingKey, database, State }

data Notice { substitute_id: Text, number: Int, subject: Text, text: Text }

Notice is Json { is_saved = true }

data Notices {}

Notices is jobs.Queue {
  name = "notices"
  Value = Notice
}

// Call this in the change that wrote the note, so that neither is saved without the other.
pub fn tell_substitute(db: State, edit tx: Tx, key: BookingKey) {
  saved = access.booking(db, access.author(tx), key)
  subject = "Booking {saved.latest.act.name}: {words.day_and_hours(saved.slot())}"
  text = describe(saved, access.school_of(db))
  Notices {}.add(edit tx, key.0, Notice { substitute_id: key.0, number: key.1, subject, text })
}

fn describe(saved: Booking, school: School) -> Text {
  note = saved.latest
  at = margin.full_stamp(note.signature.at, school.time_zone())
  var lines: List<Text> = [
    "{note.signature.name} of {school.name} {note.act.name} this booking on {at}.",
    "{words.day_and_hours(saved.slot())}, for {saved.cover.teacher}, {saved.cover.lesson}",
  ]

  if note.act is :changed and saved.earlier.last() is some(previous) {
    lines.push("It was for {words.day_and_hours(previous.wording.slot)}.")
  }

  if not note.remark.is_blank() { lines.push("“{note.remark}”") }
  if note.owed is some(agreed) {
    lines.push("The agreed {words.length(agreed.minutes())} are still owed.")
  }

  if note.standing is :penciled { lines.push("It's in pencil until you accept it.") }
  lines.join("\n\n")
}

// Sends the notices until the server stops.
pub fn send_queued() { Notices {}.run_calls(database, :one_peer, job => send(job)) }

fn send(job: jobs.Job<Notice>) {
  Notice { substitute_id, number, subject, text } = job.value
  member = database.members().get(substitute_id) else return
  if member.disabled { return }

  address =
    smtp.Address.parse_international(member.name) else fail jobs.give_up(error.other("bad address"))
  mailer = mail_settings.mailer()
  link: Href = "{mail_settings.site_url()}/entries/{substitute_id}/{number}"
  message = smtp.Mail {
    sender: smtp.Mailbox { name: "The Cover Book", address: mailer.sender },
    to: [smtp.Mailbox { name: "", address }],
    subject,
    text: "{text}\n\n{link}\n",
  }

  with mail.Transport = mailer.relay {
    jobs.require_sent(mail.try_send(job.idempotency_key, message))
  }
}
