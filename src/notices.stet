// Mails a substitute when the office decides anything about one of their bookings, and the office
// when a substitute declines or withdraws. It's a courtesy: what's owed goes by the note's time,
// and not by when the mail arrives.
import error
import json { Json }
import smtp
import server/backend { Tx }
import server/jobs
import server/mail
import ../share/words
import ./access
import ./booking { Booking }
import ./mail_settings
import ./margin
import ./school { School }
import ./state { BookingKey, database, State }

// It's for the entry's substitute, unless `clerk_id` names someone in the office.
data Notice { substitute_id: Text, number: Int, subject: Text, text: Text, clerk_id: Text? = none }

Notice is Json { is_saved = true }

data Notices {}

Notices is jobs.Queue {
  name = "notices"
  Value = Notice
}

// Call this in the change that wrote the note, so that neither is saved without the other.
pub fn tell_substitute(db: State, edit tx: Tx, key: BookingKey) {
  saved = access.booking(db, access.author(tx), key)
  what: Text = match saved.latest.act {
    :marked_no_show => "No-show marked"
    :overruled => "No-show overruled"
    else => "Booking {saved.latest.act.name}"
  }

  subject = "{what}: {words.day_and_hours(saved.slot())}"
  text = describe(saved, access.school_of(db))
  Notices {}.add(edit tx, key.0, Notice { substitute_id: key.0, number: key.1, subject, text })
}

// The same, for a decline or a withdrawal.
pub fn tell_office(db: State, edit tx: Tx, key: BookingKey) {
  saved = access.booking(db, access.author(tx), key)
  subject = "Booking {saved.latest.standing.name}: {words.day_and_hours(saved.slot())}"
  text = describe(saved, access.school_of(db))
  for clerk in tx.members.list().items.filter(member => access.gets_office_mail(member)) {
    notice = Notice { substitute_id: key.0, number: key.1, subject, text, clerk_id: clerk.id }
    Notices {}.add(edit tx, clerk.id, notice)
  }
}

fn describe(saved: Booking, school: School) -> Text {
  note = saved.latest
  at = margin.full_stamp(note.signature.at, school.time_zone())
  who_did_what: Text = match note.act {
    :declined => "{note.signature.name} declined"
    :withdrew => "{note.signature.name} withdrew from"
    :marked_no_show => "{note.signature.name} of {school.name} marked a no-show on"
    :overruled => "{note.signature.name} of {school.name} overruled the no-show on"
    else => "{note.signature.name} of {school.name} {note.act.name}"
  }

  var lines: List<Text> = [
    "{who_did_what} this booking on {at}.",
    "{words.day_and_hours(saved.slot())}, for {saved.cover.teacher}, {saved.cover.lesson}",
  ]

  if note.act is :changed and saved.earlier.last() is some(previous) {
    lines.push("It was for {words.day_and_hours(previous.wording.slot)}.")
  }

  if not note.remark.is_blank() { lines.push("“{note.remark}”") }
  if note.owed is some(agreed) {
    lines.push("The agreed {words.length(agreed.minutes())} are still owed.")
  }

  if note.standing is :penciled { lines.push("It's in pencil until you accept it.") }
  lines.join("\n\n")
}

// Sends the notices until the server stops.
pub fn send_queued() { Notices {}.run_calls(database, :one_peer, job => send(job)) }

fn send(job: jobs.Job<Notice>) {
  Notice { substitute_id, number, subject, text, clerk_id } = job.value
  member = database.members().get(clerk_id else substitute_id) else return
  if member.disabled { return }

  // A clerk who was made a substitute while this waited mustn't hear of another's entry.
  if clerk_id is not none and not access.gets_office_mail(member) { return }

  address =
    smtp.Address.parse_international(member.name) else fail jobs.give_up(error.other("bad address"))
  mailer = mail_settings.mailer()
  link: Href = "{mail_settings.site_url()}/entries/{substitute_id}/{number}"
  message = smtp.Mail {
    sender: smtp.Mailbox { name: "The Cover Book", address: mailer.sender },
    to: [smtp.Mailbox { name: "", address }],
    subject,
    text: "{text}\n\n{link}\n",
  }

  with mail.Transport = mailer.relay {
    jobs.require_sent(mail.try_send(job.idempotency_key, message))
  }
}
