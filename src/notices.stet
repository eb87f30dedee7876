// Mails a substitute when the office decides anything about one of their bookings or closes their
// month, and the office when a substitute declines or withdraws. It's a courtesy: what's owed goes
// by the note's time, and not by when the mail arrives.
import error
import json { Json }
import smtp
import time
import server/backend { Tx }
import server/jobs
import server/mail
import server/members { Member }
import ../share/words
import ./access
import ./booking { Act, Booking, Signature }
import ./mail_settings
import ./margin
import ./payslip { Payslip }
import ./school { School }
import ./state { BookingKey, database, State }

// A mail about one substitute, as it waits in the queue.
data Notice { substitute_id: Text, kind: Kind, subject: Text, text: Text }

// An `entry` is the number of one of that substitute's bookings.
type Kind =
  | note_for_substitute(entry: Int)
  | note_for_clerk(clerk_id: Text, entry: Int)
  | closing(month: time.YearMonth)

Notice is Json {
  is_saved = true
  version = 2

  fn upgrade(take old: NoticeV1) -> Notice {
    kind: Kind = match (old.number, old.clerk_id) {
      (some(entry), none) => :note_for_substitute(entry)
      (some(entry), some(clerk_id)) => :note_for_clerk(clerk_id, entry)
      (none, _) => :closing(old.month else never)
    }

    Notice { substitute_id: old.substitute_id, kind, subject: old.subject, text: old.text }
  }
}

// Earlier releases queued these. One that wasn't about an entry was about a month.
data NoticeV1 {
  substitute_id: Text,
  number: Int?,
  subject: Text,
  text: Text,
  clerk_id: Text? = none,
  month: time.YearMonth? = none,
} where number is not none or month is not none

NoticeV1 is Json

data Notices {}

Notices is jobs.Queue {
  name = "notices"
  Value = Notice
}

// Who is mailed about a note, how the subject begins, and what the mail says that its author did.
type Mailing =
  | to_substitute(subject: Text, did: Text)
  | to_office(subject: Text, did: Text)
  | to_nobody

table mailing_for(act: Act) -> Mailing {
  :offered               => :to_substitute("Booking offered", "offered")
  :changed               => :to_substitute("Booking changed", "changed")
  :corrected             => :to_substitute("Booking corrected", "corrected")
  :canceled              => :to_substitute("Booking canceled", "canceled")
  :marked_no_show        => :to_substitute("No-show marked", "marked a no-show on")
  :overruled             => :to_substitute("No-show overruled", "overruled the no-show on")
  :declined              => :to_office("Booking declined", "declined")
  :withdrew              => :to_office("Booking withdrawn", "withdrew from")
  :accepted or :remarked => :to_nobody
}

// Queues the mail about a booking's latest note. Call this in the change that wrote the note, so
// that neither is saved without the other.
pub fn tell_of_note(db: State, edit tx: Tx, key: BookingKey) {
  (saved, school) = (access.booking(db, access.author(tx), key), access.school_of(db))
  (substitute_id, entry) = key
  (author, hours) = (saved.latest.signature.name, words.day_and_hours(saved.slot()))
  match mailing_for(saved.latest.act) {
    :to_substitute(subject, did) => {
      text = describe(saved, school, "{author} of {school.name} {did}")
      kind = Kind.note_for_substitute(entry)
      notice = Notice { substitute_id, kind, subject: "{subject}: {hours}", text }
      Notices {}.add(edit tx, substitute_id, notice)
    }
    :to_office(subject, did) => {
      text = describe(saved, school, "{author} {did}")
      for clerk in tx.members.list().items.filter(member => access.gets_office_mail(member)) {
        kind = Kind.note_for_clerk(clerk.id, entry)
        notice = Notice { substitute_id, kind, subject: "{subject}: {hours}", text }
        Notices {}.add(edit tx, clerk.id, notice)
      }
    }
    :to_nobody => {}
  }
}

// The same, for a closing. Its mails share an owner, so that they don't hold up anyone's offers.
pub fn tell_pay(db: State, edit tx: Tx, substitute_id: Str, slip: Payslip, closer: Signature) {
  (school, month) = (access.school_of(db), words.month(slip.month))
  (at, to_pay) = (margin.full_stamp(closer.at, school.time_zone()), words.length(slip.pay.to_pay))
  var lines: List<Text> = [
    "{closer.name} of {school.name} closed {month} for payroll on {at}.",
    "Your hours to pay: {to_pay}",
  ]

  if slip.pay.carried_forward < 0 {
    lines.push("Carried forward: {words.length(slip.pay.carried_forward)}")
  }

  (subject, text) = ("{month} is closed: {to_pay} to pay", lines.join("\n\n"))
  Notices {}.add(edit tx, "closing", Notice {
    substitute_id,
    kind: :closing(slip.month),
    subject,
    text,
  })
}

fn describe(saved: Booking, school: School, who_did_what: Str) -> Text {
  note = saved.latest
  at = margin.full_stamp(note.signature.at, school.time_zone())
  cover = saved.cover()
  var lines: List<Text> = [
    "{who_did_what} this booking on {at}.",
    "{words.day_and_hours(saved.slot())}, for {cover.teacher}, {cover.lesson}",
  ]

  if note.act is :changed and saved.earlier.last() is some(previous) {
    lines.push("It was for {words.day_and_hours(previous.wording.slot)}.")
  }

  if note.act is :corrected {
    was = saved.cover_at(saved.earlier.size)
    lines.push("It was for {was.teacher}, {was.lesson}.")
  }

  if not note.remark.is_blank() { lines.push("“{note.remark}”") }
  if note.owed is some(agreed) {
    lines.push("The agreed {words.length(agreed.minutes())} are still owed.")
  }

  if saved.has_lapsed(note.signature.at, school.time_zone()) {
    lines.push("The offer has lapsed.")
  } else if note.standing is :penciled {
    lines.push("It's in pencil until you accept it.")
  }

  lines.join("\n\n")
}

// Sends the notices until the server stops.
pub fn send_queued() { Notices {}.run_calls(database, :one_peer, job => send(job)) }

fn send(job: jobs.Job<Notice>) {
  Notice { substitute_id, kind, subject, text } = job.value
  member = recipient(job.value) else return
  address =
    smtp.Address.parse_international(member.name) else fail jobs.give_up(error.other("bad address"))
  mailer = mail_settings.mailer()
  site = mail_settings.site_url()
  link: Href = match kind {
    :note_for_substitute(entry) | :note_for_clerk(_, entry) =>
      "{site}/entries/{substitute_id}/{entry}"
    :closing(month) => "{site}/months/{substitute_id}?month={month}"
  }

  message = smtp.Mail {
    sender: smtp.Mailbox { name: "The Cover Book", address: mailer.sender },
    to: [smtp.Mailbox { name: "", address }],
    subject,
    text: "{text}\n\n{link}\n",
  }

  with mail.Transport = mailer.relay {
    jobs.require_sent(mail.try_send(job.idempotency_key, message))
  }
}

// This is none if they shouldn't get it after all. A clerk who was made a substitute while it
// waited mustn't hear of another's entry.
fn recipient(notice: Notice) -> Member? {
  if notice.kind is :note_for_clerk(clerk_id, _) {
    clerk = try database.members().get(clerk_id)
    if access.gets_office_mail(clerk) { clerk } else { none }
  } else {
    substitute = try database.members().get(notice.substitute_id)
    if substitute.disabled { none } else { substitute }
  }
}
