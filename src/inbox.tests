// What the people in a scene have been mailed.
import server/scenarios { Checkpoint, last_as_reply }

// `lines` leaves out the blank ones. A notice's last line is its link.
pub data Mail { subject: Text, lines: List<Text> }

// The mail to this person since the checkpoint, oldest first. Hal's name here is "admin".
pub fn mail_to(name: Str, since: Checkpoint) -> List<Mail> {
  since.outgoing_calls("MAIL {name.lower_ascii()}@example.com").map(sent => {
    mail = last_as_reply([sent])
    lines = mail.body.lines().filter(line => not line.is_blank()).map(line => Text(line))
    Mail { subject: mail.header("subject"), lines }
  })
}

pub fn only_mail_to(name: Str, since: Checkpoint) -> Mail {
  [mail] = mail_to(name, since) else panic("there should be just one")
  mail
}
