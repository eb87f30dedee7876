// The school's calendar and its cutoff.
import ../share/slots { Minute }

pub type SchoolName = Text
  where not it.is_blank() and it.char_count() <= 80, "Enter a name of up to 80 characters."

pub type SchoolDays = Int where 0 <= it <= 5, "Choose from 0 to 5 school days."

// A booking's cutoff is at `cutoff_minute`, `cutoff_days` school days before it.
pub data School {
  name: SchoolName,
  zone_name: Text,
  cutoff_days: SchoolDays,
  cutoff_minute: Minute,
}
