// A sample school, which the head can load in place of opening a real book.
//
// The rules make no exception for it. A job plays each note as a change of its own, made for the
// sample account that writes it, so every one is signed and timed like any other.
import calls
import json { Json }
import time
import server/backend { After, Password, Staff, Tx }
import server/jobs
import server/members
import ../share/slots { Session }
import ./access
import ./booking { Cover, Remark, Step, Wording }
import ./register
import ./sample_stories { Beat, Character, stories }
import ./school { School }
import ./setup
import ./state { database, State }

export mutation load(staff: Staff, zone_name: Text, password: Password) -> After<Opening, ()> {
  access.check_head(staff)
  After(Opening { zone_name, password: backend.hash_password(password, database) })
}

data Opening { zone_name: Text, password: members.PasswordHash }

Opening is backend.Change {
  fn save(self, staff: Staff, edit db: State, edit tx: Tx) {
    settings = setup.Settings {
      name: "Larch Hill Elementary (a sample)",
      zone_name: @zone_name,
      cutoff_days: 1,
      cutoff_time: slots.clock_at(noon),
    }

    setup.open_book(staff, edit db, "Helen Marsh", settings)

    var ids = List<Text>()
    for person in Character.all {
      (address, by) = ("{person.name}@example.com", members.as_staff(staff))
      id = members.add_account(edit tx, address, @password, database).id
      members.confirm_address(edit tx, id, address, by, database)
      members.set_role(edit tx, id, person.role.rank(), by, database)
      db.names.insert(id, person.full_name)
      ids.push(id)
    }

    Cues {}.add(edit tx, "sample", Cue {
      ids,
      first_day: next_school_day(access.school_of(db), tx.now),
    })
  }
}

const noon = 12 * 60

fn next_school_day(sample: School, now: Moment) -> time.Date {
  local = sample.time_zone().to_local(now)
  if slots.minute_of(local.time) < noon {
    school.school_day_from(local.date)
  } else {
    school.plus_school_days(local.date, 1)
  }
}

// The next note to write. `ids` has each Character's account, and `number` is the story's booking,
// once that has been offered.
data Cue {
  ids: List<Text>,
  first_day: time.Date,
  story: Int = 0,
  number: Int? = none,
  beat: Int = 0,
}

Cue is Json { is_saved = true }

data Cues {}

Cues is jobs.Queue {
  name = "sample"
  Value = Cue
}

pub fn add_player(edit router: backend.Router) {
  database.background(edit router, operator => {
    Cues {}.run(
      database,
      :one_peer,
      _ => (),
      (db, tx, cue, _) => {
        tx.act_for(operator, cue.ids[Int(cue.author())])
        play(edit db, edit tx, cue)
      },
    )
  })
}

fn Cue.author(self) -> Character {
  story = stories[@story]
  if @number is none or story.beats[@beat] is :change(..) | :cancel(_) { :ruth } else { story.who }
}

// If someone gets to a booking first and a note is refused, the rest of that story is skipped.
fn play(edit db: State, edit tx: Tx, cue: Cue) {
  next = some(write_note(edit db, tx, cue)) catch _ { none }
  if next is some(more) and more.beat < stories[cue.story].beats.size {
    Cues {}.add(edit tx, "sample", more)
  } else if cue.story + 1 < stories.size {
    Cues {}.add(edit tx, "sample", Cue {
      ids: cue.ids,
      first_day: cue.first_day,
      story: cue.story + 1,
    })
  }
}

fn write_note(edit db: State, tx: Tx, cue: Cue) -> Cue {
  (story, sample) = (stories[cue.story], access.school_of(db))
  substitute_id = cue.ids[Int(story.who)]
  number = cue.number else {
    cover = Cover { teacher: story.teacher, lesson: story.lesson }
    wording = cue.wording(sample, story.day, story.session)
    return Cue {
      ..cue,
      number: register.offer(edit db, tx, substitute_id, cover, wording, story.remark).1,
    }
  }

  (step, remark) = cue.step_for(sample, story.beats[cue.beat])
  register.take_step(edit db, tx, (substitute_id, number), cue.beat + 1, step, remark)
  Cue { ..cue, beat: cue.beat + 1 }
}

fn Cue.step_for(self, sample: School, beat: Beat) -> (Step, Remark) {
  match beat {
    :accept => (:accept, "")
    :decline(remark) => (:decline, remark)
    :withdraw(remark) => (:withdraw, remark)
    :change(day, session, remark) => (:change(@wording(sample, day, session)), remark)
    :cancel(remark) => (:cancel, remark)
  }
}

fn Cue.wording(self, sample: School, day: Int, session: Session) -> Wording {
  sample.wording_for(session.on(school.plus_school_days(@first_day, day)))
}
