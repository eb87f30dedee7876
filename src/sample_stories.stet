// The sample school's people, and what happens to each of its bookings.
import ../share/slots { Session }
import ./booking { Label, Remark }
import ./roles { Role }

pub table Character | full_name: Str  | role: Role {
  ruth              | "Ruth Adeyemi"  | :office
  dana              | "Dana Whitlock" | :substitute
  luis              | "Luis Ferreira" | :substitute
  mei               | "Mei Tanaka"    | :substitute
  owen              | "Owen Pryce"    | :substitute
}

// Days are counted in school days from the next one, whose cutoff has always passed.
pub type Beat =
  | accept
  | decline(Remark)
  | withdraw(Remark)
  | change(day: Int, session: Session, remark: Remark)
  | cancel(Remark)

pub data Story {
  who: Character,
  day: Int,
  session: Session = :full_day,
  teacher: Label,
  lesson: Label,
  remark: Remark = "",
  beats: List<Beat> = [],
}

pub const stories: List<Story> = [
  Story {
    who: :mei,
    day: -3,
    teacher: "Mr. Reed",
    lesson: "Grade 4",
    remark: "Written up afterward.",
    beats: [:accept],
  },
  Story {
    who: :dana,
    day: -1,
    teacher: "Ms. Okafor",
    lesson: "Grade 2",
    remark: "Arranged by phone at 6:45.",
    beats: [:accept],
  },
  Story {
    who: :dana,
    day: 0,
    teacher: "Ms. Okafor",
    lesson: "Grade 2",
    beats: [:accept, :cancel("Ms. Okafor is back a day early. Sorry, Dana.")],
  },
  Story {
    who: :luis,
    day: 0,
    teacher: "Mrs. Lindqvist",
    lesson: "Music",
    beats: [:accept, :change(0, :morning, "Her course now ends at noon."), :accept],
  },
  Story {
    who: :owen,
    day: 0,
    session: :afternoon,
    teacher: "Coach Bell",
    lesson: "Gym",
    beats: [:accept],
  },
  Story {
    who: :owen,
    day: 1,
    teacher: "Mr. Haddad",
    lesson: "Grade 5",
    beats: [:decline("I'm at another school that day.")],
  },
  Story {
    who: :dana,
    day: 1,
    teacher: "Mr. Haddad",
    lesson: "Grade 5",
    remark: "The plans are on his desk.",
  },
  Story {
    who: :mei,
    day: 2,
    session: :morning,
    teacher: "Ms. Varga",
    lesson: "Library",
    beats: [:accept],
  },
  Story {
    who: :luis,
    day: 3,
    teacher: "Mr. Reed",
    lesson: "Grade 4",
    beats: [:accept, :change(4, :full_day, "The museum trip has moved.")],
  },
  Story {
    who: :mei,
    day: 4,
    teacher: "Mrs. Boyle",
    lesson: "Kindergarten",
    beats: [:accept, :cancel("She's been excused from jury duty.")],
  },
  Story {
    who: :owen,
    day: 5,
    teacher: "Ms. Cole",
    lesson: "Art",
    beats: [:accept, :withdraw("My exam was moved to that day.")],
  },
  Story { who: :dana, day: 5, teacher: "Ms. Cole", lesson: "Art" },
]
