// An entry as it's written in the book: each wording in turn, with its notes in the margin.
import ../../share/slots { Slot }
import ../../share/words
import ../../src/booking { Act }
import ../../src/bookings { EntryId }
import ../../src/entries { Entry }
import ../../src/margin { Line, MarginNote }
import ./entry_actions { EntryActions }

pub fn address_of(id: EntryId) -> Href { "/entries/{id.substitute_id}/{id.number}" }

// `marked_note` is the number of a note to draw the eye to.
pub view WrittenEntry(entry: Entry, marked_note: Int? = none) {
  <article class="entry">
    for i, line in entry.lines key i {
      <div class="with-margin">
        <div class="writing">
          if i == 0 { <Heading entry={entry}/> }
          <Wording line={line}/>
          if i == entry.lines.size - 1 { <Standing entry={entry}/> }
        </div>
        <ol class="margin" aria-label="Margin notes">
          for note in line.notes {
            <li aria-current={if note.number == marked_note { "true" }}>
              <NoteText note={note}/>
              if note.accepted_for is some(cover) and cover != entry.cover {
                <p class="cover">"For {cover.teacher}, {cover.lesson}"</p>
              }
            </li>
          }
        </ol>
      </div>
    }
    <EntryActions entry={entry}/>
  </article>
}

view Heading(entry: Entry) {
  <h3>
    <a href={address_of(entry.id)}>{entry.substitute}</a>
    <span>" for {entry.cover.teacher}, {entry.cover.lesson}"</span>
  </h3>
}

view Wording(line: Line) {
  <p class="wording" class.ink={line.was_inked} class.pencil={not line.was_inked}>
    if line.is_struck {
      <del>{words.day_and_hours(line.slot)}</del>
    } else {
      <span>{words.day_and_hours(line.slot)}</span>
    }
    if line.is_owed { <OwedStamp slot={line.slot}/> }
  </p>
}

pub view OwedStamp(slot: Slot) {
  <strong class="stamp">"{words.length(slot.minutes())} still owed"</strong>
}

pub view DisabledMark() { <strong class="stranded">"Substitute disabled"</strong> }

view Standing(entry: Entry) {
  <p class="standing">
    match entry.standing {
      :penciled if entry.has_lapsed => "Lapsed without an answer"
      :penciled => "In pencil · cutoff {entry.cutoff}"
      :inked => "In ink · cutoff {entry.cutoff}"
      :declined => "Declined"
      :withdrawn => "Withdrawn"
      :canceled => "Canceled"
      :no_show => "No-show"
      :overruled => "No-show, overruled"
    }
  </p>
  if entry.is_stranded { <DisabledMark/> }
  if entry.clash is some(slot) {
    <p class="clash">"This overlaps {words.hours(slot)}, which is already in ink."</p>
  }
}

pub view NoteText(note: MarginNote) {
  <p class="signature">
    <span>
      <b>{note.name}</b>
      if note.name_now != note.name { " (now {note.name_now})" }
      " {what_they_did(note.act)} "
      // Every other act belongs to just one side.
      if note.act is :remarked and note.is_by_office { "for the office " }
    </span>
    <time>{note.at}</time>
  </p>
  if note.correction is some(correction) {
    (before, after) = (correction.before, correction.after)
    <p class="cover">"From {before.teacher}, {before.lesson} to {after.teacher}, {after.lesson}"</p>
  }
  if not note.remark.is_blank() { <q>{note.remark}</q> }
  if note.verdict is some(verdict) {
    <p class="verdict" class.late={verdict.is_late}>
      if verdict.is_late { "Late: " } else { "In time: " }
      "{verdict.distance} the cutoff of {verdict.cutoff}"
    </p>
  }
}

table what_they_did(act: Act) -> Str {
  :offered        => "offered"
  :accepted       => "accepted"
  :declined       => "declined"
  :withdrew       => "withdrew"
  :changed        => "changed"
  :corrected      => "corrected"
  :canceled       => "canceled"
  :remarked       => "remarked"
  :marked_no_show => "marked a no-show"
  :overruled      => "overruled the no-show"
}
