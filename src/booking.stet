// A booking is its margin notes. Each says what someone did and how that left the booking, so the
// latest is how it stands.
import zone { Zone }
import server/store
import ../share/slots { Slot }
import ./book_rules
import ./school

pub type Label = Text
  where not it.is_blank() and it.char_count() <= 80, "Enter up to 80 characters."

pub type Remark = Text where it.char_count() <= 300, "Keep the remark to 300 characters."

// Whose class needs covering.
pub data Cover { teacher: Label, lesson: Label }

// What a substitute is asked to agree to. The instants are worked out when it's penciled, so a
// later change of the school's settings can't move them.
pub data Wording { slot: Slot, cutoff: Moment, ends_at: Moment }

pub type Act =
  | offered
  | accepted
  | declined
  | withdrew
  | changed
  | canceled
  | remarked
  | marked_no_show
  | overruled
  | corrected

pub type Standing = penciled | inked | declined | withdrawn | canceled | no_show | overruled

// The name is as it was at the time.
pub data Signature { author_id: Text, name: Text, at: Moment }

// `standing_number` goes up each time that a note sets the standing, even from pencil to pencil. So
// it finds the note that put the booking in its present ink or pencil. `owed` has the agreed hours,
// if this note called them off too late or overruled their no-show.
pub data Note {
  act: Act,
  signature: Signature,
  remark: Remark,
  wording: Wording,
  standing: Standing,
  standing_number: Int,
  owed: Slot?,
  corrected_to: Cover? = none,
}

pub Note is store.Row { standing_number as "revision" }

// `offered_for` never changes. The present teacher and class are `cover()`.
pub data Booking { offered_for: Cover, earlier: List<Note>, latest: Note }

pub Booking is store.Row { offered_for as "cover" }

// What can be done to a booking once it has been offered.
pub type Step =
  | accept
  | decline
  | withdraw
  | change(Wording)
  | correct(Cover)
  | cancel
  | remark
  | mark_no_show
  | overrule

pub type Refusal =
  | stale
  | not_in_pencil
  | not_in_ink
  | struck_out
  | begun
  | over
  | unchanged
  | same_cover
  | not_agreed
  | not_begun
  | not_a_no_show
  | no_reason

pub fn Booking.offered(
  cover: Cover,
  wording: Wording,
  signature: Signature,
  remark: Remark,
) -> Booking {
  claim book_rules.is_in_order(result) and result.cover() == cover

  latest = Note {
    act: :offered,
    signature,
    remark,
    wording,
    standing: :penciled,
    standing_number: 1,
    owed: none,
  }

  Booking { offered_for: cover, earlier: [], latest }
}

// Returns the booking with one more note. `decisions_seen` is how many its author had in view.
pub fn Booking.after(
  self,
  step: Step,
  decisions_seen: Int,
  signature: Signature,
  remark: Remark,
  here: Zone,
) -> Booking {
  // An acceptance works just when it's of the latest wording, and that is still on offer.
  claim if step is :accept {
    succeeds
      == (decisions_seen == @decision_count()
        and @latest.standing is :penciled
        and not @has_lapsed(signature.at, here))
  }

  // A no-show is marked just on ink that has begun, and overruled just while it stands. Each needs
  // a reason.
  spec is_argued = decisions_seen == @decision_count() and not remark.is_blank()
  spec has_begun = signature.at >= school.start_of(@latest.wording, here)
  claim if step is :mark_no_show {
    succeeds == (is_argued and @latest.standing is :inked and has_begun)
  }

  claim if step is :overrule { succeeds == (is_argued and @latest.standing is :no_show) }

  // A booking that has been struck out never comes back, and never costs the school anything more.
  claim if succeeds and @latest.standing is :declined | :withdrawn | :canceled | :overruled {
    result.latest.standing == @latest.standing and result.latest.owed is none
  }

  // Nor does a no-show, unless it's overruled.
  claim if succeeds and @latest.standing is :no_show {
    if step is :overrule {
      result.latest.standing is :overruled and result.latest.owed == @slot()
    } else {
      result.latest.standing is :no_show and result.latest.owed is none
    }
  }

  // Nobody is trapped. Ink can be withdrawn from, and whatever isn't struck out can be called off.
  claim if decisions_seen == @decision_count() and @latest.standing is :penciled | :inked {
    match step {
      :withdraw => succeeds == (@latest.standing is :inked)
      :change(wording) => succeeds or wording.slot == @latest.wording.slot
      :correct(cover) => succeeds == (cover != @cover())
      :cancel | :remark => succeeds
      :accept | :decline | :mark_no_show | :overrule => true
    }
  }

  // An offer that has lapsed can be penciled in again, even for the same hours.
  claim if step is :change(_) and decisions_seen == @decision_count() {
    succeeds or not @has_lapsed(signature.at, here)
  }

  // Only a correction changes the teacher or class, and it doesn't move the moment of a lapse.
  claim if succeeds {
    result.cover() == if step is :correct(cover) { cover } else { @cover() }
  }

  claim if succeeds and step is :correct(_) {
    every now: Moment {
      if @has_lapsed(now, here) returns lapsed { result.has_lapsed(now, here) == lapsed }
    }
  }

  // Whatever someone had in view is stale after any step but a remark.
  claim if succeeds and step is not :remark { result.decision_count() > decisions_seen }

  // After the cutoff, a substitute loses agreed hours only by withdrawing, or by a signed no-show
  // once they've begun.
  claim if succeeds and @inked_slot() is some(agreed) and signature.at > @latest.wording.cutoff {
    step is :withdraw
      or (step is :mark_no_show and has_begun and result.latest.signature == signature)
      or result.inked_slot() == agreed
      or result.latest.owed == agreed
  }

  // The school never owes for hours that weren't agreed, or that it called off in time.
  claim if succeeds and result.latest.owed is not none and step is not :overrule {
    result.latest.owed == @inked_slot() and signature.at > @latest.wording.cutoff
  }

  claim if succeeds and book_rules.is_in_order(self) { book_rules.is_in_order(result) }

  if decisions_seen != @decision_count() { fail Refusal.stale }
  if @refusal(step, signature.at, here) is some(refusal) { fail refusal }
  if step is :mark_no_show | :overrule and remark.is_blank() { fail Refusal.no_reason }

  latest = Note {
    act: act_of(step),
    signature,
    remark,
    wording: if step is :change(wording) { wording } else { @latest.wording },
    standing: standing_after(step) else @latest.standing,
    standing_number: if step is :remark | :correct(_) {
      @latest.standing_number
    } else {
      @latest.standing_number + 1
    },
    owed: @owed_by(step, signature.at),
    corrected_to: if step is :correct(cover) { cover } else { none },
  }

  Booking { offered_for: @offered_for, earlier: @notes(), latest }
}

table act_of(step: Step) -> Act {
  :accept       => :accepted
  :decline      => :declined
  :withdraw     => :withdrew
  :change(_)    => :changed
  :correct(_)   => :corrected
  :cancel       => :canceled
  :remark       => :remarked
  :mark_no_show => :marked_no_show
  :overrule     => :overruled
}

table standing_after(step: Step) -> Standing? {
  :accept       => :inked
  :decline      => :declined
  :withdraw     => :withdrawn
  :change(_)    => :penciled
  :correct(_)   => none
  :cancel       => :canceled
  :remark       => none
  :mark_no_show => :no_show
  :overrule     => :overruled
}

// Returns why a step can't be taken now, or none if it can.
pub fn Booking.refusal(self, step: Step, now: Moment, here: Zone) -> Refusal? {
  standing = @latest.standing
  match step {
    :accept | :decline if standing is not :penciled => :not_in_pencil
    :accept | :decline if @has_lapsed(now, here) => if @is_over(now) { :over } else { :begun }
    :withdraw if standing is not :inked => :not_in_ink
    :mark_no_show if standing is not :inked => :not_agreed
    :mark_no_show if now < school.start_of(@latest.wording, here) => :not_begun
    :overrule if standing is not :no_show => :not_a_no_show
    :change(_) | :correct(_) | :cancel if standing is not :penciled | :inked => :struck_out
    :change(wording) if wording.slot == @slot() and not @has_lapsed(now, here) => :unchanged
    :correct(cover) if cover == @cover() => :same_cover
    else => none
  }
}

// The notes, oldest first.
pub fn Booking.notes(self) -> List<Note> { @earlier + [@latest] }

// Notes are numbered from 1.
pub fn Booking.note(self, number: Int) -> read Note {
  if number == @earlier.size + 1 { @latest } else { @earlier[number - 1] }
}

// Every note but a remark is a decision, and a view is stale if it has missed one.
pub fn Booking.decision_count(self) -> Int {
  @earlier.count(note => note.act is not :remarked) + (if @latest.act is :remarked { 0 } else { 1 })
}

pub fn Booking.cover(self) -> Cover { @cover_at(@earlier.size + 1) }

// The teacher and class once the note with this number had been written.
pub fn Booking.cover_at(self, number: Int) -> Cover {
  if number > @earlier.size and @latest.corrected_to is some(cover) { return cover }

  written = @earlier[..min(number, @earlier.size)]
  written.last_where(note => note.corrected_to is not none)?.corrected_to else @offered_for
}

// Whatever is written later, each note stays under the teacher and class that it was written under.
// For an acceptance, those are the ones that stood when it was made.
pub proof fn keeps_each_cover(before: Booking, after: Booking) {
  require book_rules.adds_one_note(before, after) and book_rules.does_what_it_says(before, after)
  claim every number in 1..=before.earlier.size + 1 {
    after.cover_at(number) == before.cover_at(number)
  }

  claim after.cover() == (after.latest.corrected_to else before.cover())
  claim if after.latest.act is not :corrected { after.cover() == before.cover() }
}

// The hours that the note with this number is about. For a change, it's those that it struck out.
pub fn Booking.slot_decided_by(self, number: Int) -> Slot {
  @note(if @note(number).act is :changed { number - 1 } else { number }).wording.slot
}

// Those are the hours that it inked, left owed or ended, whatever is written later.
pub proof fn gives_the_hours_decided(before: Booking, after: Booking) {
  require before.note(1).act is :offered
  require book_rules.adds_one_note(before, after)
    and book_rules.does_what_it_says(before, after)
    and book_rules.marks_what_is_owed(before, after)

  spec decided = after.slot_decided_by(after.earlier.size + 1)
  claim if after.latest.act is :accepted { after.inked_slot() == decided }
  claim if after.latest.owed is some(owed) { owed == decided }
  claim if before.inked_slot() is some(ended) and after.inked_slot() is none { ended == decided }
  claim every number in 1..=before.earlier.size + 1 {
    after.slot_decided_by(number) == before.slot_decided_by(number)
  }
}

pub fn Booking.slot(self) -> Slot { @latest.wording.slot }

pub fn Booking.inked_slot(self) -> Slot? {
  if @latest.standing is :inked { @slot() } else { none }
}

// The hours that a step would leave owed, if it were taken now.
pub fn Booking.owed_by(self, step: Step, now: Moment) -> Slot? {
  match step {
    :change(_) | :cancel if now > @latest.wording.cutoff => @inked_slot()
    :overrule if @latest.standing is :no_show => @slot()
    else => none
  }
}

pub fn Booking.is_over(self, now: Moment) -> Bool { now >= @latest.wording.ends_at }

// An offer lapses when its hours begin, so that nobody can claim a day by accepting it late. One
// that was penciled after that is for a late arrival, and lapses when they end. One that was
// penciled after they had ended is the office's record of work done, and stays open.
pub fn Booking.has_lapsed(self, now: Moment, here: Zone) -> Bool {
  if @latest.standing is not :penciled { return false }
  if @is_over(now) { return @was_penciled_before(@latest.wording.ends_at) }

  start = school.start_of(@latest.wording, here)
  now >= start and @was_penciled_before(start)
}

// Whether it's in ink or still on offer.
pub fn Booking.is_live(self, now: Moment, here: Zone) -> Bool {
  @latest.standing is :inked | :penciled and not @has_lapsed(now, here)
}

fn Booking.was_penciled_before(self, limit: Moment) -> Bool {
  @notes().any(note => {
    note.act is :offered | :changed
      and note.standing_number == @latest.standing_number
      and note.signature.at < limit
  })
}
