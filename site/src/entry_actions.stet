// The buttons under an entry, and the dialogs that they open.
import calls
import icons { Icon }
import widgets/dialog
import ../../share/words
import ../../src/bookings { EntryId, Version }
import ../../src/entries { Entry }
import ./accept_dialog
import ./busy_warning { BusyWarning }
import ./cover_warning { CoverWarning }
import ./entry { DisabledMark }
import ./following { Following }
import ./hours_fields { HoursFields, TypedHours }
import ./layout { Field }

table Decision | label: Str | title: Str                     | confirmation: Str {
  decline      | "Decline"  | "Decline this offer"           | "Decline it"
  withdraw     | "Withdraw" | "Withdraw from this booking"   | "Withdraw from it"
  change       | "Change"   | "Change the date or hours"     | "Pencil in the change"
  correct      | "Correct"  | "Correct the teacher or class" | "Save the correction"
  cancel       | "Cancel"   | "Cancel this booking"          | "Strike it out"
  no_show      | "No-show"  | "Mark a no-show"               | "Mark the no-show"
  overrule     | "Overrule" | "Overrule this no-show"        | "Overrule it"
}

var deciding: (Decision, EntryId)? = none

pub view EntryActions(entry: Entry) {
  live subject = "{entry.substitute}, {words.day_and_hours(entry.version.slot)}"

  <div class="row actions">
    if entry.may_answer {
      <button
        class="primary small"
        aria-label="Accept {@subject}"
        on.click={accept_dialog.ask(entry)}
      >
        <Icon name={icons.pen_tool}/>
        "Accept"
      </button>
    }
    for decision in Decision.all if is_open(decision, entry) {
      <button
        class="small"
        aria-label="{decision.label} {@subject}"
        on.click={@deciding = (decision, entry.id)}
      >
        {decision.label}
      </button>
    }
  </div>
}

// The layout draws this, since someone else's note can take the entry's row off the screen.
pub view OpenDecision() {
  if @deciding is some((decision, id)) { <FreshDecision id={id} decision={decision}/> }
}

// This waits for its query, and doesn't begin with the row's copy. That may be out of date, and
// `deciding_on` wouldn't take the first result for a change.
view FreshDecision(id: EntryId, decision: Decision) {
  live latest = Server.entries.one(id)

  if @latest is some(entry) {
    <DecisionDialog key={id} entry={entry} decision={decision} on.close={@deciding = none}/>
  }
}

fn is_open(decision: Decision, entry: Entry) -> Bool {
  match decision {
    :decline => entry.may_answer
    :withdraw => entry.may_withdraw
    :change | :correct | :cancel => entry.may_call_off
    :no_show => entry.may_mark_no_show
    :overrule => entry.may_overrule
  }
}

// The dialog shows the wording and the cost itself, so only a change while it's open stops a press.
view DecisionDialog(entry: Entry, decision: Decision, on.close) {
  live version = version_for(decision, entry)
  live shown = calls.deciding_on(@version)
  live booked = TypedHours(entry.version.slot)
  var typed = @booked
  var teacher: Text = entry.cover.teacher
  var lesson: Text = entry.cover.lesson

  <dialog.Dialog aria-label={decision.title} on.close={on.close()}>
    <hgroup>
      <h2>{decision.title}</h2>
      <p>"{entry.substitute}, {words.day_and_hours(entry.version.slot)}"</p>
      <p>"For {entry.cover.teacher}, {entry.cover.lesson}"</p>
    </hgroup>
    if entry.is_stranded { <DisabledMark/> }
    <p class="alert" class.danger={@version.would_be_owed}>{consequence(decision, entry)}</p>
    if decision is :change {
      <form
        on.submit={
          await Server.bookings.change(@shown.seen, form)
          on.close()
        }
      >
        <HoursFields typed={edit @typed} today={entry.today}/>
        <Following typed={edit @typed.date} saved={@booked.date}/>
        <Following typed={edit @typed.start} saved={@booked.start}/>
        <Following typed={edit @typed.end} saved={@booked.end}/>
        if @typed.slot() is some(slot) {
          <BusyWarning changing={entry.id} slot={slot}/>
          <CoverWarning teacher={entry.cover.teacher} slot={slot} changing={entry.id}/>
        }
        <FormEnd decision={decision} on.close={on.close()}/>
      </form>
    } else if decision is :correct {
      <form
        on.submit={
          await Server.bookings.correct(@shown.seen, form)
          on.close()
        }
      >
        <div class="fields">
          <Field label="Covering for" name="teacher" value={edit @teacher} required autofocus/>
          <Field label="Class" name="lesson" value={edit @lesson} required/>
        </div>
        <Following typed={edit @teacher} saved={entry.cover.teacher}/>
        <Following typed={edit @lesson} saved={entry.cover.lesson}/>
        <CoverWarning teacher={@teacher} slot={entry.version.slot} changing={entry.id}/>
        <FormEnd decision={decision} on.close={on.close()}/>
      </form>
    } else {
      <form
        on.submit={
          match decision {
            :decline => await Server.bookings.decline(@shown.seen, form)
            :withdraw => await Server.bookings.withdraw(@shown.seen, form)
            :no_show => await Server.bookings.mark_no_show(@shown.seen, form)
            :overrule => await Server.bookings.overrule(@shown.seen, form)
            else => await Server.bookings.cancel(@shown.seen, form)
          }
          on.close()
        }
      >
        <FormEnd decision={decision} on.close={on.close()}/>
      </form>
    }
  </dialog.Dialog>
}

// A correction costs nothing, so the cutoff's passing doesn't stop one.
fn version_for(decision: Decision, entry: Entry) -> Version {
  Version {
    ..entry.version,
    would_be_owed: entry.version.would_be_owed and decision is not :correct,
  }
}

view FormEnd(decision: Decision, on.close) {
  if decision is :no_show | :overrule {
    <Field label="Reason, for the margin" name="remark" autocomplete="off" required/>
  } else if decision is :correct {
    <Field label="Remark, for the margin (optional)" name="remark" autocomplete="off"/>
  } else {
    <Field label="Reason, for the margin (optional)" name="remark" autocomplete="off"/>
  }
  <footer>
    <button type="button" on.click={on.close()}>"Leave it"</button>
    <button class={if decision is :change | :correct { "primary" } else { "danger" }}>
      {decision.confirmation}
    </button>
  </footer>
}

// This speaks only for this decision, since an earlier one may have left the same hours owed.
fn consequence(decision: Decision, entry: Entry) -> Text {
  agreed = words.length(entry.version.slot.minutes())
  if not is_open(decision, entry) {
    return "This booking has moved on, so that can't be done now."
  }

  match decision {
    :decline => "The offer will be struck out, so that the office can ask someone else."
    :withdraw => "You give up the {agreed}, apart from any that are already owed. If it's soon, please call the office too."
    :correct => "The hours stay as they are, and this adds nothing to what's owed."
    :no_show => "The booking will be struck out, and its {agreed} will stop counting, apart from any that are already owed. Only a head can overrule that."
    :overrule => "The booking stays struck out, and the agreed {agreed} will still be owed. That can't be undone."
    _ if entry.version.would_be_owed =>
      "The cutoff was {entry.cutoff}, so the agreed {agreed} will still be owed."
    _ if entry.standing is :inked =>
      "You're in time. The cutoff is {entry.cutoff}, so this adds nothing to what's owed."
    else => "These hours are only in pencil, so this adds nothing to what's owed."
  }
}
