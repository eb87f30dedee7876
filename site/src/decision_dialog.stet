// The dialog in which someone confirms a decision. It shows the wording and the cost itself, so
// only a change while it's open stops a press.
import calls { Seen }
import widgets/dialog
import ../../share/words
import ../../src/booking { Remark }
import ../../src/bookings { Version }
import ../../src/entries { Entry }
import ./busy_warning { BusyWarning }
import ./cover_warning { CoverWarning }
import ./decision { Decision }
import ./entry { DisabledMark }
import ./following { Following }
import ./hours_fields { HoursFields, TypedHours }
import ./layout { Field }

// A consequence speaks only for its own decision, since an earlier one may have left the same hours
// owed.
pub view DecisionDialog(entry: Entry, decision: Decision, on.close) {
  live agreed = words.length(entry.version.slot.minutes())

  <dialog.Dialog aria-label={decision.title} on.close={on.close()}>
    <hgroup>
      <h2>{decision.title}</h2>
      <p>"{entry.substitute}, {words.day_and_hours(entry.version.slot)}"</p>
      <p>"For {entry.cover.teacher}, {entry.cover.lesson}"</p>
    </hgroup>
    if entry.is_stranded { <DisabledMark/> }
    match decision {
      :change => <ChangeForm entry={entry} on.close={on.close()}/>
      :correct => <CorrectForm entry={entry} on.close={on.close()}/>
      :decline => <ReasonForm
        entry={entry}
        decision={decision}
        consequence="The offer will be struck out, so that the office can ask someone else."
        on.send={await Server.bookings.decline(value.seen, value.remark)}
        on.close={on.close()}
      />
      :withdraw => <ReasonForm
        entry={entry}
        decision={decision}
        consequence="You give up the {@agreed}, apart from any that are already owed. If it's soon, please call the office too."
        on.send={await Server.bookings.withdraw(value.seen, value.remark)}
        on.close={on.close()}
      />
      :cancel => <ReasonForm
        entry={entry}
        decision={decision}
        consequence={cost_of_calling_off(entry)}
        on.send={await Server.bookings.cancel(value.seen, value.remark)}
        on.close={on.close()}
      />
      :no_show => <ReasonForm
        entry={entry}
        decision={decision}
        consequence="The booking will be struck out, and its {@agreed} will stop counting, apart from any that are already owed. Only a head can overrule that."
        needs_reason
        on.send={await Server.bookings.mark_no_show(value.seen, value.remark)}
        on.close={on.close()}
      />
      :overrule => <ReasonForm
        entry={entry}
        decision={decision}
        consequence="The booking stays struck out, and the agreed {@agreed} will still be owed. That can't be undone."
        needs_reason
        on.send={await Server.bookings.overrule(value.seen, value.remark)}
        on.close={on.close()}
      />
    }
  </dialog.Dialog>
}

view ChangeForm(entry: Entry, on.close) {
  live shown = calls.deciding_on(entry.version)
  live booked = TypedHours(entry.version.slot)
  var typed = @booked

  <Consequence
    entry={entry}
    decision={:change}
    text={cost_of_calling_off(entry)}
    is_red={entry.version.would_be_owed}
  />
  <form
    on.submit={
      await Server.bookings.change(@shown.seen, form)
      on.close()
    }
  >
    <HoursFields typed={edit @typed} today={entry.today}/>
    <Following typed={edit @typed.date} saved={@booked.date}/>
    <Following typed={edit @typed.start} saved={@booked.start}/>
    <Following typed={edit @typed.end} saved={@booked.end}/>
    if @typed.slot() is some(slot) {
      <BusyWarning changing={entry.id} slot={slot}/>
      <CoverWarning teacher={entry.cover.teacher} slot={slot} changing={entry.id}/>
    }
    <Field label="Reason, for the margin (optional)" name="remark" autocomplete="off"/>
    <Buttons decision={:change} class="primary" on.close={on.close()}/>
  </form>
}

view CorrectForm(entry: Entry, on.close) {
  live shown = calls.deciding_on(entry.version.bookmark)
  var teacher: Text = entry.cover.teacher
  var lesson: Text = entry.cover.lesson

  <Consequence
    entry={entry}
    decision={:correct}
    text="The hours stay as they are, and this adds nothing to what's owed."
  />
  <form
    on.submit={
      await Server.bookings.correct(@shown.seen, form)
      on.close()
    }
  >
    <div class="fields">
      <Field label="Covering for" name="teacher" value={edit @teacher} required autofocus/>
      <Field label="Class" name="lesson" value={edit @lesson} required/>
    </div>
    <Following typed={edit @teacher} saved={entry.cover.teacher}/>
    <Following typed={edit @lesson} saved={entry.cover.lesson}/>
    <CoverWarning teacher={@teacher} slot={entry.version.slot} changing={entry.id}/>
    <Field label="Remark, for the margin (optional)" name="remark" autocomplete="off"/>
    <Buttons decision={:correct} class="primary" on.close={on.close()}/>
  </form>
}

data Reasoned { seen: Seen<Version>, remark: Remark }

// The form for a decision that asks for nothing but a reason.
view ReasonForm(
  entry: Entry,
  decision: Decision,
  consequence: Str,
  needs_reason: Bool = false,
  on.send: Reasoned,
  on.close,
) {
  live shown = calls.deciding_on(entry.version)

  fn send(remark: Remark) {
    await on.send(Reasoned { seen: @shown.seen, remark })
    await on.close()
  }

  <Consequence
    entry={entry}
    decision={decision}
    text={consequence}
    is_red={entry.version.would_be_owed}
  />
  <form on.submit={await send(form)}>
    <Field
      label={
        if needs_reason { "Reason, for the margin" } else { "Reason, for the margin (optional)" }
      }
      name="remark"
      autocomplete="off"
      required={needs_reason}
    />
    <Buttons decision={decision} class="danger" on.close={on.close()}/>
  </form>
}

view Consequence(entry: Entry, decision: Decision, text: Str, is_red: Bool = false) {
  <p class="alert" class.danger={is_red}>
    {
      if decision.is_open(entry) {
        text
      } else {
        "This booking has moved on, so that can't be done now."
      }
    }
  </p>
}

view Buttons(decision: Decision, on.close, ...button) {
  <footer>
    <button type="button" on.click={on.close()}>"Leave it"</button>
    <button ...>{decision.confirmation}</button>
  </footer>
}

fn cost_of_calling_off(entry: Entry) -> Text {
  if entry.version.would_be_owed {
    agreed = words.length(entry.version.slot.minutes())
    "The cutoff was {entry.cutoff}, so the agreed {agreed} will still be owed."
  } else if entry.standing is :inked {
    "You're in time. The cutoff is {entry.cutoff}, so this adds nothing to what's owed."
  } else {
    "These hours are only in pencil, so this adds nothing to what's owed."
  }
}
