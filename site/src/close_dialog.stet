// Shows the office what a closing would send to payroll, and asks it to confirm.
import calls
import time
import widgets/dialog
import widgets/toasts
import ../../share/words
import ../../src/closing { Preview, Refusal }

// This waits for its query, or `deciding_on` would take the first result for a change.
pub view CloseDialog(month: time.YearMonth, on.close) {
  live latest = Server.closing.preview(month)

  found = @latest else return

  <dialog.Dialog aria-label="Close {words.month(month)}" on.close={on.close()}>
    <h2>"Close {words.month(month)}"</h2>
    match found {
      :ready(preview) => <CloseForm preview={preview} on.close={on.close()}/>
      :refused(refusal) => {
        <p class="alert">{explain(month, refusal)}</p>
        <footer><button on.click={on.close()}>"Back to the book"</button></footer>
      }
    }
  </dialog.Dialog>
}

fn explain(month: time.YearMonth, refusal: Refusal) -> Text {
  match refusal {
    :closed => "This month has just been closed."
    :out_of_turn(first) =>
      "{words.month(month)} is still open. {words.month(first)} has to close first."
    :not_over => "{words.month(month)} is still open, since it isn't over yet."
  }
}

view CloseForm(preview: Preview, on.close) {
  live shown = calls.deciding_on(preview.version)

  <ul class="list payees" aria-label="Hours to pay">
    for payee in preview.payees {
      <li>
        <div>{words.person(payee.name, payee.told_apart_by)}</div>
        <b>"{words.length(payee.to_pay)} to pay"</b>
      </li>
    }
  </ul>
  if preview.payees.is_empty() { <p>"Nobody has hours to pay this month."</p> }
  <p class="unanswered">
    "In pencil, and not counted: {preview.unanswered.with_noun("entry", "entries")}"
  </p>
  if preview.is_first {
    <p>"This is the first closing, so every earlier month closes with it, as it stands."</p>
    <ul class="list earlier" aria-label="Earlier months">
      for earlier in preview.earlier {
        <li><div>{words.month(earlier.month)}</div>{words.length(earlier.to_pay)}</li>
      }
    </ul>
  }
  <p class="alert">
    "A closed month never reopens. Each substitute is mailed their own hours, and any later change becomes an adjustment."
  </p>
  <form
    on.submit={
      await Server.closing.close(@shown.seen)
      toasts.show("{words.month(preview.version.month)} is closed.", kind: :success)
      on.close()
    }
  >
    <footer>
      <button type="button" on.click={on.close()}>"Leave it open"</button>
      <button class="primary">"Close it for payroll"</button>
    </footer>
  </form>
}
