// Asks a substitute to confirm a wording before it's inked.
import calls { Seen }
import widgets/dialog
import widgets/toasts
import ../../share/words
import ../../src/bookings
import ../../src/entries { Entry }

// This is a copy, so what's sent is what the question showed, even if the page behind it has moved
// on. The server then refuses it, and says why.
var asked: Entry? = none

pub fn ask(entry: Entry) { @asked = entry }

pub view AcceptDialog() {
  entry = @asked else return
  slot = entry.version.slot

  <dialog.Dialog aria-label="Accept this booking" on.close={@asked = none}>
    <hgroup>
      <h2>"Accept this booking"</h2>
      <p>"For {entry.cover.teacher}, {entry.cover.lesson}"</p>
    </hgroup>
    <p class="ink">{words.full_date(slot.date)}<br/>{words.hours(slot)}</p>
    <p>
      "If the office cancels or changes it after {entry.cutoff}, you're still owed the {words.length(slot.minutes())}."
    </p>
    <form
      on.submit={
        // allow(unchecked-edit): No refresh can change the copy that this dialog shows.
        await Server.bookings.accept(Seen.of(entry.version))
        toasts.show("You're inked in for {words.day(slot.date)}.", kind: :success)
        @asked = none
      }
    >
      <footer>
        <button type="button" on.click={@asked = none}>"Back to the book"</button>
        <button class="primary">"Ink it in"</button>
      </footer>
    </form>
  </dialog.Dialog>
}
