// The buttons under an entry, and which decision's dialog is open.
import icons { Icon }
import ../../share/words
import ../../src/bookings { EntryId }
import ../../src/entries { Entry }
import ./accept_dialog
import ./decision { Decision }
import ./decision_dialog { DecisionDialog }

var deciding: (Decision, EntryId)? = none

pub view EntryActions(entry: Entry) {
  live subject = "{entry.substitute}, {words.day_and_hours(entry.version.slot)}"

  <div class="row actions">
    if entry.may_answer {
      <button
        class="primary small"
        aria-label="Accept {@subject}"
        on.click={accept_dialog.ask(entry)}
      >
        <Icon name={icons.pen_tool}/>
        "Accept"
      </button>
    }
    for decision in Decision.all if decision.is_open(entry) {
      <button
        class="small"
        aria-label="{decision.label} {@subject}"
        on.click={@deciding = (decision, entry.id)}
      >
        {decision.label}
      </button>
    }
  </div>
}

// The layout draws this, since someone else's note can take the entry's row off the screen.
pub view OpenDecision() {
  if @deciding is some((decision, id)) { <FreshDecision id={id} decision={decision}/> }
}

// This waits for its query, and doesn't begin with the row's copy. That may be out of date, and
// `deciding_on` wouldn't take the first result for a change.
view FreshDecision(id: EntryId, decision: Decision) {
  live latest = Server.entries.one(id)

  if @latest is some(entry) {
    <DecisionDialog key={id} entry={entry} decision={decision} on.close={@deciding = none}/>
  }
}
