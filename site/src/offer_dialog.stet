// The form with which the office pencils in a new booking.
import calls
import router
import time
import widgets/dialog
import widgets/toasts
import ../../share/slots { Slot }
import ../../share/words
import ../../src/bookings
import ../../src/roster { Substitute }
import ./busy_warning { availability }
import ./cover_warning { CoverWarning }
import ./hours_fields { HoursFields, TypedHours }
import ./layout { Field }

pub view OfferDialog(date: time.Date, today: time.Date, on.close) {
  var typed = TypedHours(slots.Session.full_day.on(date))
  var teacher = ""
  live latest = Server.roster.on_day(@typed.date else date)
  live everyone = calls.keep_previous(@latest)

  <dialog.Dialog aria-label="Offer a booking" on.close={on.close()}>
    <hgroup>
      <h2>"Offer a booking"</h2>
      <p>"It stays in pencil until the substitute accepts."</p>
    </hgroup>
    <form
      on.submit={
        // allow(unchecked-edit): This adds a booking, and only suggests its date and hours.
        _ = await Server.bookings.offer(form)
        toasts.show("It's penciled in.", kind: :success)
        router.replace("/?date={@typed.date else date}")
        on.close()
      }
    >
      <div class="fields">
        <Field
          label="Covering for"
          name="teacher"
          value={edit @teacher}
          placeholder="Mr. Reed"
          required
          autofocus
        />
        <Field label="Class" name="lesson" placeholder="Grade 4, room 12" required/>
      </div>
      <HoursFields typed={edit @typed} today={today}/>
      <SubstituteField
        substitutes={(@everyone.value else []).filter(it => it.can_be_booked)}
        wanted={if @everyone.is_stale { none } else { @typed.slot() }}
      />
      if @typed.slot() is some(slot) { <CoverWarning teacher={@teacher} slot={slot}/> }
      <Field label="Remark, for the margin (optional)" name="remark" autocomplete="off"/>
      <footer>
        <button type="button" on.click={on.close()}>"Leave it"</button>
        <button class="primary">"Pencil it in"</button>
      </footer>
    </form>
  </dialog.Dialog>
}

view SubstituteField(substitutes: List<Substitute>, wanted: Slot?) {
  <div>
    <label>
      "Substitute"
      <select name="substitute_id" required>
        <option value="">
          {if substitutes.is_empty() { "Invite one under People first" } else { "Choose someone" }}
        </option>
        for substitute in substitutes {
          <option value={substitute.id}>
            {
              words.person(substitute.name, substitute.told_apart_by)
                + beside_name(substitute, wanted)
            }
          </option>
        }
      </select>
    </label>
  </div>
}

fn beside_name(substitute: Substitute, wanted: Slot?) -> Text {
  slot = wanted else return ""
  match availability(substitute, slot) {
    :inked(inked) => " (already inked {words.hours(inked)})"
    :has_offer => " (has another offer)"
    :free => " (free)"
  }
}
