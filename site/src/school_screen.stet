// Where the head opens the book, and changes the school's cutoff.
import editing { Draft }
import locale
import router
import text_search
import widgets/combobox
import widgets/toasts
import ../../share/slots
import ../../src/account
import ../../src/sample
import ../../src/setup { Settings }
import ./layout { Field, Shell }

view SchoolScreen() at "/school" in Shell {
  live saved = await Server.setup.settings()
  var was_unopened = @saved is none

  task go_to_the_new_book {
    run while @was_unopened and @saved is not none

    router.replace("/")
  }

  <title>"School"</title>
  <main class="flow sheet narrow">
    if @saved is some(settings) {
      <h1>"School"</h1>
      <SettingsForm settings={settings}/>
    } else {
      <h1>"Open the book"</h1>
      <OpeningForm/>
      <SampleForm/>
    }
  </main>
}

// This takes the place of the book's screens until it has been opened.
pub view UnopenedBook() {
  live me = Server.account.me()

  <main class="desk">
    <div class="card stack">
      <h1>"A new Cover Book"</h1>
      <p>"Before anything can be booked, the head has to name the school and set its cutoff."</p>
      <div class="row">
        if @me?.is_head == true {
          <a class="button primary" href="/school">"Set up the school"</a>
        }
        <button class="ghost" on.click={Server.sign_out("/")}>"Sign out"</button>
      </div>
    </div>
  </main>
}

view OpeningForm() {
  var draft = Draft<Settings>.blank().preset((edit new) => {
    new.zone_name.set(locale.zone_name())
    new.cutoff_days.set(1)
    new.cutoff_time.set(slots.clock_at(12 * 60))
  })

  <form edits={edit @draft} key={1} on.submit={await Server.setup.open_book(form)}>
    <Field label="Your name, for the margin" name="your_name" required autocomplete="name"/>
    <SettingsFields draft={edit @draft}/>
    <button class="primary">"Open the book"</button>
  </form>
}

view SampleForm() {
  <form class="card" on.submit={await Server.sample.load(locale.zone_name() else "UTC", form)}>
    <h2>"Or try a sample school"</h2>
    <p>
      "It has a secretary, ruth@example.com, and four substitutes, such as dana@example.com. You can sign in as any of them. Nothing is ever removed from a book, so don't load it on a server that's meant for real bookings."
    </p>
    <Field
      label="A password for the sample people"
      name="password"
      type="password"
      required
      autocomplete="new-password"
    />
    <button>"Load the sample school"</button>
  </form>
}

view SettingsForm(settings: Settings) {
  var draft = Draft.of(settings)

  <form
    edits={edit @draft}
    key={1}
    on.submit={
      await Server.setup.update(form)
      toasts.show("The settings are saved.", kind: :success)
    }
  >
    <SettingsFields draft={edit @draft}/>
    <p class="muted">"What's already in the book keeps the cutoff that it was offered with."</p>
    <button class="primary">"Save"</button>
  </form>
}

view SettingsFields(edit draft: Draft<Settings>) {
  <Field label="School's name" value={edit @draft.name} required/>
  <ZoneField zone_name={edit @draft.zone_name}/>
  <fieldset>
    <legend>"The cutoff"</legend>
    <p class="muted">
      "Cancel or change an inked booking after this, and its hours are still owed."
    </p>
    <div class="fields">
      <Field label="School days before" type="number" value={edit @draft.cutoff_days} required/>
      <Field label="At" type="time" value={edit @draft.cutoff_time} required/>
    </div>
  </fieldset>
}

view ZoneField(edit zone_name: Draft<Text?>) {
  var typed = ""
  live names = Server.setup.zone_names()
  live options = (@names else [])
    .map(name => zone_option(name))
    .filter(option => text_search.contains(option.label, @typed))
  live saved = (@zone_name.value() else none).map(name => zone_option(name))

  <div>
    <label>
      "Time zone"
      <combobox.SelectField
        value={edit @zone_name}
        options={@options}
        saved={@saved}
        on.search={@typed = value}
      />
    </label>
    <small class="muted">"This is fixed once the book has an entry."</small>
  </div>
}

fn zone_option(name: Str) -> combobox.Option {
  combobox.Option { value: name, label: name.replace("_", " ") }
}
