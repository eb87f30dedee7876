// One entry on a page of its own, which is where the links to its margin notes lead.
import ../../share/words
import ../../src/bookings { EntryId }
import ../../src/entries
import ./entry { WrittenEntry }
import ./layout { Shell }

view EntryScreen(
  substitute_id: Text,
  number: Int,
  note: Int? = none,
) at "/entries/{substitute_id}/{number}" in Shell {
  live shown = await Server.entries.one(EntryId { substitute_id, number })
  live date = @shown.version.slot.date

  <title>"{@shown.substitute}, {words.day(@date)}"</title>
  <main class="flow sheet">
    <header>
      <hgroup>
        <h1>{words.full_date(@date)}</h1>
        <p>"Entry {number} for {@shown.substitute}"</p>
      </hgroup>
      <a class="button tools" href="/?date={@date}">"See that week"</a>
    </header>
    <div class="ruled"><WrittenEntry entry={@shown} key={@shown.id} marked_note={note}/></div>
    <RemarkForm key={@shown.id} id={@shown.id}/>
  </main>
}

view RemarkForm(id: EntryId) {
  <form
    class="remark-form"
    on.submit={
      await Server.bookings.add_remark(id, form)
      form.reset()
    }
  >
    <label>
      "Remark"
      <textarea name="remark" aria-label="Remark" required></textarea>
      <small>"Both the office and the substitute can read it, and nobody can erase it."</small>
    </label>
    <footer><button>"Write in the margin"</button></footer>
  </form>
}
