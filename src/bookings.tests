// These scenes call the server directly, as anyone could.
import server/scenarios { wait }
import ./cast { entry, hours, id_of, math, open_school, seen }
import ./main { play }

with scenarios

test "a booking is penciled, inked, changed back to pencil, and inked again" {
  play(() => {
    all = open_school()
    id = all.pencil(all.sam, hours(3, 8, 15))
    expect entry(all.sam, id).standing is :penciled
    cast.accept(all.sam, id)
    expect entry(all.olga, id).standing is :inked

    wait(2h)
    all.change(id, hours(4, 8, 12))
    expect entry(all.olga, id).standing is :penciled
    cast.accept(all.sam, id)

    notes = entry(all.sam, id).lines.flat_map(line => line.notes)
    expect notes.map(note => "{note.act.name} {note.name} {note.at}") == [
      "offered Olga Mon, Mar 1, 4:00 am",
      "accepted Sam Mon, Mar 1, 4:00 am",
      "changed Olga Mon, Mar 1, 6:00 am",
      "accepted Sam Mon, Mar 1, 6:00 am",
    ]
  })
}
