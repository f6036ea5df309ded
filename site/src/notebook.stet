// Every stretch of the day, and every peek, with what it found and how lucky that was.
import fields
import extra/data_table
import ./clock { time_text }
import ./guards
import ./luck
import ./review { Review }
import ./round { Round }
import ./stretches { Stretches }
import ./wording

data Entry { number: Int, time: Int, found: List<Text>, luck: F64 }
Entry is fields.Fields

fn entries(round: Round) -> List<Entry> {
  List.filled_by(round.day.peeks.size, index => {
    peek = round.day.peeks[index]
    found = wording.findings_by_cat(round.day.level, peek)
    Entry { number: index + 1, time: peek.at, found, luck: luck.in_points(round.lucks[index]) }
  })
}

pub view Notebook(round: Round, review: Review) {
  live late_presses = guards.late_presses()
  live columns = [
    data_table.column("number", "Peek"),
    data_table.column("time", "Time"),
    data_table.column("found", "Found", sortable: false),
    data_table.column("luck", "Luck", numeric: true),
  ]
  live table = data_table.table(entries(round), entry => "{entry.number}", @columns)

  <section class="notebook" class.new={@late_presses.are_likely}>
    <h2>"Lab notebook"</h2>
    <Stretches review={review}/>
    <h3>"What the peeks found"</h3>
    <p class="muted">
      "A peek's luck is how much better or worse its answer left your day than its chances promised, going by what Erwin could make of the rest."
    </p>
    <data_table.Table
      table={@table}
      label="Peeks"
      class="peeks"
      cards={false}
      empty="You never peeked, so nothing was left to chance."
    >
      view cell(entry, field) {
        match field {
          "time" => "{time_text(entry.time)}"
          "found" => {
            for cat, finding in entry.found key cat {
              <span class="finding">
                {finding} if cat + 1 < entry.found.size { ", " }
              </span>
            }
          }
          "luck" => <span class="luck">{wording.signed(entry.luck, places: 1)}</span>
          else => "{@table.cell_text(entry, field)}"
        }
      }
    </data_table.Table>
  </section>
}
