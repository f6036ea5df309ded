// The notebook's review: what each stretch of the day cost, and what Erwin would have done.
import fields
import extra/data_table
import ./practice { TryAgain, WatchErwin }
import ./review { Review, Stretch }
import ./wording

// `stretch` is none for the last line, which is the rounding.
data Line { stretch: Int?, cost: Int }
Line is fields.Fields

fn lines(review: Review) -> List<Line> {
  review.stretches.map(stretch => Line { stretch: stretch.index, cost: stretch.cost })
    + [Line { stretch: none, cost: review.rounding }]
}

pub view Stretches(review: Review) {
  live columns = [
    data_table.column("stretch", "Stretch", sortable: false, numeric: false),
    data_table.column("cost", "Cost", sortable: false),
    data_table.column("advice", "From its start", has_data: false),
    data_table.column("ways_back", "Practice", has_data: false),
  ]
  live table = data_table.table(lines(review), line => "{line.stretch else -1}", @columns)

  <h3>"Where the odds went"</h3>
  <p class="muted">
    "A stretch's cost is how much it gave up of what Erwin could expect from its start. Together, "
    "these make the gap between his benchmark and your odds earned."
  </p>
  <data_table.Table table={@table} label="Stretches" class="stretches" cards={false}>
    view cell(line, field) {
      if field == "cost" {
        <b class="cost">{wording.tenths(line.cost)}</b>
      } else if line.stretch is some(index) {
        stretch = review.stretches.get(index) else return
        match field {
          "stretch" => "{wording.times(stretch)}"
          "advice" => "{wording.advice(stretch.advice)}"
          else => <WaysBack stretch={stretch}/>
        }
      } else if field == "stretch" {
        "Rounding"
      }
    }
  </data_table.Table>
}

view WaysBack(stretch: Stretch) {
  live which = "stretch {stretch.index + 1}, {wording.times(stretch)}"

  if stretch.advice != :no_peeks_left {
    <div class="ways-back">
      <TryAgain stretch={stretch} class="small" aria-label="Try again from here: {@which}"/>
      <WatchErwin stretch={stretch} class="small" aria-label="Watch Erwin from here: {@which}"/>
    </div>
  }
}
