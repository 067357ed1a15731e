// The final's card: everyone's marks, and once her final is over, the places and the podium.
import fields
import icons { Icon }
import extra/data_table
import widgets/dialog
import ./commentary { in_meters }
import ./final { Final }
import ./marks
import ./places { Entrant }
import ./podium { Podium }
import ./rounds { Round }

// `cells` has the marks in each round that's shown.
data Line { place: Int?, name: Text, cells: List<Text>, height: Text }

Line is fields.Fields

fn line_for(entrant: Entrant, place: Int?, up_to: Round) -> Line {
  height = places.height(entrant.marks)
  Line {
    place,
    name: entrant.athlete.short_name(),
    cells: Round.all[..=Int(up_to)].map(round => entrant.marks.at(round)),
    height: if height > 0 { "{height / 1000} m" } else { "No height" },
  }
}

fn lines_of(final: Final) -> List<Line> {
  if not final.marks.is_over() {
    return places.field(final.marks).map(entrant => line_for(entrant, none, final.marks.round()))
  }

  places.placings(final.marks).map(it => {
    line_for(Entrant { athlete: it.athlete, marks: it.marks }, it.place, marks.last_round)
  })
}

fn columns_for(is_over: Bool) -> List<data_table.Column> {
  middle = [data_table.column("name", "Athlete", sortable: false)] + Round.all.map(
    round => data_table.column(
      round.name,
      "{round.bar / 1000}",
      cell_class: "marks",
      has_data: false,
    )
  )
  if not is_over { return middle }
  [data_table.column("place", "Place", sortable: false)]
    + middle
    + [data_table.column("height", "Height", sortable: false)]
}

// The focus starts on Close, so that a stray Space can't throw the final away.
pub view Card(final: Final, on.close, on.new_final) {
  live ending = commentary.result_of(final)
  live columns = columns_for(final.marks.is_over())
  live table = data_table.table(lines_of(final), line => line.name, @columns)

  <dialog.Dialog
    class="final-card"
    class.golden={final.place() == 1}
    aria-label="The final's card"
    on.close={on.close()}
  >
    <div class="heading">
      if @ending is some(ending) {
        <h2>{ending.headline}</h2>
        <p>{ending.detail}</p>
      } else {
        <h2>"The card so far"</h2>
        <p>"{in_meters(final.marks.round().bar)} · {commentary.tries_left(final)}"</p>
      }
      <BestPlace final={final}/>
    </div>
    if final.marks.is_over() { <Podium placings={places.placings(final.marks)}/> }
    <data_table.Table table={@table} label="Marks" cards={false} class="lines">
      view cell(line, field) {
        if Round.from_name(field) is some(round) {
          "{line.cells.get(Int(round)) else ""}"
        } else {
          <span class.hers={line.name == places.her_name}>{@table.cell_text(line, field)}</span>
        }
      }
    </data_table.Table>
    <div class="choices">
      <button on.click={on.new_final()}>"New final"</button>
      <button autofocus on.click={on.close()}>"Close"</button>
    </div>
  </dialog.Dialog>
}

pub view BestPlace(final: Final) {
  place = final.best_place() else return

  <p class="score best-place">
    <Icon name={icons.trophy}/>
    "Best place: {commentary.ordinal(place)}"
  </p>
}
