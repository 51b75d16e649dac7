// Explains the determinant, and shows the crossing list that it comes from.
import fields
import extra/data_table
import ./crossings { Crossing }
import ./diagram
import ./knot { least_gap }
import ./workshop

// Crossings and arcs are numbered from 1 here, as they are in the picture.
data Row { crossing: Int, over: Int, incoming: Int, outgoing: Int }
Row is fields.Fields

fn rows(found: [Crossing]) -> List<Row> {
  List.filled_by(found.size, i => {
    arcs = diagram.junction(found, i)
    Row {
      crossing: i + 1,
      over: arcs.over + 1,
      incoming: arcs.incoming + 1,
      outgoing: arcs.outgoing + 1,
    }
  })
}

pub view Working() {
  var is_open = false

  // The list's numbers mean little without the diagram that has them.
  fn toggle() {
    @is_open = not @is_open
    if @is_open and workshop.side is none { workshop.read_from(:front) }
  }

  <details open={@is_open}>
    <summary on.click.prevent={toggle()}>"How is the determinant worked out?"</summary>
    if @is_open {
      <div class="working"><Explanation/><CrossingList/></div>
    }
  </details>
}

view Explanation() {
  <div class="stack">
    <p>
      <strong>"Crossings make arcs. "</strong>
      "Look from one side, and break the string wherever it passes under itself. It falls into as many arcs "
      "as there are crossings. Each arc has the number of the crossing that it comes out from under."
    </p>
    <p>
      <strong>"Arcs make equations. "</strong>
      "At each crossing, twice the arc on top equals the sum of the two below. Leave out one equation and one "
      "arc, and take the determinant of the rest, without its sign. It's all done in whole numbers."
    </p>
    <p>
      <strong>"The proof goes one way. "</strong>
      "Bending the string changes the list, but never the answer. So knots with different determinants are "
      "different knots. Knots with equal ones may or may not be."
    </p>
    <p>
      <strong>"Near misses don't count. "</strong>
      "Gaps are measured in space, as if the ornament were a meter wide. If two stretches of string come "
      "within {least_gap} mm, a nudge could change the knot, so it's left off the card."
    </p>
  </div>
}

view CrossingList() {
  live columns = [
    data_table.column("crossing", "Crossing", numeric: true),
    data_table.column("over", "Arc on top", numeric: true),
    data_table.column("incoming", "Arc going under", numeric: true),
    data_table.column("outgoing", "Arc coming out", numeric: true),
  ]
  live table = data_table.table(
    rows(workshop.crossing_list else []),
    row => "{row.crossing}",
    @columns,
    is_paged: false,
  )

  <div class="crossing-list">
    <data_table.Table
      table={@table}
      label="The crossing list"
      cards={false}
      empty="A string that touches itself has no crossing list."
    />
  </div>
}
