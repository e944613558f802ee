// The figures and the table of dots, which the courtyard's screen and the sheet both show.
import extra/data_table
import ./courtyard_state
import ./measures { dot_rows, figures, grams_per_meter, is_cramped }
import ./studio

pub view Figures() {
  layout = courtyard_state.layout else return
  unit = courtyard_state.courtyard.unit

  if courtyard_state.too_wide is some(chosen) {
    <p class="alert warning too-wide" role="status">
      "A spacing of {unit.write_spacing(chosen)} {unit.small_symbol} doesn’t fit, so this is the widest that does, {unit.show(layout.spacing)}."
    </p>
  }
  <dl class="figures">
    for figure in figures(studio.settled, unit, layout) {
      <div><dt>{figure.label}</dt><dd>{figure.value}</dd></div>
    }
  </dl>
  <small class="muted">
    "The flour is a guess, at {grams_per_meter} g for each meter of line."
  </small>
  if is_cramped(unit, layout) {
    <p class="alert warning">
      "These dots are too close to draw between. Use fewer, or more room."
    </p>
  }
}

pub view DotTable() {
  live rows = dot_rows(studio.settled, courtyard_state.courtyard.unit, courtyard_state.layout)
  live columns = [
    data_table.column("row", "Row", sortable: false),
    data_table.column("count", "Dots", sortable: false),
    data_table.column("columns", "Columns", sortable: false, cell_class: "wrap"),
    data_table.column("from_top", "Down", sortable: false, numeric: true),
    data_table.column("from_left", "Across", sortable: false, numeric: true),
  ]
  live table = data_table.table(@rows, row => "{row.row}", @columns)

  <data_table.Table table={@table} label="Dots in each row" cards={false} class="dot-table"/>
  <small class="muted">
    "Down and Across reach each row’s first dot, from the courtyard’s far edge and its left edge."
  </small>
}
