// The screen where the design is scaled to the courtyard.
import extra/data_table
import ./courtyard { Dimension, Unit }
import ./measures { dot_rows, figures, grams_per_meter, is_cramped }
import ./studio
import ./yard { Entry }
import ./yard_plan { YardPlan }

pub view YardScreen() {
  <div class="stage">
    <div class="canvas">
      if yard.layout is some(layout) {
        <YardPlan design={studio.settled} courtyard={yard.courtyard} layout={layout}/>
      } else {
        <p class="notice" role="alert">
          "There’s no room for the dots. Make the courtyard larger, or its border narrower."
        </p>
      }
    </div>
  </div>
  <div class="panel">
    <section>
      <h2>"Your courtyard"</h2>
      <Measurements/>
    </section>
    if yard.layout is not none {
      <section><Figures/></section>
    }
    <section>
      <h3>"Dots in each row"</h3>
      <DotTable/>
    </section>
  </div>
}

view Measurements() {
  <div class="segmented" role="group" aria-label="Unit">
    for unit in Unit.all {
      <button aria-pressed={unit == yard.courtyard.unit} on.click={yard.choose_unit(unit)}>
        {unit.label}
      </button>
    }
  </div>
  <div class="measurements">
    for dimension in Dimension.all { <LengthField dimension={dimension}/> }
  </div>
  <small class="muted">"The border is left clear on every side, for people to walk on."</small>
}

view LengthField(dimension: Dimension) {
  var entry = yard.entry_for(dimension)
  var is_typing = false

  live message = yard.refused.get(dimension).map(refused => explain_refusal(refused))

  task follow_courtyard {
    run while not @is_typing
    restart on yard.entry_for(dimension)

    @entry = yard.entry_for(dimension)
  }

  fn finish_typing() {
    if @is_typing { yard.enter(dimension, @entry) }
    @is_typing = false
  }

  <div>
    <label>
      "{dimension.label} ({yard.courtyard.unit.symbol})"
      <input
        inputmode="decimal"
        value={edit @entry}
        aria-invalid={@message is not none}
        aria-describedby="message-{dimension.name}"
        on.input={@is_typing = true}
        on.keydown.enter={finish_typing()}
        on.blur={finish_typing()}
      />
    </label>
    <div id="message-{dimension.name}" aria-live="polite">
      if @message is some(message) { <small class="field-error">{message}</small> }
    </div>
  </div>
}

fn explain_refusal(entry: Entry) -> Text {
  if entry.text().is_blank() { return "This is required." }
  if entry.value() is none {
    "Enter a plain number such as 1.50, with at most 2 decimal places."
  } else {
    "Enter a length from 0 to 500."
  }
}

pub view Figures() {
  layout = yard.layout else return

  <dl class="figures">
    for figure in figures(studio.settled, yard.courtyard.unit, layout) {
      <div><dt>{figure.label}</dt><dd>{figure.value}</dd></div>
    }
  </dl>
  <small class="muted">
    "The flour is a guess, at {grams_per_meter} g for each meter of line."
  </small>
  if is_cramped(yard.courtyard.unit, layout) {
    <p class="alert warning">
      "These dots are too close to draw between. Use fewer, or more room."
    </p>
  }
}

pub view DotTable() {
  live rows = dot_rows(studio.settled, yard.courtyard.unit, yard.layout)
  live columns = [
    data_table.column("row", "Row", sortable: false),
    data_table.column("count", "Dots", sortable: false),
    data_table.column("columns", "Columns", sortable: false, cell_class: "wrap"),
    data_table.column("from_top", "Down", sortable: false, numeric: true),
    data_table.column("from_left", "Across", sortable: false, numeric: true),
  ]
  live table = data_table.table(@rows, row => "{row.row}", @columns)

  <data_table.Table table={@table} label="Dots in each row" cards={false} class="dot-table"/>
  <small class="muted">
    "Down and Across reach each row’s first dot, from the courtyard’s far edge and its left edge."
  </small>
}
