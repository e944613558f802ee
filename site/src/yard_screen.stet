// The screen where the design is scaled to the courtyard.
import browser
import extra/data_table
import ./courtyard { Dimension, Unit }
import ./measures { dot_rows, figures, grams_per_meter, is_cramped }
import ./studio
import ./yard { Entry, Field }
import ./yard_plan { YardPlan }

pub view YardScreen(on.set_dots) {
  <div class="stage">
    <div class="canvas">
      if yard.layout is some(layout) {
        <YardPlan design={studio.settled} courtyard={yard.courtyard} layout={layout}/>
      } else if studio.settled.dots().is_empty() {
        <EmptyFloor on.set_dots={on.set_dots()}/>
      } else {
        <p class="notice" role="alert">
          "There’s no room for the dots. Make the courtyard larger, or its border narrower."
        </p>
      }
    </div>
  </div>
  <div class="panel">
    <section>
      <h2>"Your courtyard"</h2>
      <Measurements/>
    </section>
    if yard.layout is not none {
      <section><Figures/></section>
    }
    if not studio.settled.dots().is_empty() {
      <section>
        <h3>"Dots in each row"</h3>
        <DotTable/>
      </section>
    }
  </div>
}

pub view EmptyFloor(on.set_dots) {
  <div class="empty-floor">
    <p class="notice">"There are no dots on the floor yet."</p>
    <button class="primary" on.click={on.set_dots()}>"Set some dots"</button>
  </div>
}

view Measurements() {
  <div class="segmented" role="group" aria-label="Unit">
    for unit in Unit.all {
      <button aria-pressed={unit == yard.courtyard.unit} on.click={yard.choose_unit(unit)}>
        {unit.label}
      </button>
    }
  </div>
  <div class="measurements">
    for dimension in Dimension.all { <LengthField field={:length(dimension)}/> }
  </div>
  <small class="muted">"The border is left clear on every side, for people to walk on."</small>
  <div class="spacing">
    <LengthField field={:spacing}/>

    // A field that's left may gain or lose its message, which would move this from under a press.
    // So the field keeps the focus until the click.
    <button
      id="fill"
      class="primary"
      on.mousedown={event.prevent_default()}
      on.click={fill_courtyard()}
    >
      "Fill the courtyard"
    </button>
  </div>
}

action fill_courtyard() {
  skip if running

  document.active_element?.blur()
  await next_draw()
  Window.focus("fill")
  yard.fill_courtyard()
}

view LengthField(field: Field) {
  var entry = yard.entry_for(field)
  var is_typing = false

  live message =
    yard.refused.get(field).map(refused => explain_refusal(field, refused, yard.courtyard.unit))

  task follow_courtyard {
    run while not @is_typing
    restart on yard.entry_for(field)

    @entry = yard.entry_for(field)
  }

  fn finish_typing() {
    if @is_typing { yard.enter(field, @entry) }
    @is_typing = false
  }

  <div>
    <label>
      match field {
        :length(dimension) => "{dimension.label} ({yard.courtyard.unit.symbol})"
        :spacing => "Spacing ({yard.courtyard.unit.small_symbol})"
      }
      <input
        inputmode="decimal"
        placeholder={if field == :spacing { "Widest that fits" } else { none }}
        value={edit @entry}
        aria-invalid={@message is not none}
        aria-describedby="message-{field.noun()}"
        on.input={@is_typing = true}
        on.keydown.enter={finish_typing()}
        on.blur={finish_typing()}
      />
    </label>
    <div id="message-{field.noun()}" aria-live="polite">
      if @message is some(message) { <small class="field-error">{message}</small> }
    </div>
  </div>
}

fn explain_refusal(field: Field, entry: Entry, unit: Unit) -> Text {
  if field == :spacing {
    range = if unit == :meters { "5 to 254 cm, in halves" } else { "2 to 100 in, in quarters" }
    return "Enter a plain number from {range}, or leave it blank."
  }

  if entry.text().is_blank() { return "This is required." }
  if entry.value() is none {
    "Enter a plain number such as 1.50, with at most 2 decimal places."
  } else {
    "Enter a length from 0 to 500."
  }
}

pub view Figures() {
  layout = yard.layout else return
  unit = yard.courtyard.unit

  if yard.too_wide is some(chosen) {
    <p class="alert warning too-wide" role="status">
      "A spacing of {unit.write_spacing(chosen)} {unit.small_symbol} doesn’t fit, so this is the widest that does, {unit.show(layout.spacing)}."
    </p>
  }
  <dl class="figures">
    for figure in figures(studio.settled, unit, layout) {
      <div><dt>{figure.label}</dt><dd>{figure.value}</dd></div>
    }
  </dl>
  <small class="muted">
    "The flour is a guess, at {grams_per_meter} g for each meter of line."
  </small>
  if is_cramped(unit, layout) {
    <p class="alert warning">
      "These dots are too close to draw between. Use fewer, or more room."
    </p>
  }
}

pub view DotTable() {
  live rows = dot_rows(studio.settled, yard.courtyard.unit, yard.layout)
  live columns = [
    data_table.column("row", "Row", sortable: false),
    data_table.column("count", "Dots", sortable: false),
    data_table.column("columns", "Columns", sortable: false, cell_class: "wrap"),
    data_table.column("from_top", "Down", sortable: false, numeric: true),
    data_table.column("from_left", "Across", sortable: false, numeric: true),
  ]
  live table = data_table.table(@rows, row => "{row.row}", @columns)

  <data_table.Table table={@table} label="Dots in each row" cards={false} class="dot-table"/>
  <small class="muted">
    "Down and Across reach each row’s first dot, from the courtyard’s far edge and its left edge."
  </small>
}
