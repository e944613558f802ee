// The screen where the design is scaled to the courtyard.
import extra/data_table
import ./courtyard { Courtyard, Length, Unit }
import ./measures { dot_rows, figures, grams_per_meter, is_cramped }
import ./studio
import ./yard
import ./yard_plan { YardPlan }

pub view YardScreen() {
  <div class="stage">
    <div class="canvas">
      if yard.layout is some(layout) {
        <YardPlan design={studio.settled} courtyard={yard.courtyard} layout={layout}/>
      } else {
        <p class="notice" role="alert">
          "There’s no room for the dots. Make the courtyard larger, or its border narrower."
        </p>
      }
    </div>
  </div>
  <div class="panel">
    <section>
      <h2>"Your courtyard"</h2>
      <Measurements courtyard={yard.courtyard}/>
    </section>
    if yard.layout is not none {
      <section><Figures/></section>
    }
    <section>
      <h3>"Dots in each row"</h3>
      <DotTable/>
    </section>
  </div>
}

view Measurements(courtyard: Courtyard) {
  <div class="segmented" role="group" aria-label="Unit">
    for unit in Unit.all {
      <button
        aria-pressed={unit == courtyard.unit}
        on.click={yard.measure(Courtyard { ..yard.courtyard, unit })}
      >
        {unit.label}
      </button>
    }
  </div>
  <div class="measurements">
    <LengthField
      label="Width"
      length={courtyard.width}
      on.enter={yard.measure(Courtyard { ..yard.courtyard, width: value })}
    />
    <LengthField
      label="Depth"
      length={courtyard.depth}
      on.enter={yard.measure(Courtyard { ..yard.courtyard, depth: value })}
    />
    <LengthField
      label="Border"
      length={courtyard.border}
      on.enter={yard.measure(Courtyard { ..yard.courtyard, border: value })}
    />
  </div>
  <small class="muted">"The border is left clear on every side, for people to walk on."</small>
}

// Only a form shows what's wrong with an entry, in the words of its type. It's reset once a length
// has been taken, so that the field goes back to following the saved one. A good length is taken
// without waiting for the form to be sent, which is too late for the browser's Print.
view LengthField(label: Str, length: Length, on.enter: Length) {
  fn enter(entered: Length) { on.enter(entered) }

  // allow(form-timing): there's no other field to hold up or to write over.
  // allow(unchecked-edit): the form has one field, and is only sent to replace that length.
  <form
    on.change={form.submit()}
    on.submit={
      enter(form)
      form.reset()
    }
  >
    <label>
      "{label} ({yard.courtyard.unit.symbol})"
      <input inputmode="decimal" name="entered" value={length} on.change={enter(value)}/>
    </label>
  </form>
}

pub view Figures() {
  layout = yard.layout else return

  <dl class="figures">
    for figure in figures(studio.settled, yard.courtyard.unit, layout) {
      <div><dt>{figure.label}</dt><dd>{figure.value}</dd></div>
    }
  </dl>
  <small class="muted">
    "The flour is a guess, at {grams_per_meter} g for each meter of line."
  </small>
  if is_cramped(yard.courtyard.unit, layout) {
    <p class="alert warning">
      "These dots are too close to draw between. Use fewer, or more room."
    </p>
  }
}

pub view DotTable() {
  live rows = dot_rows(studio.settled, yard.courtyard.unit, yard.layout)
  live columns = [
    data_table.column("row", "Row", sortable: false),
    data_table.column("count", "Dots", sortable: false),
    data_table.column("columns", "Columns", sortable: false, cell_class: "wrap"),
    data_table.column("from_top", "Down", sortable: false, numeric: true),
    data_table.column("from_left", "Across", sortable: false, numeric: true),
  ]
  live table = data_table.table(@rows, row => "{row.row}", @columns)

  <data_table.Table table={@table} label="Dots in each row" cards={false} class="dot-table"/>
  <small class="muted">
    "Down and Across reach each row’s first dot, from the courtyard’s far edge and its left edge."
  </small>
}
