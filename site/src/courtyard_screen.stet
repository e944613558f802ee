// The screen where the design is scaled to the courtyard.
import browser
import ./courtyard_plan { CourtyardPlan }
import ./courtyard_state
import ./empty_floor { EmptyFloor }
import ./entries { Field }
import ./figures { DotTable, Figures }
import ./studio
import ./units { Unit }

pub view CourtyardScreen(on.set_dots) {
  <div class="stage">
    <div class="canvas">
      if courtyard_state.layout is some(layout) {
        <CourtyardPlan
          design={studio.settled}
          courtyard={courtyard_state.courtyard}
          layout={layout}
        />
      } else if studio.settled.dots().is_empty() {
        <EmptyFloor on.set_dots={on.set_dots()}/>
      } else {
        <p class="notice" role="alert">
          "There’s no room for the dots. Make the courtyard larger, or its border narrower."
        </p>
      }
    </div>
  </div>
  <div class="panel">
    <section>
      <h2>"Your courtyard"</h2>
      <Measurements/>
    </section>
    if courtyard_state.layout is not none {
      <section><Figures/></section>
    }
    if not studio.settled.dots().is_empty() {
      <section>
        <h3>"Dots in each row"</h3>
        <DotTable/>
      </section>
    }
  </div>
}

view Measurements() {
  <div class="segmented" role="group" aria-label="Unit">
    for unit in Unit.all {
      <button
        aria-pressed={unit == courtyard_state.courtyard.unit}
        on.click={courtyard_state.choose_unit(unit)}
      >
        {unit.label}
      </button>
    }
  </div>
  <div class="measurements">
    for field in [Field.width, :depth, :border] { <LengthField field={field}/> }
  </div>
  <small class="muted">"The border is left clear on every side, for people to walk on."</small>
  <div class="spacing">
    <LengthField field={:spacing}/>

    // A field that's left may gain or lose its message, which would move this from under a press.
    // So the field keeps the focus until the click.
    <button
      id="fill"
      class="primary"
      on.mousedown={event.prevent_default()}
      on.click={finish_typing_and_fill()}
    >
      "Fill the courtyard"
    </button>
  </div>
}

action finish_typing_and_fill() {
  skip if running

  document.active_element?.blur()
  await next_draw()
  Window.focus("fill")
  courtyard_state.fill_courtyard()
}

view LengthField(field: Field) {
  var entry = courtyard_state.entry_for(field)
  var is_typing = false

  live unit = courtyard_state.courtyard.unit
  live message = courtyard_state.refused.get(field).map(it => field.explain_refusal(it, @unit))

  task follow_courtyard {
    run while not @is_typing
    restart on courtyard_state.entry_for(field)

    @entry = courtyard_state.entry_for(field)
  }

  fn finish_typing() {
    if @is_typing { courtyard_state.enter(field, @entry) }
    @is_typing = false
  }

  <div>
    <label>
      "{field.label} ({field.symbol(@unit)})"
      <input
        inputmode="decimal"
        placeholder={field.placeholder}
        value={edit @entry}
        aria-invalid={@message is not none}
        aria-describedby="message-{field.name}"
        on.input={@is_typing = true}
        on.keydown.enter={finish_typing()}
        on.blur={finish_typing()}
      />
    </label>
    <div id="message-{field.name}" aria-live="polite">
      if @message is some(message) { <small class="field-error">{message}</small> }
    </div>
  </div>
}
