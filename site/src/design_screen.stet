// The screen where the design is painted and its loops are joined.
import icons { Icon }
import ./advice { Advice, weave_again }
import ./curve { loop_hue }
import ./floor { Floor }
import ./settings { GridSizer, SymmetryPicker }
import ./studio
import ./toolbar { Toolbar }

pub view DesignScreen() {
  <div class="stage">
    <Toolbar/>
    <div class="canvas"><Floor/></div>
    <p class="hint">{studio.brush.hint}</p>
  </div>
  <div class="panel">
    <LoopCount/>
    <Advice/>
    <SymmetryPicker/>
    <section>
      <div class="pair">
        <button disabled={studio.settled.gaps().is_empty()} on.click={weave_again()}>
          <Icon name={icons.dices}/>
          "Surprise me"
        </button>
        <button
          disabled={studio.settled.barriers().is_empty()}
          on.click={studio.change_to(studio.settled.without_barriers())}
        >
          "Clear barriers"
        </button>
      </div>
      <GridSizer/>
    </section>
  </div>
}

view LoopCount() {
  live count = studio.loops.size
  live dot_count = studio.design.dots().size

  <section class="tally" class.whole={@count == 1}>
    <h2 aria-live="polite">
      match @count {
        0 => "An empty floor"
        1 => "One unbroken loop"
        else => "{@count} loops"
      }
    </h2>
    <p class="muted">
      "{@dot_count.with_noun("dot", "dots")} · {studio.loops.sum(it => it.steps.size)} segments"
    </p>
    if @count > 1 { <LoopList/> }
  </section>
}

view LoopList() {
  <ul class="loops" aria-label="Segments in each loop">
    for index, found in studio.loops key index {
      <li style.--hue={loop_hue(index)}>"{found.steps.size}"</li>
    }
  </ul>
}
