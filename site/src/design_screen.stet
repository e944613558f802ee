// The screen where the design is painted and its loops are joined.
import icons { Icon }
import widgets/toasts
import ./advice { Advice }
import ./curve { loop_hue }
import ./design_code { encode }
import ./floor { Floor }
import ./ornaments { Lamps }
import ./searches { design_of, fresh_seed }
import ./settings { GridSizer, SymmetryPicker }
import ./studio
import ./toolbar { Toolbar }

// The loop whose chip has the pointer on it, or was reached by the keys.
var picked_loop: Int? = none

pub view DesignScreen(on.done) {
  // A chip that's removed from under the pointer never hears it leave.
  task let_go_of_loop {
    restart on studio.design

    @picked_loop = none
  }

  <div class="stage">
    <Toolbar/>
    <div class="canvas"><Floor picked_loop={@picked_loop}/></div>
    <p class="hint">
      if studio.is_moving {
        "Pinch or press + to enlarge the floor, and drag to move about. Nothing is painted."
      } else {
        {studio.brush.hint}
      }
    </p>
    <Lamps are_lit={studio.loops.size == 1}/>
  </div>
  <div class="panel">
    <div class="findings">
      <LoopCount/>
      <Advice on.done={on.done()}/>
    </div>
    <section class="pressed-often"><BarrierButtons/></section>
    <SymmetryPicker/>
    <GridSizer/>
  </div>
}

fn surprise_me() {
  match searches.surprise_for(encode(studio.settled), fresh_seed()) {
    some(woven) => studio.change_to(design_of(woven))
    none => toasts.show("The search found no other weave for these dots.")
  }
}

view BarrierButtons() {
  <div class="pair">
    <button
      disabled={studio.settled.dots().is_empty()}
      data-tip="Weave new barriers between the same dots"
      on.click={surprise_me()}
    >
      <Icon name={icons.dices}/>
      "Surprise me"
    </button>
    <button
      disabled={studio.settled.barriers().is_empty()}
      on.click={studio.change_to(studio.settled.without_barriers())}
    >
      "Clear barriers"
    </button>
  </div>
}

view LoopCount() {
  live count = studio.loops.size
  live dot_count = studio.design.dots().size

  <section class="tally" class.whole={@count == 1}>
    <h2 aria-live="polite">
      match @count {
        0 => "An empty floor"
        1 => "One unbroken loop"
        else => "{@count} loops"
      }
    </h2>
    <p class="muted">
      "{@dot_count.with_noun("dot", "dots")} · {studio.loops.sum(it => it.steps.size)} segments"
    </p>
    if @count > 1 { <LoopList/> }
  </section>
}

// The list is one stop for Tab, since it may have hundreds of chips.
view LoopList() {
  fn pick(index: Int) {
    wrapped = index.floor_mod(studio.loops.size)
    @picked_loop = wrapped
    Window.scroll_into_view("loop-{wrapped}")
  }

  <ul
    class="loops"
    aria-label="Segments in each loop. The left and right arrows pick a loop out."
    tabindex="0"
    on.keydown.right.prevent={pick((@picked_loop else -1) + 1)}
    on.keydown.left.prevent={pick((@picked_loop else 0) - 1)}
    on.blur={@picked_loop = none}
  >
    for index, found in studio.loops key index {
      <li
        id="loop-{index}"
        aria-current={index == @picked_loop}
        style.--hue={loop_hue(index)}
        data-tip="Loop {index + 1} has {found.steps.size} segments"
        on.pointerenter={@picked_loop = index}
        on.pointerleave={@picked_loop = none}
      >
        "{found.steps.size}"
      </li>
    }
  </ul>
}
