// The dialog in which a new design is begun, from a pattern or an empty floor.
import icons { Icon }
import widgets/dialog
import ./design { Design }
import ./drawing { Dots, Lines, view_box }
import ./loops { trace_loops }
import ./patterns { Pattern }
import ./studio

pub view Gallery(on.start, on.close) {
  fn start(design: Design) {
    studio.change_to(design)
    studio.pick_up(if design.dots().is_empty() { :dots } else { :wall })
    on.start()
    on.close()
  }

  <dialog.Dialog class="gallery" aria-label="Start a new kolam" on.close={on.close()}>
    <header>
      <h2>"Start a new kolam"</h2>
      <button class="icon ghost" aria-label="Close" on.click={on.close()}>
        <Icon name={icons.x}/>
      </button>
    </header>
    <div class="patterns">
      for pattern in Pattern.all {
        <PatternButton pattern={pattern} on.choose={start(value)}/>
      }
    </div>
    <footer>
      <span class="muted">"Undo brings back what’s on the floor now."</span>
      <button on.click={start(Design(9, :quarter_turn))}>"Empty 9 × 9"</button>
      <button on.click={start(Design(8, :mirror))}>"Empty 8 × 8"</button>
    </footer>
  </dialog.Dialog>
}

view PatternButton(pattern: Pattern, on.choose: Design) {
  live design = pattern.design()

  <button class="plain" aria-label={pattern.label} on.click={on.choose(@design)}>
    <svg viewBox={view_box(@design.size + 1)} aria-hidden="true">
      <Lines design={@design} loops={trace_loops(@design)}/>
      <Dots design={@design}/>
    </svg>
    <span>"{pattern.label} " <small>"{@design.dots().size} dots"</small></span>
  </button>
}
