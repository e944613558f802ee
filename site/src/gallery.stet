// The dialog in which a new design is begun, from a pattern, row counts, an empty floor or one
// that was kept.
import icons { Icon }
import widgets/dialog
import ./design { Design, square }
import ./design_code { encode }
import ./drawing { Dots, Lines, Picture }
import ./loops { trace_loops }
import ./patterns { Pattern }
import ./row_counts { design_from_rows, read_counts }
import ./studio

pub view Gallery(on.start, on.close) {
  fn start(design: Design) {
    studio.replace_with(design)
    studio.pick_up(if design.dots().is_empty() { :dots } else { :wall })
    on.start()
    on.close()
  }

  <dialog.Dialog class="gallery" aria-label="Start a new kolam" on.close={on.close()}>
    <header>
      <h2>"Start a new kolam"</h2>
      <button class="icon ghost" aria-label="Close" on.click={on.close()}>
        <Icon name={icons.x}/>
      </button>
    </header>
    <div class="patterns">
      for pattern in Pattern.all {
        <PatternButton pattern={pattern} on.choose={start(value)}/>
      }
    </div>
    <RowCounts on.choose={start(value)}/>
    <KeptDesigns on.choose={start(value)}/>
    <footer>
      <span class="muted">"Undo brings back what’s on the floor now."</span>
      <button on.click={start(Design(square(9), :quarter_turn))}>"Empty 9 × 9"</button>
      <button on.click={start(Design(square(8), :mirror))}>"Empty 8 × 8"</button>
    </footer>
  </dialog.Dialog>
}

view PatternButton(pattern: Pattern, on.choose: Design) {
  live design = pattern.design()

  <button class="plain" aria-label={pattern.label} on.click={on.choose(@design)}>
    <Thumbnail design={@design}/>
    <span>"{pattern.label} " <small>"{@design.dots().size} dots"</small></span>
  </button>
}

view RowCounts(on.choose: Design) {
  var text = ""
  var message: Text? = none

  fn submit() {
    counts = read_counts(@text) catch refusal {
      @message = refusal.reason()
      return
    }

    on.choose(design_from_rows(counts))
  }

  <form class="by-rows" on.submit={submit()}>
    <label>
      "Row counts"
      <input
        placeholder="1 3 5 3 1"
        autocomplete="off"
        value={edit @text}
        aria-invalid={@message is not none}
        aria-describedby="message-rows"
        on.input={@message = none}
      />
    </label>
    <button>"Start from these rows"</button>
    <div id="message-rows" aria-live="polite">
      if @message is some(message) { <small class="field-error">{message}</small> }
    </div>
  </form>
}

view KeptDesigns(on.choose: Design) {
  if studio.kept.is_empty() { return }

  <h3>"Your earlier kolams"</h3>
  <div class="kept">
    for index, design in studio.kept key encode(design) {
      dots = design.dots().size.with_noun("dot", "dots")
      <button
        class="plain"
        aria-label="Earlier kolam {index + 1}, {dots}"
        on.click={on.choose(design)}
      >
        <Thumbnail design={design}/>
        <small>{dots}</small>
      </button>
    }
  </div>
}

view Thumbnail(design: Design) {
  <Picture design={design} aria-hidden="true">
    <Lines design={design} loops={trace_loops(design)}/>
    <Dots design={design}/>
  </Picture>
}
