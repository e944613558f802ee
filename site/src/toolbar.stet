// The brushes and Move, with Undo and Redo.
import icons { Icon }
import ./brush { Brush }
import ./studio

pub view Toolbar() {
  <div class="toolbar">
    <div class="tray" role="group" aria-label="Brush">
      for brush in Brush.all {
        <button
          aria-pressed={brush == studio.brush and not studio.is_moving}
          on.click={studio.pick_up(brush)}
        >
          <BrushIcon brush={brush}/>
          {brush.label}
        </button>
      }
    </div>
    <div class="tray">
      <button aria-pressed={studio.is_moving} on.click={studio.put_down_brush()}>
        <Icon name={icons.hand}/>
        "Move"
      </button>
    </div>
    <div class="tray">
      <button
        aria-label="Undo"
        data-tip="Undo"
        disabled={not studio.can_undo}
        on.click={studio.undo_change()}
      >
        <Icon name={icons.undo_2}/>
      </button>
      <button
        aria-label="Redo"
        data-tip="Redo"
        disabled={not studio.can_redo}
        on.click={studio.redo_change()}
      >
        <Icon name={icons.redo_2}/>
      </button>
    </div>
  </div>
}

view BrushIcon(brush: Brush) {
  if brush == :eraser {
    <Icon name={icons.eraser}/>
    return
  }

  <svg class="brush-icon" viewBox="-12 -12 24 24" aria-hidden="true">
    if brush == :dots {
      <path stroke-width="5" d="M0-8h0M8 0h0M0 8h0M-8 0h0M0 0h0"/>
    } else {
      <path stroke-width="5" d="M-9 0h0M9 0h0"/>
      <path stroke-width="2.5" d={if brush == :wall { "M0-8V8" } else { "M-8 0H8" }}/>
    }
  </svg>
}
