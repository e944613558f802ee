// The floor that the design is painted on, by a pointer or by the keys.
import page
import extra/zoomable { Zoom, Zoomable }
import extra/zoomable/zoom { Extent }
import ./advice { Pointers }
import ./cursor { Cursor, Ring, arrow_side, paint_by_key }
import ./curve { specks, units_per_spot }
import ./design { Design }
import ./drawing { Barriers, Dots, Ghosts, Labels, Lines, Picture, far_corner }
import ./framing { Framing }
import ./grid { Position }
import ./strokes
import ./studio
import ./wording { describe_spot }

// `picked_loop` is drawn in full, while the others fade.
pub view Floor(picked_loop: Int?) {
  var zoom = Zoom.new()
  var across = Extent(1.0, 1.0)
  var down = Extent(1.0, 1.0)

  live framing = Framing { corner: far_corner(studio.settled), across: @across, down: @down }

  task show_whole_grid {
    restart on studio.settled.grid, studio.rotations

    @zoom = Zoom.new()
  }

  // A whole floor is all in view and can't be moved, so only an enlarged one has to be measured.
  task follow_view_size {
    run while @zoom.scale > 1.0

    await page.watch_rect(".zoomable-frame", found => {
      (frame, whole) = (found else return, page.rect(".zoomable-fit") else return)
      (@across, @down) = (Extent(frame.width, whole.width), Extent(frame.height, whole.height))
      @zoom = @framing.settled(@zoom)
    })
  }

  <Zoomable
    label="View of the floor"
    fills={true}
    most={@framing.largest_scale()}
    zoom={edit @zoom}
  >
    <Surface picked_loop={picked_loop} framing={@framing} zoom={edit @zoom}/>
  </Zoomable>
}

// Hands the pointer's events to strokes.stet, and the keys to the cursor.
view Surface(picked_loop: Int?, framing: Framing, edit zoom: Zoom) {
  var hover: Position? = none
  var cursor = Cursor()

  live cursor_spot = @cursor.spot(studio.design, framing, @zoom)

  fn press(event: PointerEvent) {
    if studio.is_moving { return }

    // The frame round the floor would take the press for the start of a move.
    event.stop_propagation()
    if not strokes.can_begin(event) { return }
    @hover = none
    @cursor.hide()
    strokes.begin(event)
  }

  fn move(event: PointerEvent) {
    if studio.is_brushing {
      strokes.extend(event)
    } else if not event.touch {
      @hover = strokes.position_of(event)
    }
  }

  fn press_key(event: KeyEvent) {
    if event.ctrl or event.meta or event.alt { return }
    if arrow_side(event.key) is some(side) {
      @cursor.step(side, studio.design, framing, edit @zoom)
    } else if event.key is " " | "Enter" and @cursor_spot is some(spot) {
      paint_by_key(spot, event.repeat, framing, @zoom)
    } else {
      return
    }

    event.prevent_default()
  }

  <Picture
    id="floor"
    design={studio.design}
    class.moving={studio.is_moving}
    role="application"
    aria-label="The floor. The arrow keys move over it, and Space changes a dot or a gap."
    tabindex="0"
    on.pointerdown={press(event)}
    on.pointermove={move(event)}
    on.pointerup={strokes.end(event)}
    on.pointercancel={strokes.cancel(event)}
    on.pointerleave={@hover = none}
    on.keydown={press_key(event)}
    on.keydown.escape={studio.cancel_stroke()}
    on.blur={@cursor.hide()}
  >
    <Layers picked_loop={picked_loop}/>
    if not studio.is_moving and @hover is some(at) { <Aim at={at}/> }
    if @cursor_spot is some(spot) { <Ring spot={spot}/> }
  </Picture>
  <p class="sr-only" id="cursor-place" aria-live="polite">
    if @cursor_spot is some(spot) { {describe_spot(studio.design, spot)} }
  </p>
}

view Layers(picked_loop: Int?) {
  <Labels design={studio.design}/>
  <Mirrors design={studio.design}/>
  <UnusedPlaces design={studio.design}/>
  <Lines design={studio.design} loops={studio.loops} picked={picked_loop}/>
  <Barriers design={studio.design}/>
  <Dots design={studio.design}/>
  <Pointers/>
}

// Shows what a press here would paint.
view Aim(at: Position) {
  if studio.brush.aim(studio.design, at) is some(spot) {
    <g class="aim"><Ghosts design={studio.design} spot={spot} mark={studio.brush.mark}/></g>
  }
}

view UnusedPlaces(design: Design) {
  live places =
    design.spots().filter(spot => design.is_dot_place(spot) and not design.has_dot(spot))

  <path class="unused" d={specks(@places)}/>
}

view Mirrors(design: Design) {
  live right = design.grid.columns * units_per_spot
  live bottom = design.grid.rows * units_per_spot

  <g class="mirrors">
    if design.symmetry is :mirror | :two_mirrors | :four_mirrors {
      <path d="M0 {-@bottom}V{@bottom}"/>
    }
    if design.symmetry is :level_mirror | :two_mirrors | :four_mirrors {
      <path d="M{-@right} 0H{@right}"/>
    }
    if design.symmetry is :four_mirrors {
      <path d="M{-@right} {-@bottom}L{@right} {@bottom}M{@right} {-@bottom}L{-@right} {@bottom}"/>
    }
  </g>
}
