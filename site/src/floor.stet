// The floor that the design is painted on, by a pointer or by the keys.
import browser
import page
import extra/zoomable { Zoom, Zoomable }
import extra/zoomable/zoom { Extent }
import ./advice { Pointers }
import ./curve { units_per_spot, specks }
import ./design { Design, Mark }
import ./drawing { Barriers, Dots, Ghosts, Labels, Lines, Picture, far_corner }
import ./framing { Framing }
import ./grid { Position, Side, Spot }
import ./sight { floor_box, in_sight, nearest_in_view, position_at, scroll_needed }
import ./studio
import ./wording { describe_spot }

// This is in a Spot's units, and leaves room for the cursor's ring.
const clearance = 0.6

// `picked_loop` is drawn in full, while the others fade.
pub view Floor(picked_loop: Int?) {
  var zoom = Zoom.new()
  var across = Extent(1.0, 1.0)
  var down = Extent(1.0, 1.0)

  live framing = Framing { corner: far_corner(studio.settled), across: @across, down: @down }

  task show_whole_grid {
    restart on studio.settled.grid, studio.rotations

    @zoom = Zoom.new()
  }

  // A whole floor is all in view and can't be moved, so only an enlarged one has to be measured.
  task follow_view_size {
    run while @zoom.scale > 1.0

    await page.watch_rect(".zoomable-frame", found => {
      (frame, whole) = (found else return, page.rect(".zoomable-fit") else return)
      (@across, @down) = (Extent(frame.width, whole.width), Extent(frame.height, whole.height))
      @zoom = @framing.settled(@zoom)
    })
  }

  fn look_at(cursor: Spot) {
    @zoom = @framing.looking_at(cursor, @zoom.scale)
    if scroll_needed(cursor, clearance, @framing, @zoom) is some(pixels) {
      window.scroll_by(top: pixels)
    }
  }

  <Zoomable
    label="View of the floor"
    fills={true}
    most={@framing.largest_scale()}
    zoom={edit @zoom}
  >
    <Surface picked_loop={picked_loop} framing={@framing} shown={@zoom} on.reach={look_at(value)}/>
  </Zoomable>
}

view Surface(picked_loop: Int?, framing: Framing, shown: Zoom, on.reach: Spot) {
  // Only the pointer that began a stroke goes on with it, so a resting palm paints nothing.
  var pointer_id = 0
  var floor_at_press: page.Rect? = none
  var hover: Position? = none
  var cursor: Spot? = none

  // A press that had to bring the cursor back into sight paints nothing, however long it's held.
  var is_key_spent = false

  live corner = far_corner(studio.design)

  // When the floor is moved by other means, the view's edge pushes the cursor along.
  live cursor_on_grid = if @cursor is some(spot) and studio.design.is_on_grid(spot) {
    nearest_in_view(spot, clearance, framing, shown)
  } else {
    none
  }

  // A floor that slid under a brush would take a trail of marks that the hand never made.
  fn take_back_if_moved() {
    if page.rect("#floor") != @floor_at_press { studio.cancel_stroke() }
  }

  // The pointer's handlers look too, since one may run before this has heard.
  task watch_floor {
    run while studio.is_brushing

    await page.watch_rect("#floor", _ => take_back_if_moved())
  }

  fn position_of(event: PointerEvent) -> Position {
    position_at(event.client_x, event.client_y, @corner)
  }

  fn press(event: PointerEvent) {
    if studio.is_moving { return }

    // The frame round the floor would take the press for the start of a move.
    event.stop_propagation()
    if event.button != 0 or (studio.is_brushing and event.id != @pointer_id) { return }
    (@pointer_id, @hover, @cursor) = (event.id, none, none)
    @floor_at_press = floor_box()
    studio.begin_stroke(position_of(event), in_sight(@corner))
  }

  fn move(event: PointerEvent) {
    if studio.is_brushing {
      take_back_if_moved()
      if event.id == @pointer_id { studio.extend_stroke(position_of(event)) }
    } else if not event.touch {
      @hover = position_of(event)
    }
  }

  fn release(event: PointerEvent) {
    if event.id != @pointer_id { return }
    take_back_if_moved()
    studio.end_stroke()
  }

  fn press_key(event: KeyEvent) {
    if event.ctrl or event.meta or event.alt { return }
    if arrow_side(event.key) is some(side) {
      next = @cursor_on_grid?.moved(side) else Spot { x: 0, y: 0 }
      @cursor = if studio.design.is_on_grid(next) { next } else { @cursor_on_grid }
      if @cursor is some(spot) { on.reach(spot) }
    } else if event.key is " " | "Enter" and @cursor_on_grid is some(spot) {
      if not event.repeat { @is_key_spent = false }
      if scroll_needed(spot, clearance, framing, shown) is some(pixels) {
        window.scroll_by(top: pixels)
        @is_key_spent = true
      }

      if not @is_key_spent and not in_sight(@corner).is_covered(spot.position()) {
        studio.change_to(studio.settled.painted(spot, next_mark(studio.settled, spot)))
      }
    } else {
      return
    }

    event.prevent_default()
  }

  <Picture
    id="floor"
    design={studio.design}
    class.moving={studio.is_moving}
    role="application"
    aria-label="The floor. The arrow keys move over it, and Space changes a dot or a gap."
    tabindex="0"
    on.pointerdown={press(event)}
    on.pointermove={move(event)}
    on.pointerup={release(event)}
    on.pointercancel={if event.id == @pointer_id { studio.cancel_stroke() }}
    on.pointerleave={@hover = none}
    on.keydown={press_key(event)}
    on.keydown.escape={studio.cancel_stroke()}
    on.blur={@cursor = none}
  >
    <Labels design={studio.design}/>
    <Mirrors design={studio.design}/>
    <UnusedPlaces design={studio.design}/>
    <Lines design={studio.design} loops={studio.loops} picked={picked_loop}/>
    <Barriers design={studio.design}/>
    <Dots design={studio.design}/>
    <Pointers/>
    if not studio.is_moving
        and @hover is some(at)
        and studio.brush.aim(studio.design, at) is some(spot) {
      <g class="aim"><Ghosts design={studio.design} spot={spot} mark={studio.brush.mark}/></g>
    }
    if @cursor_on_grid is some(spot) {
      <circle class="cursor" cx={spot.x * units_per_spot} cy={spot.y * units_per_spot} r="52"/>
    }
  </Picture>
  <p class="sr-only" id="cursor-place" aria-live="polite">
    if @cursor_on_grid is some(spot) { {describe_spot(studio.design, spot)} }
  </p>
}

table arrow_side(key: Str) -> Side? {
  "ArrowUp"    => :top
  "ArrowRight" => :right
  "ArrowDown"  => :bottom
  "ArrowLeft"  => :left
  else         => none
}

// Space goes through the marks that a spot can hold.
fn next_mark(design: Design, spot: Spot) -> Mark {
  match design.mark(spot) {
    :empty => if design.is_dot_place(spot) { :dot } else { :wall }
    :wall => :bridge
    :dot | :bridge => :empty
  }
}

view UnusedPlaces(design: Design) {
  live places =
    design.spots().filter(spot => design.is_dot_place(spot) and not design.has_dot(spot))

  <path class="unused" d={specks(@places)}/>
}

view Mirrors(design: Design) {
  live right = design.grid.columns * units_per_spot
  live bottom = design.grid.rows * units_per_spot

  <g class="mirrors">
    if design.symmetry is :mirror | :two_mirrors | :four_mirrors {
      <path d="M0 {-@bottom}V{@bottom}"/>
    }
    if design.symmetry is :level_mirror | :two_mirrors | :four_mirrors {
      <path d="M{-@right} 0H{@right}"/>
    }
    if design.symmetry is :four_mirrors {
      <path d="M{-@right} {-@bottom}L{@right} {@bottom}M{@right} {-@bottom}L{-@right} {@bottom}"/>
    }
  </g>
}
