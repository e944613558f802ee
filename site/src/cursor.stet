// The cursor that the arrow keys move over the floor, and that Space and Enter paint under.
import browser
import extra/zoomable { Zoom }
import ./curve { units_per_spot }
import ./design { Design, Mark }
import ./framing { Framing }
import ./grid { Side, Spot }
import ./sight { in_sight, nearest_in_view, scroll_needed }
import ./studio

// These are in a drawing's units.
const ring_radius = 52
const ring_width = 10
const space_round_ring = 3

// How much has to be in sight round the cursor's spot to show its whole ring, in a Spot's units.
const clearance = F64(ring_radius + ring_width / 2 + space_round_ring) / F64(units_per_spot)

// `left_at` is where the keys last put it.
pub type Cursor { left_at: Spot? = none }

pub fn Cursor.new() -> Cursor { Cursor {} }

// Where it is, if it's showing. When the floor is moved by other means than the arrow keys, the
// view's edge pushes it along.
pub fn Cursor.spot(self, design: Design, framing: Framing, zoom: Zoom) -> Spot? {
  spot = try @left_at
  if design.is_on_grid(spot) { nearest_in_view(spot, clearance, framing, zoom) } else { none }
}

pub fn Cursor.hide(edit self) { @left_at = none }

// Takes one step, and moves the floor and the page to follow. The cursor starts in the middle of
// the grid, and stops at its edge.
pub fn Cursor.step(edit self, side: Side, design: Design, framing: Framing, edit zoom: Zoom) {
  spot = match @spot(design, framing, zoom) {
    none => Spot { x: 0, y: 0 }
    some(here) => if design.is_on_grid(here.moved(side)) { here.moved(side) } else { here }
  }

  @left_at = spot
  zoom = framing.looking_at(spot, zoom.scale)
  bring_into_window(spot, framing, zoom)
}

// A press that had to bring the cursor back into the window paints nothing, however long it's held.
var is_key_spent = false

pub fn paint_by_key(spot: Spot, is_repeat: Bool, framing: Framing, zoom: Zoom) {
  is_out_of_window = scroll_needed(spot, clearance, framing, zoom) is not none
  @is_key_spent = is_out_of_window or (is_repeat and @is_key_spent)
  if @is_key_spent {
    bring_into_window(spot, framing, zoom)
  } else if not in_sight(framing.corner).is_covered(spot.position()) {
    studio.change_to(studio.settled.painted(spot, next_mark(studio.settled, spot)))
  }
}

fn bring_into_window(spot: Spot, framing: Framing, zoom: Zoom) {
  window.scroll_by(top: scroll_needed(spot, clearance, framing, zoom) else return)
}

// Space goes through the marks that a spot can hold.
fn next_mark(design: Design, spot: Spot) -> Mark {
  match design.mark(spot) {
    :empty => if design.is_dot_place(spot) { :dot } else { :wall }
    :wall => :bridge
    :dot | :bridge => :empty
  }
}

pub table arrow_side(key: Str) -> Side? {
  "ArrowUp"    => :top
  "ArrowRight" => :right
  "ArrowDown"  => :bottom
  "ArrowLeft"  => :left
  else         => none
}

// It goes inside an <svg>.
pub view Ring(spot: Spot) {
  <circle
    class="cursor"
    cx={spot.x * units_per_spot}
    cy={spot.y * units_per_spot}
    r={ring_radius}
    stroke-width={ring_width}
  />
}
