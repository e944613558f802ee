// What can be seen of the floor, which is what's in its view, in the window and under no message.
import page { Rect }
import extra/zoomable { Zoom }
import ./drawing { margin }
import ./framing { Framing }
import ./grid { Position, Spot }

// A rectangle of the floor.
pub data Patch { top_left: Position, bottom_right: Position }

fn Patch.has(self, at: Position) -> Bool {
  @top_left.x <= at.x <= @bottom_right.x and @top_left.y <= at.y <= @bottom_right.y
}

// All that's within each of `frames`, and under none of `covers`.
pub data InSight { frames: List<Patch> = [], covers: List<Patch> = [] }

pub fn InSight.is_covered(self, at: Position) -> Bool { @covers.any(cover => cover.has(at)) }

pub fn InSight.has(self, at: Position) -> Bool {
  @frames.all(frame => frame.has(at)) and not @is_covered(at)
}

// Measures what's in sight now. The floor reaches from its middle to `corner`.
pub fn in_sight(corner: Spot) -> InSight {
  (width, height) = Window.size()
  window_box = Rect { x: 0.0, y: 0.0, width: F64(width), height: F64(height) }
  messages = [".toasts", "#notices"].filter_map(selector => page.rect(selector))
  InSight {
    frames: [box_of(".zoomable-frame"), window_box].map(box => patch_under(box, corner)),
    covers: messages.map(box => patch_under(box, corner)),
  }
}

fn box_of(selector: Str) -> Rect { page.rect(selector) else panic("the floor isn't drawn") }

// Where the floor is in the window, with any of it that its view cuts off.
pub fn floor_box() -> Rect { box_of("#floor") }

fn patch_under(box: Rect, corner: Spot) -> Patch {
  Patch {
    top_left: position_at(box.x, box.y, corner),
    bottom_right: position_at(box.x + box.width, box.y + box.height, corner),
  }
}

// Which place on the floor is at a point of the window.
pub fn position_at(x: F64, y: F64, corner: Spot) -> Position {
  floor = floor_box()
  Position {
    x: (2.0 * (x - floor.x) / floor.width - 1.0) * F64(corner.x),
    y: (2.0 * (y - floor.y) / floor.height - 1.0) * F64(corner.y),
  }
}

// The spot itself if it's in view with this much round it, or else the nearest on the grid that is.
pub fn nearest_in_view(spot: Spot, clearance: F64, framing: Framing, zoom: Zoom) -> Spot {
  middle = framing.middle(zoom)
  (width, height) = framing.view_size(zoom.scale)
  Spot {
    x: nearest_line(spot.x, middle.x, width / 2.0 - clearance, framing.corner.x - margin),
    y: nearest_line(spot.y, middle.y, height / 2.0 - clearance, framing.corner.y - margin),
  }
}

fn nearest_line(line: Int, middle: F64, room: F64, outermost: Int) -> Int {
  // Where the view is too small for the clearance, the line that's nearest its middle has to do.
  reach = max(room, 0.5)
  first = (middle - reach).ceil().to_int_clamped(-outermost, outermost)
  last = (middle + reach).floor().to_int_clamped(-outermost, outermost)
  min(max(line, first), last)
}

// How many pixels the page has to scroll down to show a spot with this much round it, or none if
// it's in the window. The floor may still be gliding to `zoom`, so this is for where it will rest.
pub fn scroll_needed(spot: Spot, clearance: F64, framing: Framing, zoom: Zoom) -> F64? {
  frame = box_of(".zoomable-frame")
  unit = box_of(".zoomable-fit").height * zoom.scale / F64(2 * framing.corner.y)
  y = frame.y + frame.height / 2.0 + (F64(spot.y) - framing.middle(zoom).y) * unit
  top = max(y - clearance * unit, frame.y)
  overhang = min(y + clearance * unit, frame.y + frame.height) - F64(Window.size().1)
  if top < 0.0 { return top.floor() }
  if overhang > 0.0 { overhang.ceil() } else { none }
}
