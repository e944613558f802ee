// How the floor lies in its view. Zoomable holds its own gestures to the floor's edges, but shows
// any other Zoom just as it's given.
import extra/gestures { Motion }
import extra/zoomable/zoom { Extent, Zoom }
import ./drawing { margin }
import ./grid { Position, Spot }

const max_scale = 8.0

// The floor reaches from its middle to `corner`. An Extent has the sizes of the view, and of the
// floor when it's shown whole.
pub data Framing { corner: Spot, across: Extent, down: Extent }

// How much of the floor the view takes in, across and down, in a Spot's units.
pub fn Framing.view_size(self, scale: F64) -> (F64, F64) {
  (
    F64(2 * @corner.x) * @across.frame / (@across.picture * scale),
    F64(2 * @corner.y) * @down.frame / (@down.picture * scale),
  )
}

// A small grid stops short, or the view could hold nothing but its margin.
pub fn Framing.largest_scale(self) -> F64 {
  (width, height) = @view_size(1.0)
  min(min(width, height) / F64(margin), max_scale)
}

// The nearest Zoom at which the floor, each way, is centered or covers the view.
pub fn Framing.settled(self, take wanted: Zoom) -> Zoom {
  wanted.follow(Motion { x: 0.0, y: 0.0 }, @across, @down, @largest_scale())
  wanted
}

// The place on the floor that's in the middle of the view. A Zoom measures that from 0 at one edge
// to 1 at the other.
pub fn Framing.middle(self, zoom: Zoom) -> Position {
  Position { x: (2.0 * zoom.x - 1.0) * F64(@corner.x), y: (2.0 * zoom.y - 1.0) * F64(@corner.y) }
}

// Puts a spot as near the middle of the view as the floor's edges allow.
pub fn Framing.looking_at(self, spot: Spot, scale: F64) -> Zoom {
  x = F64(@corner.x + spot.x) / F64(2 * @corner.x)
  y = F64(@corner.y + spot.y) / F64(2 * @corner.y)
  @settled(Zoom.new(scale: scale, x: x, y: y))
}
