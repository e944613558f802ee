// How the floor lies in its view. Zoomable holds its own gestures to the floor's edges, but shows
// any other Zoom just as it's given.
import extra/gestures { Motion }
import extra/zoomable/zoom { Extent, Zoom }
import ./drawing { margin }
import ./grid { Spot }

// This is in a Spot's units, and leaves room for the cursor's ring.
pub const clearance = 0.6

const max_scale = 8.0

// The floor reaches from its middle to `corner`. An Extent has the sizes of the view, and of the
// floor when it's shown whole.
pub data Framing { corner: Spot, across: Extent, down: Extent }

// How much of the floor the view takes in one way, in a Spot's units.
fn view_size(edge: Int, extent: Extent, scale: F64) -> F64 {
  F64(2 * edge) * extent.frame / (extent.picture * scale)
}

// A small grid stops short, or the view could hold nothing but its margin.
pub fn Framing.largest_scale(self) -> F64 {
  narrowest = min(view_size(@corner.x, @across, 1.0), view_size(@corner.y, @down, 1.0))
  min(narrowest / F64(margin), max_scale)
}

// The nearest Zoom at which the floor, each way, is centered or covers the view.
pub fn Framing.settled(self, take wanted: Zoom) -> Zoom {
  wanted.follow(Motion { x: 0.0, y: 0.0 }, @across, @down, @largest_scale())
  wanted
}

// Puts a spot as near the middle of the view as the floor's edges allow.
pub fn Framing.looking_at(self, spot: Spot, scale: F64) -> Zoom {
  x = F64(@corner.x + spot.x) / F64(2 * @corner.x)
  y = F64(@corner.y + spot.y) / F64(2 * @corner.y)
  @settled(Zoom.new(scale: scale, x: x, y: y))
}

// The spot itself if it's well in view, or else the nearest on the grid that is.
pub fn Framing.nearest_in_view(self, spot: Spot, shown: Zoom) -> Spot {
  Spot {
    x: nearest_line(spot.x, @corner.x, shown.x, view_size(@corner.x, @across, shown.scale)),
    y: nearest_line(spot.y, @corner.y, shown.y, view_size(@corner.y, @down, shown.scale)),
  }
}

fn nearest_line(line: Int, edge: Int, middle: F64, size: F64) -> Int {
  center = (2.0 * middle - 1.0) * F64(edge)

  // Where the view is too small for the ring, the line that's nearest its center has to do.
  reach = max(size / 2.0 - clearance, 0.5)
  first = (center - reach).ceil().to_int_clamped(margin - edge, edge - margin)
  last = (center + reach).floor().to_int_clamped(margin - edge, edge - margin)
  min(max(line, first), last)
}
