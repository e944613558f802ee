// How the floor lies in its view. Zoomable holds its own gestures to the floor's edges, but shows
// any other Zoom just as it's given.
import extra/gestures { Motion }
import extra/zoomable/zoom { Extent, Zoom }
import ./grid { Spot }

// The sizes of the view, and of the floor when it's shown whole.
pub data Framing { across: Extent = Extent(1.0, 1.0), down: Extent = Extent(1.0, 1.0) }

// The nearest Zoom at which the floor, each way, is centered or covers the view.
pub fn Framing.settled(self, take wanted: Zoom) -> Zoom {
  wanted.follow(Motion { x: 0.0, y: 0.0 }, @across, @down, wanted.scale)
  wanted
}

// Puts a spot as near the middle of the view as the floor's edges allow. The floor reaches from its
// middle to `corner`.
pub fn Framing.looking_at(self, spot: Spot, corner: Spot, scale: F64) -> Zoom {
  x = F64(corner.x + spot.x) / F64(2 * corner.x)
  y = F64(corner.y + spot.y) / F64(2 * corner.y)
  @settled(Zoom.new(scale: scale, x: x, y: y))
}

// The spot itself if it's well in view, or else the nearest that is. That's off the grid if the
// view shows only the floor's margin.
pub fn Framing.nearest_in_view(self, spot: Spot, corner: Spot, shown: Zoom) -> Spot {
  Spot {
    x: nearest_line(spot.x, corner.x, shown.x, shown.scale, @across),
    y: nearest_line(spot.y, corner.y, shown.y, shown.scale, @down),
  }
}

// In a Spot's units, this leaves room for the cursor's ring.
const clearance = 0.6

fn nearest_line(line: Int, edge: Int, middle: F64, scale: F64, extent: Extent) -> Int {
  center = (2.0 * middle - 1.0) * F64(edge)
  half_view = F64(edge) * extent.frame / (extent.picture * scale)

  // A view that's too small for the ring still has a line within half a unit of its center.
  reach = max(half_view - clearance, 0.5)
  first = (center - reach).ceil().to_int_clamped(-edge, edge)
  last = (center + reach).floor().to_int_clamped(-edge, edge)
  min(max(line, first), last)
}
