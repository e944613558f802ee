// How the floor lies in its view. Zoomable holds its own gestures to the floor's edges, but shows
// any other Zoom just as it's given.
import extra/gestures { Motion }
import extra/zoomable/zoom { Extent, Zoom }
import ./grid { Spot }

// The sizes of the view, and of the floor when it's shown whole.
pub data Framing { across: Extent = Extent(1.0, 1.0), down: Extent = Extent(1.0, 1.0) }

// The nearest Zoom at which the floor, each way, is centered or covers the view.
pub fn Framing.settled(self, take wanted: Zoom) -> Zoom {
  wanted.follow(Motion { x: 0.0, y: 0.0 }, @across, @down, wanted.scale)
  wanted
}

// Puts a spot as near the middle of the view as the floor's edges allow. The floor reaches from its
// middle to `corner`.
pub fn Framing.looking_at(self, spot: Spot, corner: Spot, scale: F64) -> Zoom {
  x = F64(corner.x + spot.x) / F64(2 * corner.x)
  y = F64(corner.y + spot.y) / F64(2 * corner.y)
  @settled(Zoom.new(scale: scale, x: x, y: y))
}
