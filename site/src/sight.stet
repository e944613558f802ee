// What can be seen of the floor, which is what's in its view, in the window and under no message.
import browser
import page { Rect }
import extra/zoomable { Zoom }
import ./brush { InSight, Patch, Position }
import ./framing { clearance }
import ./grid { Spot }

fn box_of(selector: Str) -> Rect { page.rect(selector) else panic("the floor isn't drawn") }

// Where the floor is in the window, with any of it that its view cuts off.
pub fn floor_box() -> Rect { box_of("#floor") }

// The floor reaches from its middle to `corner`.
pub fn in_sight(corner: Spot) -> InSight {
  (width, height) = Window.size()
  window_box = Rect { x: 0.0, y: 0.0, width: F64(width), height: F64(height) }
  messages = [".toasts", "#notices"].filter_map(selector => page.rect(selector))
  InSight {
    frames: [box_of(".zoomable-frame"), window_box].map(box => patch_under(box, corner)),
    covers: messages.map(box => patch_under(box, corner)),
  }
}

fn patch_under(box: Rect, corner: Spot) -> Patch {
  Patch {
    top_left: position_at(box.x, box.y, corner),
    bottom_right: position_at(box.x + box.width, box.y + box.height, corner),
  }
}

// Which place on the floor is at a point of the window.
pub fn position_at(x: F64, y: F64, corner: Spot) -> Position {
  floor = floor_box()
  Position {
    x: (2.0 * (x - floor.x) / floor.width - 1.0) * F64(corner.x),
    y: (2.0 * (y - floor.y) / floor.height - 1.0) * F64(corner.y),
  }
}

// Scrolls the page just far enough to show the cursor's ring, and returns whether it had to. The
// floor may still be gliding to `shown`, so this works out where the ring will come to rest.
pub fn scroll_to_cursor(cursor: Spot, corner: Spot, shown: Zoom) -> Bool {
  frame = box_of(".zoomable-frame")
  unit = box_of(".zoomable-fit").height * shown.scale / F64(2 * corner.y)
  from_middle = F64(cursor.y) - (2.0 * shown.y - 1.0) * F64(corner.y)
  y = frame.y + frame.height / 2.0 + from_middle * unit
  top = max(y - clearance * unit, frame.y)
  overhang = min(y + clearance * unit, frame.y + frame.height) - F64(Window.size().1)
  if top >= 0.0 and overhang <= 0.0 { return false }
  window.scroll_by(top: if top < 0.0 { top.floor() } else { overhang.ceil() })
  true
}
