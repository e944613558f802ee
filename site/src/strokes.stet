// Follows the pointer that's painting, and takes its stroke back if the floor moves under it.
import page
import ./drawing { far_corner }
import ./grid { Position }
import ./sight { floor_box, in_sight, position_at }
import ./studio

// Only the pointer that began a stroke goes on with it, so a resting palm paints nothing.
var pointer_id = 0
var floor_at_press: page.Rect? = none

pub fn position_of(event: PointerEvent) -> Position {
  position_at(event.client_x, event.client_y, far_corner(studio.design))
}

pub fn can_begin(event: PointerEvent) -> Bool {
  event.button == 0 and (not studio.is_brushing or event.id == @pointer_id)
}

pub fn begin(event: PointerEvent) {
  (@pointer_id, @floor_at_press) = (event.id, floor_box())
  studio.begin_stroke(position_of(event), in_sight(far_corner(studio.design)))
}

pub fn extend(event: PointerEvent) {
  take_back_if_moved()
  if event.id == @pointer_id { studio.extend_stroke(position_of(event)) }
}

pub fn end(event: PointerEvent) {
  if event.id != @pointer_id { return }
  take_back_if_moved()
  studio.end_stroke()
}

pub fn cancel(event: PointerEvent) {
  if event.id == @pointer_id { studio.cancel_stroke() }
}

// A floor that slid under a brush would take a trail of marks that the hand never made.
fn take_back_if_moved() {
  if page.rect("#floor") != @floor_at_press { studio.cancel_stroke() }
}

// `extend` and `end` look too, since one may run before this has heard.
task watch_floor {
  run while studio.is_brushing

  await page.watch_rect("#floor", _ => take_back_if_moved())
}
