// Helpers that find the floor in its view as the browser has drawn it, and move it about.
import random { Rng }
import test_tabs { BoundingBox, BrowserTab, css, wait }
import ./curve { units_per_spot }
import ./design { Grid, GridSize }
import ./devices { Device, WindowPoint, middle_of }
import ./grid { Position }
import ./sketch { full }
import ./visitor { link_to, start_rows }

pub const floor = css("#floor")
pub const frame = css(".zoomable-frame")
pub const ring = css(".cursor")

// In pixels from the top left corner of the floor's view.
pub data ViewPoint { x: F64, y: F64 }

// The view and the floor as the browser has drawn them. `corner` is how far the floor reaches from
// its middle, in a Spot's units.
pub data Sight { view: BoundingBox, floor: BoundingBox, corner: Position }

// Waits for the floor to come to rest.
pub fn look(tab: BrowserTab) -> Sight {
  wait(1s)
  view_box = tab.attribute(floor, "viewBox") else panic("the floor has no viewBox")
  edges = view_box.words().list().filter_map(word => word.to_float())
  Sight {
    view: tab.bounding_box(frame),
    floor: tab.bounding_box(floor),
    corner: Position { x: -edges[0] / F64(units_per_spot), y: -edges[1] / F64(units_per_spot) },
  }
}

pub fn Sight.middle(self) -> ViewPoint { ViewPoint { x: @view.width / 2.0, y: @view.height / 2.0 } }

// How many pixels one of a Spot's units takes.
pub fn Sight.unit(self) -> F64 { @floor.width / (2.0 * @corner.x) }

// At 1, the whole floor just fits its view.
pub fn Sight.enlargement(self) -> F64 {
  max(@floor.width / @view.width, @floor.height / @view.height)
}

pub fn Sight.view_point(self, x: F64, y: F64) -> ViewPoint {
  ViewPoint {
    x: @floor.x - @view.x + (@corner.x + x) * @unit(),
    y: @floor.y - @view.y + (@corner.y + y) * @unit(),
  }
}

pub fn Sight.window_point(self, x: Int, y: Int) -> WindowPoint {
  at = @view_point(F64(x), F64(y))
  WindowPoint { x: @view.x + at.x, y: @view.y + at.y }
}

pub fn Sight.shows(self, x: Int, y: Int) -> Bool {
  at = @view_point(F64(x), F64(y))
  0.0 <= at.x <= @view.width and 0.0 <= at.y <= @view.height
}

pub fn Sight.expect_in_middle(self, x: Int, y: Int) {
  at = @view_point(F64(x), F64(y))
  expect at.x.is_near(@middle().x, 2.0)
  expect at.y.is_near(@middle().y, 2.0)
}

// The view's very edge counts, to the nearest pixel.
pub fn Sight.expect_in_view(self, at: ViewPoint) {
  expect -0.5 <= at.x <= @view.width + 0.5
  expect -0.5 <= at.y <= @view.height + 0.5
}

// The view of a small grid can be too small for the whole ring, so this looks for its middle.
pub fn expect_cursor_in_view(tab: BrowserTab, sight: Sight) {
  middle = middle_of(tab.bounding_box(ring))
  sight.expect_in_view(ViewPoint { x: middle.x - sight.view.x, y: middle.y - sight.view.y })
}

pub fn open_rows(device: Device, columns: Int, rows: Int) -> BrowserTab {
  tab = device.open()
  start_rows(tab, "{columns} ".repeat(rows))
  tab
}

// A full grid of any size, enlarged up to four times and moved about.
pub fn open_any_view(device: Device, edit rng: Rng) -> BrowserTab {
  grid = Grid { columns: GridSize(3 + rng.below(13)), rows: GridSize(3 + rng.below(13)) }
  tab = device.open(address: link_to(full(grid)))
  tab.set_frame_rate(10)
  for _ in 0..rng.below(3) { tab.press_in(frame, "+") }
  tab.scroll_by(frame, 200.0 * rng.float() - 100.0, 200.0 * rng.float() - 100.0)
  tab
}

pub fn enlarge_twice(tab: BrowserTab) {
  for _ in 0..2 { tab.click("Zoom in") }
}

pub fn enlarge_fully(tab: BrowserTab) {
  for _ in 0..4 { tab.press_in(frame, "+") }
}

// The hand stops before it lets go, so the floor doesn't coast.
pub fn drag(tab: BrowserTab, from: ViewPoint, to: ViewPoint, by_finger: Bool) {
  if by_finger {
    tab.finger_down(frame, from.x, from.y)
    tab.finger_move(frame, to.x, to.y)
    wait(500ms)
    tab.finger_up()
  } else {
    tab.point_at(frame, from.x, from.y)
    tab.pointer_down()
    tab.point_at(frame, to.x, to.y)
    wait(500ms)
    tab.pointer_up()
  }
}

// One finger rests while the other slides away from it or toward it, so what's under the first has
// no reason to move.
pub fn pinch(tab: BrowserTab, resting: ViewPoint, from: ViewPoint, times: F64) {
  tab.finger_down(frame, resting.x, resting.y)
  tab.finger_down(frame, from.x, from.y, finger: 2)
  (dx, dy) = (from.x - resting.x, from.y - resting.y)
  tab.finger_move(frame, resting.x + times * dx, resting.y + times * dy, finger: 2)
  wait(500ms)
  tab.finger_up(finger: 2)
  tab.finger_up()
}

// Drags as far as the floor goes. Each of `across` and `down` is -1, 0 or 1.
pub fn drag_to_end(tab: BrowserTab, across: F64, down: F64, by_finger: Bool) -> Sight {
  var sight = look(tab)
  (x, y) = (sight.middle().x, sight.middle().y)
  (dx, dy) = (across * (x - 5.0), down * (y - 5.0))
  loop {
    drag(tab, ViewPoint { x: x - dx, y: y - dy }, ViewPoint { x: x + dx, y: y + dy }, by_finger)
    before = replace(edit sight, look(tab))
    if (sight.floor.x - before.floor.x).hypot(sight.floor.y - before.floor.y) < 0.5 { return sight }
  }
}
