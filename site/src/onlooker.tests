// What tests of the view share: the ways to move the floor, and to find it on the screen.
import random { Rng }
import test_tabs { BoundingBox, BrowserTab, css, open_blank_tab, wait }
import ./brush { Position }
import ./curve { scale }

pub const floor = css("#floor")
pub const frame = css(".zoomable-frame")
pub const whole_page = css("html")

pub table Device | width: Int | height: Int | has_touch: Bool {
  desktop        | 1280       | 800         | false
  monitor        | 1920       | 1000        | false
  phone          | 390        | 800         | true
}

pub fn open_on(device: Device, address: Str = "/") -> BrowserTab {
  open_window(device.width, device.height, has_touch: device.has_touch, address: address)
}

pub fn open_window(
  width: Int,
  height: Int,
  has_touch: Bool = false,
  address: Str = "/",
) -> BrowserTab {
  tab = open_blank_tab()
  if has_touch { tab.add_touch_screen() }
  tab.resize(width, height)
  tab.visit(address)
  tab
}

pub data Screen { width: Int, height: Int, has_touch: Bool }

// A phone either way up, a tablet, a laptop or a monitor, from 320 × 300 up.
pub fn any_screen(edit rng: Rng) -> Screen {
  (width, height) = match rng.below(4) {
    0 => (320 + rng.below(200), 300 + rng.below(700))
    1 => (520 + rng.below(301), 300 + rng.below(1000))
    2 => (821 + rng.below(200), 300 + rng.below(300))
    else => (821 + rng.below(1200), 300 + rng.below(900))
  }

  Screen { width, height, has_touch: rng.chance(0.5) }
}

pub fn Screen.open(self, address: Str = "/") -> BrowserTab {
  open_window(@width, @height, has_touch: @has_touch, address: address)
}

pub fn Screen.box(self) -> BoundingBox {
  BoundingBox { x: 0.0, y: 0.0, width: F64(@width), height: F64(@height) }
}

// A place in the window, which stays where it is whatever the page does.
pub data Point { x: F64, y: F64 }

pub fn Point.is_in(self, box: BoundingBox) -> Bool {
  box.x <= @x <= box.x + box.width and box.y <= @y <= box.y + box.height
}

pub fn middle_of(box: BoundingBox) -> Point {
  Point { x: box.x + box.width / 2.0, y: box.y + box.height / 2.0 }
}

// A step needs a target, and only a dialog can be one while it's open.
fn on_top(tab: BrowserTab, at: Point) -> (Text, F64, F64) {
  target = if tab.count(css("dialog")) > 0 { css("dialog") } else { whole_page }
  box = tab.bounding_box(target)
  (target, at.x - box.x, at.y - box.y)
}

// Moves the mouse, or the finger that's down.
pub fn move_to(tab: BrowserTab, to: Point, by_finger: Bool = false) {
  (target, x, y) = on_top(tab, to)
  if by_finger { tab.finger_move(target, x, y) } else { tab.point_at(target, x, y) }
}

pub fn hold_at(tab: BrowserTab, at: Point, by_finger: Bool = false) {
  (target, x, y) = on_top(tab, at)
  if by_finger { return tab.finger_down(target, x, y) }
  tab.point_at(target, x, y)
  tab.pointer_down()
}

pub fn let_go(tab: BrowserTab, by_finger: Bool = false) {
  if by_finger { tab.finger_up() } else { tab.pointer_up() }
}

// Clicks or taps whatever is there.
pub fn press_at(tab: BrowserTab, at: Point, by_finger: Bool) {
  hold_at(tab, at, by_finger: by_finger)
  let_go(tab, by_finger: by_finger)
}

// Turns the wheel at the window's left edge, where there's nothing to scroll but the page.
pub fn scroll_page(tab: BrowserTab, down: F64) {
  move_to(tab, Point { x: 2.0, y: 150.0 })
  tab.scroll_by(whole_page, 0.0, down)
  wait(1s)
}

// A place in the view, from its top left corner.
pub data Pixel { x: F64, y: F64 }

// The view and the floor as the browser has drawn them. `corner` is how far the floor reaches from
// its middle, in a Spot's units.
pub data Sight { view: BoundingBox, floor: BoundingBox, corner: Position }

// Waits for the floor to come to rest.
pub fn look(tab: BrowserTab) -> Sight {
  wait(1s)
  view_box = tab.attribute(floor, "viewBox") else panic("the floor has no viewBox")
  edges = view_box.words().list().filter_map(word => word.to_float())
  Sight {
    view: tab.bounding_box(frame),
    floor: tab.bounding_box(floor),
    corner: Position { x: -edges[0] / F64(scale), y: -edges[1] / F64(scale) },
  }
}

pub fn Sight.middle(self) -> Pixel { Pixel { x: @view.width / 2.0, y: @view.height / 2.0 } }

// How many pixels one of a Spot's units takes.
pub fn Sight.unit(self) -> F64 { @floor.width / (2.0 * @corner.x) }

pub fn Sight.pixel_of(self, x: F64, y: F64) -> Pixel {
  Pixel {
    x: @floor.x - @view.x + (@corner.x + x) * @unit(),
    y: @floor.y - @view.y + (@corner.y + y) * @unit(),
  }
}

pub fn Sight.point_of(self, x: Int, y: Int) -> Point {
  at = @pixel_of(F64(x), F64(y))
  Point { x: @view.x + at.x, y: @view.y + at.y }
}

pub fn Sight.shows(self, x: Int, y: Int) -> Bool {
  at = @pixel_of(F64(x), F64(y))
  0.0 <= at.x <= @view.width and 0.0 <= at.y <= @view.height
}

pub fn Sight.expect_in_middle(self, x: Int, y: Int) {
  at = @pixel_of(F64(x), F64(y))
  expect at.x.is_near(@middle().x, 2.0)
  expect at.y.is_near(@middle().y, 2.0)
}

pub fn is_inside(box: BoundingBox, outer: BoundingBox) -> Bool {
  box.x >= outer.x - 0.5
    and box.y >= outer.y - 0.5
    and box.x + box.width <= outer.x + outer.width + 0.5
    and box.y + box.height <= outer.y + outer.height + 0.5
}

pub fn enlarge_fully(tab: BrowserTab) {
  for _ in 0..4 { tab.press_in(frame, "+") }
}

// The hand stops before it lets go, so the floor doesn't coast.
pub fn drag(tab: BrowserTab, from: Pixel, to: Pixel, by_finger: Bool) {
  if by_finger {
    tab.finger_down(frame, from.x, from.y)
    tab.finger_move(frame, to.x, to.y)
    wait(500ms)
    tab.finger_up()
  } else {
    tab.point_at(frame, from.x, from.y)
    tab.pointer_down()
    tab.point_at(frame, to.x, to.y)
    wait(500ms)
    tab.pointer_up()
  }
}

// One finger rests while the other slides away from it or toward it, so what's under the first has
// no reason to move.
pub fn pinch(tab: BrowserTab, resting: Pixel, from: Pixel, times: F64) {
  tab.finger_down(frame, resting.x, resting.y)
  tab.finger_down(frame, from.x, from.y, finger: 2)
  (dx, dy) = (from.x - resting.x, from.y - resting.y)
  tab.finger_move(frame, resting.x + times * dx, resting.y + times * dy, finger: 2)
  wait(500ms)
  tab.finger_up(finger: 2)
  tab.finger_up()
}

// Drags as far as the floor goes. Each of `across` and `down` is -1, 0 or 1.
pub fn drag_to_end(tab: BrowserTab, across: F64, down: F64, by_finger: Bool) -> Sight {
  var sight = look(tab)
  (x, y) = (sight.middle().x, sight.middle().y)
  (dx, dy) = (across * (x - 5.0), down * (y - 5.0))
  loop {
    drag(tab, Pixel { x: x - dx, y: y - dy }, Pixel { x: x + dx, y: y + dy }, by_finger)
    before = replace(edit sight, look(tab))
    if (sight.floor.x - before.floor.x).hypot(sight.floor.y - before.floor.y) < 0.5 { return sight }
  }
}
