// Helpers that open the page in a window of any size, and work the mouse or a finger in it.
import random { Rng }
import test_tabs { BoundingBox, BrowserTab, css, open_blank_tab, wait }

pub const whole_page = css("html")

// The size is the window's, in pixels.
pub data Device { width: Int, height: Int, has_touch: Bool }

pub fn Device.new(width: Int, height: Int, has_touch: Bool = false) -> Device {
  Device { width, height, has_touch }
}

pub const desktop = Device(1280, 800)
pub const monitor = Device(1920, 1000)
pub const phone = Device(390, 800, has_touch: true)

// A phone either way up, a tablet, a laptop or a monitor, from 320 × 300 up.
pub fn any_device(edit rng: Rng) -> Device {
  (width, height) = match rng.below(4) {
    0 => (320 + rng.below(200), 300 + rng.below(700))
    1 => (520 + rng.below(301), 300 + rng.below(1000))
    2 => (821 + rng.below(200), 300 + rng.below(300))
    else => (821 + rng.below(1200), 300 + rng.below(900))
  }

  Device(width, height, has_touch: rng.chance(0.5))
}

// A touch screen of any width, and so tall that the floor's view is never below its bottom edge.
pub fn any_tall_device(edit rng: Rng) -> Device {
  (width, height) = match rng.below(4) {
    0 => (320 + rng.below(500), 760 + rng.below(500))
    1 => (821 + rng.below(280), 360 + rng.below(1000))
    else => (1101 + rng.below(1000), 500 + rng.below(900))
  }

  Device(width, height, has_touch: true)
}

pub fn Device.open(self, address: Str = "/") -> BrowserTab {
  tab = open_blank_tab()
  if @has_touch { tab.add_touch_screen() }
  resize_to(tab, self)
  tab.visit(address)
  tab
}

pub fn resize_to(tab: BrowserTab, device: Device) { tab.resize(device.width, device.height) }

pub fn Device.box(self) -> BoundingBox {
  BoundingBox { x: 0.0, y: 0.0, width: F64(@width), height: F64(@height) }
}

// In pixels from the window's top left corner, so it stays where it is whatever the page does.
pub data WindowPoint { x: F64, y: F64 }

pub fn WindowPoint.is_in(self, box: BoundingBox) -> Bool {
  box.x <= @x <= box.x + box.width and box.y <= @y <= box.y + box.height
}

pub fn middle_of(box: BoundingBox) -> WindowPoint {
  WindowPoint { x: box.x + box.width / 2.0, y: box.y + box.height / 2.0 }
}

// A step needs a target, and only a dialog can be one while it's open.
fn on_top(tab: BrowserTab, at: WindowPoint) -> (Text, F64, F64) {
  target = if tab.count(css("dialog")) > 0 { css("dialog") } else { whole_page }
  box = tab.bounding_box(target)
  (target, at.x - box.x, at.y - box.y)
}

// Moves the mouse, or the finger that's down.
pub fn move_to(tab: BrowserTab, to: WindowPoint, by_finger: Bool = false) {
  (target, x, y) = on_top(tab, to)
  if by_finger { tab.finger_move(target, x, y) } else { tab.point_at(target, x, y) }
}

pub fn hold_at(tab: BrowserTab, at: WindowPoint, by_finger: Bool = false) {
  (target, x, y) = on_top(tab, at)
  if by_finger { return tab.finger_down(target, x, y) }
  tab.point_at(target, x, y)
  tab.pointer_down()
}

pub fn let_go(tab: BrowserTab, by_finger: Bool = false) {
  if by_finger { tab.finger_up() } else { tab.pointer_up() }
}

// Clicks or taps whatever is there.
pub fn press_at(tab: BrowserTab, at: WindowPoint, by_finger: Bool) {
  hold_at(tab, at, by_finger: by_finger)
  let_go(tab, by_finger: by_finger)
}

// Turns the wheel at the window's left edge, where there's nothing to scroll but the page.
pub fn scroll_page(tab: BrowserTab, down: F64) {
  move_to(tab, WindowPoint { x: 2.0, y: 150.0 })
  tab.scroll_by(whole_page, 0.0, down)
  wait(1s)
}

pub fn is_inside(box: BoundingBox, outer: BoundingBox) -> Bool {
  box.x >= outer.x - 0.5
    and box.y >= outer.y - 0.5
    and box.x + box.width <= outer.x + outer.width + 0.5
    and box.y + box.height <= outer.y + outer.height + 0.5
}

// What two boxes have in common, less a margin all round.
pub fn overlap(a: BoundingBox, b: BoundingBox, margin: F64 = 0.0) -> BoundingBox {
  (x, y) = (max(a.x, b.x) + margin, max(a.y, b.y) + margin)
  (right, bottom) = (min(a.x + a.width, b.x + b.width), min(a.y + a.height, b.y + b.height))
  BoundingBox { x, y, width: right - margin - x, height: bottom - margin - y }
}

// Scrolls by `down` from a place where the button can be seen, unless that loses sight of it.
pub fn scroll_about(tab: BrowserTab, button: Str, down: F64, device: Device) {
  tab.scroll_by(button, 0.0, down)
  wait(1s)
  at = middle_of(tab.bounding_box(button))
  if not (at.is_in(device.box()) and at.is_in(tab.bounding_box(css(".panel")))) {
    tab.hover(button)
  }
}
