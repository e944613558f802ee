// A spot that's outside the floor's view, or outside the window, is never painted.
import random { Rng }
import test_tabs { BoundingBox, BrowserTab, css }
import ./design { Grid }
import ./devices {
  Device, WindowPoint, any_device, desktop, hold_at, let_go, middle_of, move_to, overlap,
  scroll_page,
}
import ./floor_view { floor, frame, look, open_any_view }
import ./grid { Spot }
import ./sketch { full }
import ./visitor { link_to, saved_design, start_rows }

with test_tabs

test "a drag from M13 past the edge of an enlarged view rubs out as far as P13, and not R13" {
  set_time_limit(2m)
  tab = desktop.open()
  start_rows(tab, "25 ".repeat(25))
  tab.click("None")
  for _ in 0..2 { tab.click("Zoom in") }
  tab.click("Erase")
  sight = look(tab)
  hold_at(tab, sight.window_point(0, 0))
  move_to(tab, WindowPoint {
    x: sight.view.x + sight.view.width + 300.0,
    y: sight.window_point(0, 0).y,
  })

  let_go(tab)
  design = saved_design(tab)
  for x in 0..=6 by 2 { expect not design.has_dot(Spot { x, y: 0 }) }
  for x in 10..=24 by 2 { expect design.has_dot(Spot { x, y: 0 }) }
}

// Scrolls the page, as far as it goes, so that the window's top cuts through the view or is above
// it.
fn scroll_into_part(tab: BrowserTab, edit rng: Rng) {
  view = look(tab).view
  scroll_page(tab, view.y + view.height * (1.2 * rng.float() - 0.5))
}

// How far a point is from the nearest place on a straight path.
fn distance(point: WindowPoint, from: WindowPoint, to: WindowPoint) -> F64 {
  (dx, dy) = (to.x - from.x, to.y - from.y)
  along =
    (((point.x - from.x) * dx + (point.y - from.y) * dy) / (dx * dx + dy * dy)).clamp(0.0, 1.0)
  (from.x + along * dx - point.x).hypot(from.y + along * dy - point.y)
}

// Half of these are just outside the box, where a brush could still reach something inside. A
// test's pointer can't leave the window.
fn any_point_about(box: BoundingBox, device: Device, edit rng: Rng) -> WindowPoint {
  spread = if rng.chance(0.5) { 4.0 } else { 300.0 }
  x = box.x + [-spread, box.width * rng.float(), box.width + spread][rng.below(3)]
  y = box.y + [-spread, box.height * rng.float(), box.height + spread][rng.below(3)]
  WindowPoint { x: x.clamp(1.0, F64(device.width - 1)), y: y.clamp(1.0, F64(device.height - 1)) }
}

test "in any window, a drag rubs out the dots in sight that it passes over, and none out of sight" {
  set_time_limit(3m)
  var rng = random.new(each(0..10))
  device = any_device(edit rng)
  tab = open_any_view(device, edit rng)
  tab.press("e")
  design = saved_design(tab)
  for _ in 0..4 {
    scroll_into_part(tab, edit rng)
    sight = look(tab)
    seen = overlap(sight.view, device.box())
    var path = [middle_of(overlap(seen, sight.floor))].list()
    hold_at(tab, path[0])
    for _ in 0..5 {
      next = any_point_about(seen, device, edit rng)
      if path.last() == next { continue }
      move_to(tab, next)
      path.push(next)
    }

    let_go(tab)
    after = saved_design(tab)
    for dot in design.dots() {
      at = sight.window_point(dot.x, dot.y)
      if not at.is_in(overlap(seen, seen, margin: -1.0)) { expect after.has_dot(dot) }
      is_passed = any i in 1..path.size { distance(at, path[i - 1], path[i]) < 0.4 * sight.unit() }
      if is_passed and at.is_in(overlap(seen, seen, margin: sight.unit())) {
        expect not after.has_dot(dot)
      }
    }

    tab.press("ctrl+z")
  }
}

test "a drag that runs along the outside of the view paints nothing inside it" {
  tab = desktop.open(address: link_to(full(Grid { columns: 25, rows: 25 })))
  for _ in 0..2 { tab.click("Zoom in") }
  tab.click("Erase")

  // This leaves column Q just inside the view's right edge.
  whole = look(tab)
  tab.scroll_by(frame, whole.window_point(8, 0).x + 4.0 - whole.view.x - whole.view.width, 0.0)
  sight = look(tab)
  expect sight.shows(8, 0)
  hold_at(tab, sight.window_point(8, 0))
  for y in [0, 4] {
    at = sight.window_point(8, y)
    move_to(tab, WindowPoint { x: at.x + sight.unit() / 2.0, y: at.y })
  }

  move_to(tab, sight.window_point(8, 4))
  let_go(tab)
  expect [0, 2, 4].map(y => saved_design(tab).has_dot(Spot { x: 8, y })) == [false, true, false]
}

test "neither a drag nor a key paints under a message" {
  tab = Device(390, 500).open(address: link_to(full(Grid { columns: 9, rows: 9 })))
  tab.click("Copy link")
  tab.focus(floor)
  scroll_page(tab, -5000.0)
  sight = look(tab)
  message = tab.bounding_box(css(".toast"))
  expect sight.window_point(0, 6).is_in(message) and not sight.window_point(0, 0).is_in(message)
  if each("drag", "key") == "drag" {
    tab.press("e")
    hold_at(tab, sight.window_point(0, 0))
    move_to(tab, sight.window_point(0, 6))
    let_go(tab)
  } else {
    for steps in [1, 6] {
      for _ in 0..steps { tab.press("down") }
      tab.press("space")
    }
  }

  design = saved_design(tab)
  expect not design.has_dot(Spot { x: 0, y: 0 }) and design.has_dot(Spot { x: 0, y: 6 })
}
