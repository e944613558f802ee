// A spot that's outside the floor's view, or outside the window, is never painted.
import test_tabs { css }
import ./grid { Spot }
import ./onlooker {
  Point, Screen, floor, hold_at, is_inside, let_go, look, move_to, open_on, scroll_page,
}
import ./visitor { counts, saved_design, start_rows }

with test_tabs

const cursor = css(".cursor")

test "the up arrow keeps the cursor in the window, and Space first brings back one that's not" {
  set_time_limit(2m)
  screen = Screen { width: 800, height: 600, has_touch: false }
  tab = screen.open()
  start_rows(tab, "9 ".repeat(9))
  tab.click("None")
  tab.focus(floor)
  scroll_page(tab, -5000.0)
  scroll_page(tab, 250.0)
  for _ in 0..10 { tab.press("up") }
  expect tab.texts(css("#cursor-place")) == ["Dot at E1"]
  expect is_inside(tab.bounding_box(cursor), screen.box())

  scroll_page(tab, 100.0)
  expect not tab.bounding_box(cursor).overlaps(screen.box())
  tab.press("space")
  expect is_inside(tab.bounding_box(cursor), screen.box()) and counts(tab).starts_with("81 dots")
  tab.press("space")
  expect tab.texts(css("#cursor-place")) == ["No dot at E1"] and counts(tab).starts_with("80 dots")
}

test "a drag from M13 past the edge of an enlarged view rubs out as far as P13, and not R13" {
  set_time_limit(2m)
  tab = open_on(:desktop)
  start_rows(tab, "25 ".repeat(25))
  tab.click("None")
  for _ in 0..2 { tab.click("Zoom in") }
  tab.click("Erase")
  sight = look(tab)
  hold_at(tab, sight.point_of(0, 0))
  move_to(tab, Point { x: sight.view.x + sight.view.width + 300.0, y: sight.point_of(0, 0).y })
  let_go(tab)
  design = saved_design(tab)
  for x in 0..=6 by 2 { expect not design.has_dot(Spot { x, y: 0 }) }
  for x in 10..=24 by 2 { expect design.has_dot(Spot { x, y: 0 }) }
}
