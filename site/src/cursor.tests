// The keys move a cursor over the floor and paint under it. It always stays in sight.
import random
import test_tabs { BrowserTab, open_tab, wait }
import ./design { Grid, GridSize }
import ./devices {
  Device, any_device, any_tall_device, desktop, is_inside, middle_of, overlap, resize_to,
  scroll_page,
}
import ./floor_view {
  enlarge_fully, enlarge_twice, expect_cursor_in_view, floor, frame, look, open_any_view, open_rows,
  ring,
}
import ./sketch { full }
import ./visitor { counts, cursor_place, heading, link_to, saved_design, start_rows }

with test_tabs

test "the keys reach a dot and a gap, and say what's there" {
  tab = open_tab("/")
  tab.press_in(floor, "right")
  expect cursor_place(tab) == "Dot at E5"
  tab.press("right")
  expect cursor_place(tab) == "Crossing between E5 and F5"
  for expected in ["A wall", "A bridge", "Crossing"] {
    tab.press("space")
    expect cursor_place(tab) == "{expected} between E5 and F5"
  }

  for _ in 0..9 { tab.press("right") }
  tab.press("enter")
  expect cursor_place(tab) == "No dot at I5" and counts(tab) == "37 dots · 148 segments"
}

test "a right click, an arrow with Ctrl and Space between four dots all do nothing" {
  tab = open_tab("/")
  tab.click("Erase")

  // E5 is in the middle of the floor.
  tab.right_click(floor)
  tab.focus(floor)
  for key in ["right", "ctrl+right"] {
    tab.press(key)
    expect cursor_place(tab) == "Dot at E5"
  }

  for key in ["right", "down"] { tab.press(key) }
  expect cursor_place(tab) == "Nothing goes here"
  tab.press("space")
  expect counts(tab).starts_with("41 dots")
    and heading(tab) == "7 loops"
    and tab.is_disabled("Undo")
}

test "the arrow keys don't move a whole floor" {
  tab = desktop.open()
  for key in ["left", "left", "left", "up", "up"] { tab.press_in(floor, key) }
  expect cursor_place(tab) == "Dot at D4"
  look(tab).expect_in_middle(0, 0)
}

test "the keys' cursor stays in sight on an enlarged floor" {
  tab = open_tab("/")
  for _ in 0..2 { tab.click("Zoom in") }
  for key in ["left", "up"] {
    for _ in 0..9 { tab.press_in(floor, key) }
    wait(1s)
    expect tab.bounding_box(ring).overlaps(tab.bounding_box(frame))
  }

  expect cursor_place(tab) == "No dot at A1" and look(tab).enlargement().is_near(4.0, 0.01)
}

test "the keys' cursor is in view after every key, to A1 and then to I25" {
  set_time_limit(120s)
  tab = open_rows(desktop, 9, 25)
  enlarge_twice(tab)
  view = look(tab).view
  tab.focus(floor)
  for (key, times, place) in [
    ("left", 9, "A13"),
    ("up", 24, "A1"),
    ("right", 16, "I1"),
    ("down", 48, "I25"),
  ] {
    for _ in 0..times {
      tab.press(key)
      expect is_inside(tab.bounding_box(ring), view)
    }

    expect cursor_place(tab) == "Dot at {place}"
  }
}

test "the wheel pushes the keys' cursor along, so Space paints what can be seen" {
  tab = open_rows(desktop, 9, 25)
  enlarge_twice(tab)
  tab.press_in(floor, "down")
  expect cursor_place(tab) == "Dot at E13"

  // A row is 98.6 pixels high, so the view's top edge is then at row 18.9.
  tab.scroll_by(frame, 0.0, 900.0)
  view = look(tab).view
  expect is_inside(tab.bounding_box(ring), view)
  tab.press("space")
  expect cursor_place(tab) == "A wall between E19 and E20"
}

// The corners are as far from the grid as the view can get.
test "enlarged all the way, each corner of the floor shows its dot, and the keys' cursor" {
  set_time_limit(2m)
  var rng = random.new(each(0..8))
  grid = Grid { columns: GridSize(3 + rng.below(7)), rows: GridSize(3 + rng.below(7)) }
  tab = any_tall_device(edit rng).open(address: link_to(full(grid)))
  enlarge_fully(tab)
  tab.press_in(floor, "down")
  for (x, y) in [(-1.0, -1.0), (1.0, -1.0), (1.0, 1.0), (-1.0, 1.0)] {
    tab.scroll_by(frame, 20000.0 * x, 20000.0 * y)
    sight = look(tab)
    sight.expect_in_view(sight.view_point(x * F64(grid.columns - 1), y * F64(grid.rows - 1)))
    expect_cursor_in_view(tab, sight)
    resize_to(tab, any_tall_device(edit rng))
  }
}

test "the up arrow keeps the cursor in the window, and Space first brings back one that's not" {
  set_time_limit(2m)
  device = Device(800, 600)
  tab = device.open()
  start_rows(tab, "9 ".repeat(9))
  tab.click("None")
  tab.focus(floor)
  scroll_page(tab, -5000.0)
  scroll_page(tab, 250.0)
  for _ in 0..10 { tab.press("up") }
  expect cursor_place(tab) == "Dot at E1"
  expect is_inside(tab.bounding_box(ring), device.box())

  scroll_page(tab, 100.0)
  expect not tab.bounding_box(ring).overlaps(device.box())
  tab.press("space")
  expect is_inside(tab.bounding_box(ring), device.box()) and counts(tab).starts_with("81 dots")
  tab.press("space")
  expect cursor_place(tab) == "No dot at E1" and counts(tab).starts_with("80 dots")
}

// The view of a small grid can be too small for the whole ring.
fn is_cursor_in_window(tab: BrowserTab, device: Device) -> Bool {
  (view, box) = (look(tab).view, tab.bounding_box(ring))
  middle_of(box).is_in(overlap(view, device.box(), margin: -1.0))
    and is_inside(overlap(box, view), device.box())
}

test "in any window, each arrow shows the cursor, and a key only paints where it could be seen" {
  set_time_limit(3m)
  var rng = random.new(each(0..8))
  device = any_device(edit rng)
  tab = open_any_view(device, edit rng)
  for key in ["up", "left", "down", "right"] {
    for _ in 0..2 {
      scroll_page(tab, 1000.0 * rng.float() - 400.0)
      for _ in 0..=rng.below(8) { tab.press_in(floor, key) }
      expect is_cursor_in_window(tab, device)
    }

    scroll_page(tab, 1000.0 * rng.float() - 400.0)
    (before, was_seen) = (saved_design(tab), is_cursor_in_window(tab, device))
    can_paint = cursor_place(tab) != "Nothing goes here"
    paint_key = if rng.chance(0.5) { "space" } else { "enter" }
    tab.press(paint_key)
    expect is_cursor_in_window(tab, device)
      and (saved_design(tab) != before) == (was_seen and can_paint)
    if not was_seen {
      tab.press(paint_key)
      expect (saved_design(tab) != before) == can_paint
    }
  }
}

test "an arrow at the grid's edge brings the cursor back too, and a held Space only brings it back" {
  device = Device(800, 600)
  tab = device.open()
  for _ in 0..10 { tab.press_in(floor, "up") }
  key = each("up", "space")
  scroll_page(tab, 400.0)
  expect not is_cursor_in_window(tab, device)
  tab.key_down(key)
  tab.key_repeat(key)
  tab.key_up(key)
  expect is_cursor_in_window(tab, device) and tab.is_disabled("Undo")
}
