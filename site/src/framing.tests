import test_tabs { BrowserTab, css }
import ./devices { Device, desktop, is_inside, monitor, phone }
import ./floor_view { drag_to_end, enlarge_fully, floor, frame, look }
import ./visitor { bridges, cursor_place, grid, heading, saved_design, start_rows, walls }

with test_tabs

fn open_rows(device: Device, columns: Int, rows: Int) -> BrowserTab {
  tab = device.open()
  start_rows(tab, "{columns} ".repeat(rows))
  tab
}

fn enlarge_twice(tab: BrowserTab) {
  for _ in 0..2 { tab.click("Zoom in") }
}

test "on a first visit, the lotus is in the middle, under the middle of the tools" {
  tab = each(desktop, monitor, phone).open()
  sight = look(tab)
  sight.expect_in_middle(0, 0)
  tools = tab.bounding_box(css(".toolbar"))
  expect (sight.view.x + sight.middle().x).is_near(tools.x + tools.width / 2.0, 2.0)
}

test "a filled courtyard of 9 × 25 keeps E13 in the middle through + and −" {
  tab = each(desktop, phone).open()
  tab.click("Courtyard")
  for (field, length) in [("Width (m)", "5"), ("Depth (m)", "12"), ("Spacing (cm)", "45")] {
    tab.type(field, length)
  }

  tab.click("Fill the courtyard")
  tab.click("Design")
  expect grid(tab) == "9 × 25"
  whole = look(tab)
  whole.expect_in_middle(0, 0)
  for (button, times) in [
    ("Zoom in", 2.0), ("Zoom in", 4.0), ("Zoom out", 2.0), ("Zoom out", 1.0),
  ] {
    tab.click(button)
    sight = look(tab)
    sight.expect_in_middle(0, 0)
    expect (sight.unit() / whole.unit()).is_near(times, 0.01)
    if times <= 2.0 { expect sight.shows(-8, 0) and sight.shows(8, 0) }
  }
}

test "on a phone, a tap on an enlarged 9 × 25 walls the gap under the finger, and its twin" {
  tab = open_rows(phone, 9, 25)
  expect heading(tab) == "One unbroken loop"
  enlarge_twice(tab)
  sight = look(tab)
  tab.finger_down(frame, sight.middle().x + sight.unit(), sight.middle().y)
  tab.finger_up()
  expect tab.count(css("#floor .barrier:is([d='M100 -42V42'], [d='M-100 -42V42'])")) == 2
  expect walls(tab) == 2 and bridges(tab) == 0 and heading(tab) == "3 loops"
}

test "dragging an enlarged 9 × 25 reaches I25 and A1, and paints nothing" {
  set_time_limit(120s)
  device = each(desktop, phone)
  tab = open_rows(device, 9, 25)
  design = saved_design(tab)
  enlarge_twice(tab)
  tab.click("Move")
  expect drag_to_end(tab, -1.0, -1.0, device.has_touch).shows(8, 24)
  expect drag_to_end(tab, 1.0, 1.0, device.has_touch).shows(-8, -24)
  expect saved_design(tab) == design
}

test "the keys' cursor is in view after every key, to A1 and then to I25" {
  set_time_limit(120s)
  tab = open_rows(desktop, 9, 25)
  enlarge_twice(tab)
  view = look(tab).view
  tab.focus(floor)
  for (key, times, place) in [
    ("left", 9, "A13"),
    ("up", 24, "A1"),
    ("right", 16, "I1"),
    ("down", 48, "I25"),
  ] {
    for _ in 0..times {
      tab.press(key)
      expect is_inside(tab.bounding_box(css(".cursor")), view)
    }

    expect cursor_place(tab) == "Dot at {place}"
  }
}

test "an enlarged 3 × 25 shows all its columns, and can't be dragged sideways" {
  tab = open_rows(desktop, 3, 25)
  enlarge_twice(tab)
  tab.click("Move")
  for across in [0.0, -1.0, 1.0] {
    sight = drag_to_end(tab, across, 0.0, by_finger: false)
    sight.expect_in_middle(0, 0)
    expect sight.shows(-2, 0) and sight.shows(2, 0)
  }
}

test "a 25 × 9 keeps M5 in the middle" {
  tab = open_rows(each(desktop, phone), 25, 9)
  look(tab).expect_in_middle(0, 0)
  for _ in 0..2 {
    tab.click("Zoom in")
    look(tab).expect_in_middle(0, 0)
  }
}

test "no lamp is on a dot or a label of a whole 9 × 25 or 25 × 21" {
  (columns, rows) = each((9, 25), (25, 21))
  tab = open_rows(desktop, columns, rows)
  lamps = tab.bounding_boxes(css(".lamp"))
  expect lamps.size == 2
  for box in tab.bounding_boxes(css("#floor :is(.dots, .labels text)")) {
    expect not lamps.any(lamp => lamp.overlaps(box))
  }
}

test "the arrow keys don't move a whole floor" {
  tab = desktop.open()
  for key in ["left", "left", "left", "up", "up"] { tab.press_in(floor, key) }
  expect cursor_place(tab) == "Dot at D4"
  look(tab).expect_in_middle(0, 0)
}

test "a floor that was dragged to its edge is centered when the window grows wider than it" {
  tab = open_rows(desktop, 9, 25)
  enlarge_twice(tab)
  tab.click("Move")
  _ = drag_to_end(tab, 1.0, 0.0, by_finger: false)
  tab.resize(1920, 700)
  look(tab).expect_in_middle(0, 0)
}

test "the wheel pushes the keys' cursor along, so Space paints what can be seen" {
  tab = open_rows(desktop, 9, 25)
  enlarge_twice(tab)
  tab.press_in(floor, "down")
  expect cursor_place(tab) == "Dot at E13"

  // A row is 98.6 pixels high, so the view's top edge is then at row 18.9.
  tab.scroll_by(frame, 0.0, 900.0)
  view = look(tab).view
  expect is_inside(tab.bounding_box(css(".cursor")), view)
  tab.press("space")
  expect cursor_place(tab) == "A wall between E19 and E20"
}

test "two fingers that move the floor paint nothing, though one of them is on it with a brush" {
  tab = open_rows(phone, 9, 25)
  tab.click("Zoom in")
  before = look(tab)
  gap = before.view_point(1.0, 8.0)
  tab.finger_down(frame, 10.0, gap.y)
  tab.finger_down(frame, gap.x, gap.y, finger: 2)
  tab.finger_move(frame, 10.0, gap.y - 100.0)
  tab.finger_move(frame, gap.x, gap.y - 100.0, finger: 2)
  for finger in 1..=2 { tab.finger_up(finger: finger) }
  expect look(tab).floor.y < before.floor.y - 90.0
  expect walls(tab) == 0
}

test "Rotate shows the whole floor again, centered, whether or not the grid's size changes" {
  (counts, rotated) = each(("25 ".repeat(9), "9 × 25"), ("1 3 5 5 5", "5 × 5"))
  tab = each(phone, desktop).open()
  start_rows(tab, counts)
  enlarge_twice(tab)
  tab.scroll_by(frame, 100.0, 100.0)
  expect not is_inside(look(tab).floor, look(tab).view)
  tab.click("Rotate")
  sight = look(tab)
  expect grid(tab) == rotated and is_inside(sight.floor, sight.view)
  sight.expect_in_middle(0, 0)
  expect not tab.overflows_horizontally(css("html"))
}

test "a press of Rotate that changes nothing leaves an enlarged floor where it is" {
  tab = desktop.open()
  enlarge_twice(tab)
  before = look(tab)
  tab.click("Rotate")
  expect look(tab).floor == before.floor
}

test "a 3 × 3 that's enlarged all the way and scrolled to a corner still shows A1" {
  tab = open_rows(desktop, 3, 3)
  enlarge_fully(tab)
  tab.scroll_by(frame, -5000.0, -5000.0)
  sight = look(tab)
  expect sight.view_point(-2.0, -2.0).y <= sight.view.height + 1.0
  expect (sight.floor.height / sight.view.height).is_near(4.0, 0.01)
}
