// Where the floor lies in its view as it's enlarged and moved. framing_at_random.tests tries more.
import test_tabs { BrowserTab, css, open_tab, wait }
import ./design { square }
import ./devices { Device, desktop, is_inside, monitor, phone }
import ./floor_view { drag_to_end, enlarge_fully, enlarge_twice, floor, frame, look, open_rows }
import ./sketch { full }
import ./visitor {
  bridges, chosen_tool, dab, grid, heading, link_to, point, saved_design, start_rows, walls,
}

with test_tabs

test "on a first visit, the lotus is in the middle, under the middle of the tools" {
  tab = each(desktop, monitor, phone).open()
  sight = look(tab)
  sight.expect_in_middle(0, 0)
  tools = tab.bounding_box(css(".toolbar"))
  expect (sight.view.x + sight.middle().x).is_near(tools.x + tools.width / 2.0, 2.0)
}

test "a filled courtyard of 9 × 25 keeps E13 in the middle through + and −" {
  tab = each(desktop, phone).open()
  tab.click("Courtyard")
  for (field, length) in [("Width (m)", "5"), ("Depth (m)", "12"), ("Spacing (cm)", "45")] {
    tab.type(field, length)
  }

  tab.click("Fill the courtyard")
  tab.click("Design")
  expect grid(tab) == "9 × 25"
  whole = look(tab)
  whole.expect_in_middle(0, 0)
  for (button, times) in [
    ("Zoom in", 2.0), ("Zoom in", 4.0), ("Zoom out", 2.0), ("Zoom out", 1.0),
  ] {
    tab.click(button)
    sight = look(tab)
    sight.expect_in_middle(0, 0)
    expect (sight.unit() / whole.unit()).is_near(times, 0.01)
    if times <= 2.0 { expect sight.shows(-8, 0) and sight.shows(8, 0) }
  }
}

test "on a phone, a tap on an enlarged 9 × 25 walls the gap under the finger, and its twin" {
  tab = open_rows(phone, 9, 25)
  expect heading(tab) == "One unbroken loop"
  enlarge_twice(tab)
  sight = look(tab)
  tab.finger_down(frame, sight.middle().x + sight.unit(), sight.middle().y)
  tab.finger_up()
  expect tab.count(css("#floor .barrier:is([d='M100 -42V42'], [d='M-100 -42V42'])")) == 2
  expect walls(tab) == 2 and bridges(tab) == 0 and heading(tab) == "3 loops"
}

test "dragging an enlarged 9 × 25 reaches I25 and A1, and paints nothing" {
  set_time_limit(120s)
  device = each(desktop, phone)
  tab = open_rows(device, 9, 25)
  design = saved_design(tab)
  enlarge_twice(tab)
  tab.click("Move")
  expect drag_to_end(tab, -1.0, -1.0, device.has_touch).shows(8, 24)
  expect drag_to_end(tab, 1.0, 1.0, device.has_touch).shows(-8, -24)
  expect saved_design(tab) == design
}

test "an enlarged 3 × 25 shows all its columns, and can't be dragged sideways" {
  tab = open_rows(desktop, 3, 25)
  enlarge_twice(tab)
  tab.click("Move")
  for across in [0.0, -1.0, 1.0] {
    sight = drag_to_end(tab, across, 0.0, by_finger: false)
    sight.expect_in_middle(0, 0)
    expect sight.shows(-2, 0) and sight.shows(2, 0)
  }
}

test "a 25 × 9 keeps M5 in the middle" {
  tab = open_rows(each(desktop, phone), 25, 9)
  look(tab).expect_in_middle(0, 0)
  for _ in 0..2 {
    tab.click("Zoom in")
    look(tab).expect_in_middle(0, 0)
  }
}

test "a floor that was dragged to its edge is centered when the window grows wider than it" {
  tab = open_rows(desktop, 9, 25)
  enlarge_twice(tab)
  tab.click("Move")
  _ = drag_to_end(tab, 1.0, 0.0, by_finger: false)
  tab.resize(1920, 700)
  look(tab).expect_in_middle(0, 0)
}

test "Rotate shows the whole floor again, centered, whether or not the grid's size changes" {
  (counts, rotated) = each(("25 ".repeat(9), "9 × 25"), ("1 3 5 5 5", "5 × 5"))
  tab = each(phone, desktop).open()
  start_rows(tab, counts)
  enlarge_twice(tab)
  tab.scroll_by(frame, 100.0, 100.0)
  expect not is_inside(look(tab).floor, look(tab).view)
  tab.click("Rotate")
  sight = look(tab)
  expect grid(tab) == rotated and is_inside(sight.floor, sight.view)
  sight.expect_in_middle(0, 0)
  expect not tab.overflows_horizontally(css("html"))
}

test "a press of Rotate that changes nothing leaves an enlarged floor where it is" {
  tab = desktop.open()
  enlarge_twice(tab)
  before = look(tab)
  tab.click("Rotate")
  expect look(tab).floor == before.floor
}

test "a 3 × 3 that's enlarged all the way and scrolled to a corner still shows A1" {
  tab = open_rows(desktop, 3, 3)
  enlarge_fully(tab)
  tab.scroll_by(frame, -5000.0, -5000.0)
  sight = look(tab)
  expect sight.view_point(-2.0, -2.0).y <= sight.view.height + 1.0
  expect (sight.floor.height / sight.view.height).is_near(4.0, 0.01)
}

// The reload leaves nothing to undo.
fn open_largest_grid() -> BrowserTab {
  tab = Device(360, 740, has_touch: true).open(address: link_to(full(square(25))))
  tab.reload()
  tab
}

test "on a phone, the floor is pinched and dragged without painting, and then painted where it is" {
  set_time_limit(120s)
  tab = open_largest_grid()
  expect look(tab).enlargement().is_near(1.0, 0.01) and not tab.overflows_horizontally(css("html"))
  expect tab.bounding_box(floor).width.is_near(tab.bounding_box(frame).width, 1.0)
  expect not tab.bounding_box(floor).overlaps(tab.bounding_box(css(".zoomable-buttons")))
  tab.click("Move")
  expect chosen_tool(tab) == "Move" and tab.count(css(".pointer")) == 0
  tab.finger_down(frame, 150.0, 170.0)
  tab.finger_down(frame, 190.0, 170.0, finger: 2)
  tab.finger_move(frame, 110.0, 170.0)
  tab.finger_move(frame, 230.0, 170.0, finger: 2)
  tab.finger_up(finger: 2)
  tab.finger_up()
  expect look(tab).enlargement().is_near(3.0, 0.1)

  before = tab.bounding_box(floor)
  tab.finger_down(frame, 250.0, 250.0)
  for at in [200.0, 150.0] { tab.finger_move(frame, at, at) }
  wait(1s)
  tab.finger_up()
  wait(1s)
  moved = tab.bounding_box(floor)
  expect (before.x - moved.x).is_near(100.0, 2.0) and (before.y - moved.y).is_near(100.0, 2.0)
  expect walls(tab) == 0 and tab.is_disabled("Undo")

  tab.click("Wall")
  tab.finger_down(floor, 500.0, 400.0)
  tab.finger_move(floor, 500.0, 600.0)
  tab.finger_up()
  wait(1s)
  expect walls(tab) == 2 and tab.bounding_box(floor) == moved
  expect tab.count(css("#floor :is([d='M500 358V442'], [d='M500 558V642'])")) == 2
}

test "the buttons enlarge the floor, which two quick taps of a brush don't, and a new grid shows whole" {
  tab = open_largest_grid()
  tab.double_click(floor)
  expect look(tab).enlargement().is_near(1.0, 0.01)
  tab.click("Zoom in")
  expect look(tab).enlargement().is_near(2.0, 0.01)
  dab(tab, 1, 0)
  expect look(tab).enlargement().is_near(2.0, 0.01)
    and tab.count(css("#floor [d='M100 -42V42']")) == 1
  tab.click("Fewer rows")
  expect look(tab).enlargement().is_near(1.0, 0.01)
}

test "Move takes the brush's aim away, and a mouse then drags the floor and paints nothing" {
  tab = open_tab("/")
  tab.click("Zoom in")
  wait(1s)
  point(tab, 1, 0)
  expect tab.count(css(".aim")) == 1
  tab.press("m")
  expect tab.count(css(".aim")) == 0
  before = tab.bounding_box(floor)
  tab.pointer_down()
  point(tab, 1, 2)
  tab.pointer_up()
  expect tab.bounding_box(floor).y > before.y + 50.0 and tab.is_disabled("Undo")
}
