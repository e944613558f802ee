// In any window, the floor is large enough to paint and to follow, and nothing hides it.
import random
import test_tabs { BrowserTab, css }
import ./devices { Device, any_device, any_tall_device, desktop, is_inside, resize_to, whole_page }
import ./floor_view { floor, frame, open_rows }
import ./sketch { any_full_design }
import ./visitor { heading, link_to }

with test_tabs

// How large the floor is in Design, or the picture in Guide, whichever is smaller.
fn least_across(tab: BrowserTab) -> F64 {
  tab.click("Guide")
  picture = tab.bounding_box(css("#guide"))
  tab.click("Design")
  min(picture.width, tab.bounding_box(floor).width)
}

test "a phone that's held sideways has a floor that can be painted" {
  set_time_limit(2m)
  (width, height, least) = each((844, 300, 200.0), (915, 330, 200.0), (844, 390, 260.0))
  tab = Device(width, height, has_touch: true).open()
  expect least_across(tab) >= least
  tab.finger_down(floor, -100.0, -200.0)
  tab.finger_up()
  expect heading(tab) == "3 loops"
}

test "in any window, a square grid is at least 200 across, and the page doesn't scroll sideways" {
  set_time_limit(3m)
  has_touch = each(true, false)
  var rng = random.new(Int(has_touch))
  tab = Device(320, 300, has_touch: has_touch).open()

  // Move has the longest hint.
  tab.click("Move")
  corners = [(320, 300), (820, 300), (821, 300), (821, 500), (821, 501), (2000, 300)]
  drawn = List.filled_by(20, _ => any_device(edit rng)).map(it => (it.width, it.height))
  for (width, height) in drawn + corners {
    tab.resize(width, height)
    for (screen, picture) in [("Guide", css("#guide")), ("Design", floor)] {
      tab.click(screen)
      box = tab.bounding_box(picture)
      expect 200.0 <= box.width and box.height <= F64(height)
      expect not tab.overflows_horizontally(whole_page)
    }

    view = tab.bounding_box(frame)
    for box in tab.bounding_boxes(css(".lamp, .stage button")) { expect not box.overlaps(view) }
  }
}

test "in the shortest windows, every button can be brought into sight" {
  set_time_limit(2m)
  device = Device(each(320, 844), 300, has_touch: true)
  tab = device.open()
  for stage in ["Design", "Guide"] {
    tab.click(stage)
    for text in tab.texts(css("main button")).filter(text => not text.is_empty()) {
      button = css("main button", text: text)
      tab.hover(button)
      expect is_inside(tab.bounding_box(button), device.box())
    }
  }
}

test "an upright phone or a laptop gives the floor all the room that it has" {
  (width, height, least) =
    each((320, 568, 304.0), (390, 800, 374.0), (1280, 800, 640.0), (1366, 650, 490.0))

  expect least_across(Device(width, height, has_touch: width < height).open()) >= least
}

test "no lamp is on a dot or a label of a whole 9 × 25 or 25 × 21" {
  (columns, rows) = each((9, 25), (25, 21))
  tab = open_rows(desktop, columns, rows)
  lamps = tab.bounding_boxes(css(".lamp"))
  expect lamps.size == 2
  for box in tab.bounding_boxes(css("#floor :is(.dots, .labels text)")) {
    expect not lamps.any(lamp => lamp.overlaps(box))
  }
}

// A dot or a label can be brought to any part of the view, so all of it has to be clear.
test "no lamp or button is on the view, in any window" {
  set_time_limit(2m)
  var rng = random.new(0)
  design = any_full_design(edit rng)
  tab = any_tall_device(edit rng).open(address: link_to(design))
  for _ in 0..60 {
    view = tab.bounding_box(frame)
    for box in tab.bounding_boxes(css(".lamp, button")) { expect not box.overlaps(view) }
    resize_to(tab, any_tall_device(edit rng))
  }
}
