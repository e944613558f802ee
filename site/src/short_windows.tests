// The floor has to be large enough to paint and to follow, even on a phone that's held sideways.
import random
import test_tabs { BrowserTab, css }
import ./onlooker { Screen, any_screen, floor, frame, is_inside, open_window, whole_page }
import ./visitor { heading }

with test_tabs

// How large the floor is in Design, or the picture in Guide, whichever is smaller.
fn least_across(tab: BrowserTab) -> F64 {
  tab.click("Guide")
  picture = tab.bounding_box(css("#guide"))
  tab.click("Design")
  min(picture.width, tab.bounding_box(floor).width)
}

test "a phone that's held sideways has a floor that can be painted" {
  set_time_limit(2m)
  (width, height, least) = each((844, 300, 200.0), (915, 330, 200.0), (844, 390, 260.0))
  tab = open_window(width, height, has_touch: true)
  expect least_across(tab) >= least
  tab.finger_down(floor, -100.0, -200.0)
  tab.finger_up()
  expect heading(tab) == "3 loops"
}

test "in any window, a square grid is at least 200 across, and the page doesn't scroll sideways" {
  set_time_limit(3m)
  has_touch = each(true, false)
  var rng = random.new(Int(has_touch))
  tab = open_window(320, 300, has_touch: has_touch)

  // Move has the longest hint.
  tab.click("Move")
  corners = [(320, 300), (820, 300), (821, 300), (821, 500), (821, 501), (2000, 300)]
  drawn = List.filled_by(20, _ => any_screen(edit rng)).map(screen => (screen.width, screen.height))
  for (width, height) in drawn + corners {
    tab.resize(width, height)
    for (screen, picture) in [("Guide", css("#guide")), ("Design", floor)] {
      tab.click(screen)
      box = tab.bounding_box(picture)
      expect 200.0 <= box.width and box.height <= F64(height)
      expect not tab.overflows_horizontally(whole_page)
    }

    view = tab.bounding_box(frame)
    for box in tab.bounding_boxes(css(".lamp, .stage button")) { expect not box.overlaps(view) }
  }
}

test "in the shortest windows, every button can be brought into sight" {
  set_time_limit(2m)
  screen = Screen { width: each(320, 844), height: 300, has_touch: true }
  tab = screen.open()
  for stage in ["Design", "Guide"] {
    tab.click(stage)
    for text in tab.texts(css("main button")).filter(text => not text.is_empty()) {
      button = css("main button", text: text)
      tab.hover(button)
      expect is_inside(tab.bounding_box(button), screen.box())
    }
  }
}

test "an upright phone or a laptop gives the floor all the room that it has" {
  (width, height, least) =
    each((320, 568, 304.0), (390, 800, 374.0), (1280, 800, 640.0), (1366, 650, 490.0))

  expect least_across(open_window(width, height, has_touch: width < height)) >= least
}
