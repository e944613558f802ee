// The floor has to be large enough to paint and to follow, even on a phone that's held sideways.
import test_tabs { BrowserTab, css }
import ./onlooker { floor, open_window }
import ./visitor { heading }

with test_tabs

// How large the floor is in Design, or the picture in Guide, whichever is smaller.
fn least_across(tab: BrowserTab) -> F64 {
  tab.click("Guide")
  picture = tab.bounding_box(css("#guide"))
  tab.click("Design")
  min(picture.width, tab.bounding_box(floor).width)
}

test "a phone that's held sideways has a floor that can be painted" {
  set_time_limit(2m)
  (width, height, least) = each((844, 300, 200.0), (915, 330, 200.0), (844, 390, 260.0))
  tab = open_window(width, height, has_touch: true)
  expect least_across(tab) >= least
  tab.finger_down(floor, -100.0, -200.0)
  tab.finger_up()
  expect heading(tab) == "3 loops"
}
