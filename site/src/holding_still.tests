// What is being pressed has to stay under the hand, whatever the press does to the design.
import test_tabs { BrowserTab, css, wait }
import ./onlooker { middle_of, open_window, press_at, scroll_page }
import ./visitor { counts, grid, heading, start_pattern, start_rows, symmetry }

with test_tabs

fn press_twice(tab: BrowserTab, button: Str, pause: Duration, by_finger: Bool) {
  at = middle_of(tab.bounding_box(button))
  press_at(tab, at, by_finger)
  wait(pause)
  press_at(tab, at, by_finger)
}

test "on a phone that's scrolled to the bottom, two taps on Rotate make a half turn" {
  tab = open_window(412, 915, has_touch: true)
  start_rows(tab, "21 23 25")
  scroll_page(tab, 5000.0)
  press_twice(tab, "Rotate", 1s, by_finger: true)
  expect grid(tab) == "25 × 3" and symmetry(tab) == "Mirror"
  dots = (tab.attribute(css("#floor .dots"), "d") else "").split('M').list()
  expect [" -200h0", " 0h0", " 200h0"].map(row => dots.count(dot => dot.ends_with(row)))
    == [25, 23, 21]
}

test "on a laptop, two clicks on Surprise me leave the dots and the symmetry" {
  tab = open_window(1366, 650)
  press_twice(tab, "Surprise me", 3s, by_finger: false)
  expect counts(tab).starts_with("41 dots") and symmetry(tab) == "Quarter turn"
}

test "with the panel scrolled to its end, two clicks on Fewer columns take off four" {
  tab = open_window(1366, 650)
  start_pattern(tab, "Mat")
  tab.scroll_by(css(".symmetries"), 0.0, 5000.0)
  wait(1s)
  press_twice(tab, "Fewer columns", 3s, by_finger: false)
  expect grid(tab) == "3 × 7" and counts(tab).starts_with("21 dots")
  expect symmetry(tab) == "Two mirrors"
}

test "with the page at its bottom, two taps on More rows add four" {
  tab = open_window(390, 800, has_touch: true)
  start_pattern(tab, "Lamp")
  scroll_page(tab, 5000.0)
  press_twice(tab, "More rows", 3s, by_finger: true)
  expect grid(tab) == "11 × 15" and counts(tab).starts_with("41 dots")
  expect heading(tab) == "One unbroken loop"
}
