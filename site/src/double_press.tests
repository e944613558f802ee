import test_tabs { css, wait }
import ./design_code { encode }
import ./onlooker { middle_of, open_on, press_at }
import ./row_counts { design_from_rows, read_counts }
import ./visitor { barriers, counts, dab, heading, start_rows }

with test_tabs

test "a double click on Crossroads opens it as it's pictured, in one step of Undo" {
  tab = open_on(:desktop)
  tab.click("New")
  tab.double_click("Crossroads")
  expect counts(tab).starts_with("53 dots") and barriers(tab) == 32
  expect heading(tab) == "One unbroken loop"
  tab.click("Undo")
  expect counts(tab).starts_with("41 dots") and heading(tab) == "7 loops"
  expect tab.is_disabled("Undo")
}

test "a double tap on Mat opens it as it's pictured" {
  tab = open_on(:phone)
  tab.click("New")
  wait(1s)
  at = middle_of(tab.bounding_box("Mat"))
  for _ in 0..2 { press_at(tab, at, by_finger: true) }
  expect counts(tab).starts_with("49 dots") and barriers(tab) == 36
  expect heading(tab) == "One unbroken loop"
}

test "a double click on Keep mine keeps mine, and a click a second later paints" {
  tab = open_on(:desktop)
  start_rows(tab, "9 ".repeat(9))
  tab.visit("/#{encode(design_from_rows(read_counts("3 5 3")))}")
  wait(1s)
  tab.double_click("Keep mine")
  expect counts(tab).starts_with("81 dots") and barriers(tab) == 0 and heading(tab) == "9 loops"
  wait(1s)
  dab(tab, -7, -8)
  expect barriers(tab) == 4 and tab.count(css("#floor [d='M-700 -842V-758']")) == 1
}
