// Scrolling never changes the kolam.
import test_tabs { BrowserTab, wait }
import ./onlooker { Point, hold_at, let_go, look, move_to, open_window, whole_page }
import ./visitor { counts, start_rows }

with test_tabs

test "scrolling with Erase held on C2 leaves all 81 dots" {
  tab = open_window(800, 700)
  start_rows(tab, "9 ".repeat(9))
  tab.click("Erase")
  before = look(tab)
  at = before.point_of(-4, -6)
  hold_at(tab, at)
  if each("wheel", "key") == "wheel" {
    tab.scroll_by(whole_page, 0.0, 200.0)
  } else {
    tab.press("pagedown")
  }

  expect look(tab).floor.y <= before.floor.y - 200.0
  move_to(tab, Point { x: at.x + 1.0, y: at.y })
  let_go(tab)
  expect counts(tab).starts_with("81 dots")
  tab.reload()
  expect counts(tab).starts_with("81 dots")
}
