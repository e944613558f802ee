// Scrolling never changes the kolam.
import test_tabs { BrowserTab, wait }
import ./brush { Brush }
import ./design { square }
import ./devices { Device, WindowPoint, hold_at, let_go, move_to, whole_page }
import ./floor_view { frame, look }
import ./sketch { full }
import ./visitor { barriers, counts, link_to, saved_design, start_rows }

with test_tabs

test "scrolling with Erase held on C2 leaves all 81 dots" {
  tab = Device(800, 700).open()
  start_rows(tab, "9 ".repeat(9))
  tab.click("Erase")
  before = look(tab)
  at = before.window_point(-4, -6)
  hold_at(tab, at)
  if each("wheel", "key") == "wheel" {
    tab.scroll_by(whole_page, 0.0, 200.0)
  } else {
    tab.press("pagedown")
  }

  expect look(tab).floor.y <= before.floor.y - 200.0
  move_to(tab, WindowPoint { x: at.x + 1.0, y: at.y })
  let_go(tab)
  expect counts(tab).starts_with("81 dots")
  tab.reload()
  expect counts(tab).starts_with("81 dots")
}

fn open_nine_nines(width: Int, height: Int) -> BrowserTab {
  tab = Device(width, height).open(address: link_to(full(square(9))))
  tab.set_frame_rate(10)
  tab
}

// Holds a brush down on E5, drags it to F5, and returns where that is.
fn begin_stroke(tab: BrowserTab, brush: Brush) -> WindowPoint {
  tab.click(brush.label)
  sight = look(tab)
  hold_at(tab, sight.window_point(0, 0))
  move_to(tab, sight.window_point(2, 0))
  expect not counts(tab).starts_with("81 dots") or barriers(tab) > 0
  sight.window_point(2, 0)
}

type Shift = wheel | there_and_back | wheel_at_edge | page_down | space | finger_beside | resize

fn shift_floor(tab: BrowserTab, shift: Shift) {
  before = look(tab).floor
  match shift {
    :wheel | :there_and_back => tab.scroll_by(whole_page, 0.0, 60.0)
    :wheel_at_edge => tab.scroll_by(frame, 0.0, 60.0)
    :page_down => tab.press("pagedown")
    :space => tab.press("space")
    :finger_beside => {
      hold_at(tab, WindowPoint { x: 4.0, y: 500.0 }, by_finger: true)
      move_to(tab, WindowPoint { x: 4.0, y: 400.0 }, by_finger: true)
      let_go(tab, by_finger: true)
    }
    :resize => tab.resize(700, 700)
  }

  expect look(tab).floor != before
  if shift == :there_and_back {
    tab.scroll_by(whole_page, 0.0, -60.0)
    expect look(tab).floor == before
  }
}

test "however the floor moves in the window under a brush, the stroke is taken back, with no Undo" {
  set_time_limit(3m)
  (shift, moves_on) = (each(Shift.all), each(true, false))
  tab = open_nine_nines(800, 700)
  design = saved_design(tab)
  tab.reload()
  if shift == :wheel_at_edge {
    tab.click("Zoom in")
    tab.scroll_by(frame, 0.0, look(tab).view.height / 2.0)
  }

  at = begin_stroke(tab, Brush.all[(Int(shift) + if moves_on { 2 } else { 0 }) % 4])
  shift_floor(tab, shift)
  if moves_on { move_to(tab, WindowPoint { x: at.x - 100.0, y: at.y }) }
  let_go(tab)
  expect saved_design(tab) == design and tab.is_disabled("Undo")
  expect counts(tab).starts_with("81 dots") and barriers(tab) == 0
}

test "a wheel that has nothing to scroll leaves the stroke" {
  tab = open_nine_nines(1366, 650)
  _ = begin_stroke(tab, :eraser)
  tab.scroll_by(frame, 0.0, 200.0)
  wait(1s)
  let_go(tab)
  expect counts(tab).starts_with("79 dots")
}
