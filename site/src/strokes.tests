// A stroke that's interrupted, or whose floor moves under it, is taken back.
import random
import test_tabs { BrowserTab, open_tab, wait }
import ./brush { Brush }
import ./design { Grid, square }
import ./devices { Device, WindowPoint, desktop, hold_at, let_go, move_to, phone, whole_page }
import ./floor_view { ViewPoint, drag, floor, frame, look, open_rows }
import ./sketch { full }
import ./visitor { barriers, bridges, counts, link_to, point, saved_design, start_rows, walls }

with test_tabs

test "Escape takes back a stroke, and the rest of that drag paints nothing" {
  tab = open_tab("/")
  tab.click("Erase")
  point(tab, 0, -8)
  tab.pointer_down()
  expect counts(tab) == "37 dots · 148 segments"
  tab.press("escape")
  point(tab, 0, 0)
  tab.pointer_up()
  expect counts(tab) == "41 dots · 164 segments" and tab.is_disabled("Undo")
}

test "an interrupted touch leaves no marks, and a second finger makes none" {
  tab = open_tab("/")
  tab.click("Bridge")
  tab.finger_down(floor, 0.0, -700.0)
  expect bridges(tab) == 4
  tab.cancel_touch()
  expect bridges(tab) == 0

  tab.finger_down(floor, 0.0, -700.0)
  tab.finger_down(floor, 0.0, -500.0, finger: 2)
  tab.finger_move(floor, 0.0, -100.0, finger: 2)
  tab.finger_up(finger: 2)
  tab.finger_up()
  expect bridges(tab) == 4
}

test "scrolling with Erase held on C2 leaves all 81 dots" {
  tab = Device(800, 700).open()
  start_rows(tab, "9 ".repeat(9))
  tab.click("Erase")
  before = look(tab)
  at = before.window_point(-4, -6)
  hold_at(tab, at)
  if each("wheel", "key") == "wheel" {
    tab.scroll_by(whole_page, 0.0, 200.0)
  } else {
    tab.press("pagedown")
  }

  expect look(tab).floor.y <= before.floor.y - 200.0
  move_to(tab, WindowPoint { x: at.x + 1.0, y: at.y })
  let_go(tab)
  expect counts(tab).starts_with("81 dots")
  tab.reload()
  expect counts(tab).starts_with("81 dots")
}

fn open_nine_nines(width: Int, height: Int) -> BrowserTab {
  tab = Device(width, height).open(address: link_to(full(square(9))))
  tab.set_frame_rate(10)
  tab
}

// Holds a brush down on E5, drags it to F5, and returns where that is.
fn begin_stroke(tab: BrowserTab, brush: Brush) -> WindowPoint {
  tab.click(brush.label)
  sight = look(tab)
  hold_at(tab, sight.window_point(0, 0))
  move_to(tab, sight.window_point(2, 0))
  expect not counts(tab).starts_with("81 dots") or barriers(tab) > 0
  sight.window_point(2, 0)
}

type Shift = wheel | there_and_back | wheel_at_edge | page_down | space | finger_beside | resize

fn shift_floor(tab: BrowserTab, shift: Shift) {
  before = look(tab).floor
  match shift {
    :wheel | :there_and_back => tab.scroll_by(whole_page, 0.0, 60.0)
    :wheel_at_edge => tab.scroll_by(frame, 0.0, 60.0)
    :page_down => tab.press("pagedown")
    :space => tab.press("space")
    :finger_beside => {
      hold_at(tab, WindowPoint { x: 4.0, y: 500.0 }, by_finger: true)
      move_to(tab, WindowPoint { x: 4.0, y: 400.0 }, by_finger: true)
      let_go(tab, by_finger: true)
    }
    :resize => tab.resize(700, 700)
  }

  expect look(tab).floor != before
  if shift == :there_and_back {
    tab.scroll_by(whole_page, 0.0, -60.0)
    expect look(tab).floor == before
  }
}

test "however the floor moves in the window under a brush, the stroke is taken back, with no Undo" {
  set_time_limit(3m)
  (shift, moves_on) = (each(Shift.all), each(true, false))
  tab = open_nine_nines(800, 700)
  design = saved_design(tab)
  tab.reload()
  if shift == :wheel_at_edge {
    tab.click("Zoom in")
    tab.scroll_by(frame, 0.0, look(tab).view.height / 2.0)
  }

  at = begin_stroke(tab, Brush.all[(Int(shift) + if moves_on { 2 } else { 0 }) % 4])
  shift_floor(tab, shift)
  if moves_on { move_to(tab, WindowPoint { x: at.x - 100.0, y: at.y }) }
  let_go(tab)
  expect saved_design(tab) == design and tab.is_disabled("Undo")
  expect counts(tab).starts_with("81 dots") and barriers(tab) == 0
}

test "a wheel that has nothing to scroll leaves the stroke" {
  tab = open_nine_nines(1366, 650)
  _ = begin_stroke(tab, :eraser)
  tab.scroll_by(frame, 0.0, 200.0)
  wait(1s)
  let_go(tab)
  expect counts(tab).starts_with("79 dots")
}

test "two fingers that move the floor paint nothing, though one of them is on it with a brush" {
  tab = open_rows(phone, 9, 25)
  tab.click("Zoom in")
  before = look(tab)
  gap = before.view_point(1.0, 8.0)
  tab.finger_down(frame, 10.0, gap.y)
  tab.finger_down(frame, gap.x, gap.y, finger: 2)
  tab.finger_move(frame, 10.0, gap.y - 100.0)
  tab.finger_move(frame, gap.x, gap.y - 100.0, finger: 2)
  for finger in 1..=2 { tab.finger_up(finger: finger) }
  expect look(tab).floor.y < before.floor.y - 90.0
  expect walls(tab) == 0
}

type Nudge = wheel | finger_beside | arrow_key | zoom_key

test "whatever moves the floor while a brush is down, the design is left as it was" {
  set_time_limit(2m)
  nudge = each(Nudge.all)
  var rng = random.new(Int(nudge))
  tab = desktop.open(address: link_to(full(Grid { columns: 5, rows: 25 })))
  saved = saved_design(tab)
  for brush in Brush.all {
    tab.click(brush.label)
    for _ in 0..2 { tab.click("Zoom in") }
    tab.scroll_by(frame, 0.0, 300.0)
    before = look(tab)
    at = before.view_point(F64(2 * rng.below(4) - 4), F64(2 * rng.below(4) + 4))
    tab.point_at(frame, at.x, at.y)
    tab.pointer_down()
    tab.point_at(frame, at.x + 2.0 * before.unit(), at.y)
    expect counts(tab) != "125 dots · 500 segments" or barriers(tab) > 0
    match nudge {
      :wheel => tab.scroll_by(frame, 0.0, -200.0)
      :finger_beside =>
        drag(tab, ViewPoint { x: 10.0, y: 100.0 }, ViewPoint { x: 10.0, y: 300.0 }, by_finger: true)
      :arrow_key => tab.press("down")
      :zoom_key => tab.press_in(frame, "-")
    }

    expect look(tab).floor != before.floor
    tab.point_at(frame, at.x, at.y)
    tab.pointer_up()
    expect saved_design(tab) == saved
    tab.click("Show all")
  }
}
