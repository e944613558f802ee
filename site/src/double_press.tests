// The first half of a double click or tap can take away what it was aimed at.
import random { Rng }
import test_tabs { BrowserTab, css, wait }
import ./design { square }
import ./devices { Device, WindowPoint, desktop, middle_of, phone, press_at }
import ./patterns { Pattern }
import ./row_counts { design_from_rows, read_counts }
import ./sketch { full }
import ./visitor {
  barriers, counts, dab, heading, link_to, saved_design, start_pattern, start_rows,
}

with test_tabs

// The page then asks whether to open it.
fn visit_other_link(tab: BrowserTab) { tab.visit(link_to(design_from_rows(read_counts("3 5 3")))) }

test "a double click on Crossroads opens it as it's pictured, in one step of Undo" {
  tab = desktop.open()
  tab.click("New")
  tab.double_click("Crossroads")
  expect counts(tab).starts_with("53 dots") and barriers(tab) == 32
  expect heading(tab) == "One unbroken loop"
  tab.click("Undo")
  expect counts(tab).starts_with("41 dots") and heading(tab) == "7 loops"
  expect tab.is_disabled("Undo")
}

test "a double tap on Mat opens it as it's pictured" {
  tab = phone.open()
  tab.click("New")
  wait(1s)
  at = middle_of(tab.bounding_box("Mat"))
  for _ in 0..2 { press_at(tab, at, by_finger: true) }
  expect counts(tab).starts_with("49 dots") and barriers(tab) == 36
  expect heading(tab) == "One unbroken loop"
}

test "a double click on Keep mine keeps mine, and a click a second later paints" {
  tab = desktop.open()
  start_rows(tab, "9 ".repeat(9))
  visit_other_link(tab)
  wait(1s)
  tab.double_click("Keep mine")
  expect counts(tab).starts_with("81 dots") and barriers(tab) == 0 and heading(tab) == "9 loops"
  wait(1s)
  dab(tab, -7, -8)
  expect barriers(tab) == 4 and tab.count(css("#floor [d='M-700 -842V-758']")) == 1
}

test "a double tap beside Help doesn't move the guide's slider behind it" {
  tab = Device(1280, 800, has_touch: true).open()
  tab.click("Guide")
  at = middle_of(tab.bounding_box("Steps done"))
  tab.click("Help")
  wait(1s)
  for _ in 0..2 { press_at(tab, at, by_finger: true) }
  expect tab.count(css("dialog")) == 0 and tab.value("Steps done") == "0"
  wait(1s)
  press_at(tab, at, by_finger: true)
  expect tab.value("Steps done") != "0"
}

type WayOut =
  | pattern
  | earlier_kolam
  | row_counts
  | empty_floor
  | close_new
  | close_help
  | beside_new
  | beside_help
  | keep_mine
  | open_it
  | set_some_dots

// Goes as far as the press that takes this way out, and returns where that is.
fn approach(tab: BrowserTab, way: WayOut, device: Device, edit rng: Rng) -> WindowPoint {
  match way {
    :close_help | :beside_help => tab.click("Help")
    :keep_mine | :open_it => visit_other_link(tab)
    else => tab.click("New")
  }

  wait(1s)
  target = match way {
    :pattern => Pattern.all[rng.below(Pattern.all.size)].label
    :earlier_kolam => "Earlier kolam 1, 81 dots"
    :row_counts => {
      tab.type("Row counts", "5 5 5")
      "Start from these rows"
    }
    :empty_floor => "Empty 9 × 9"
    :close_new | :close_help => "Close"
    :beside_new | :beside_help => {
      x = tab.bounding_box(css("dialog")).x - 3.0
      return WindowPoint { x, y: F64(device.height) * (0.25 + 0.35 * rng.float()) }
    }
    :keep_mine => "Keep mine"
    :open_it => "Open it"
    :set_some_dots => {
      tab.click("Empty 9 × 9")
      wait(1s)
      tab.click("Guide")
      "Set some dots"
    }
  }

  tab.hover(target)
  middle_of(tab.bounding_box(target))
}

test "whatever a press takes away, the second half of a double one does nothing to what's behind" {
  set_time_limit(3m)
  (way, device) = (each(WayOut.all), each(desktop, phone))
  var rng = random.new(10 * Int(way) + Int(device.has_touch))
  tab = device.open(address: link_to(full(square(9))))
  tab.set_frame_rate(10)
  if way == :earlier_kolam { start_pattern(tab, "Bud") }
  tab.click("Erase")
  at = approach(tab, way, device, edit rng)
  press_at(tab, at, device.has_touch)
  expect tab.count(css("dialog, .empty-floor")) == 0
  (screen, design) = (tab.screen(), saved_design(tab))

  // The hand may be slow, and a finger doesn't come down in quite the same place.
  wait(Duration.from_ms(rng.below(700)))
  slip = rng.float() * if device.has_touch { 20.0 } else { 3.0 }
  press_at(tab, WindowPoint { x: at.x + slip, y: at.y + slip }, device.has_touch)
  expect tab.screen() == screen and saved_design(tab) == design
  expect tab.count(css("#floor:focus, .zoomable-frame:focus")) == 0
}

test "a press works as usual if it's a second later, or somewhere else, or by the keys" {
  tab = desktop.open()
  tab.click("New")
  wait(1s)
  at = middle_of(tab.bounding_box("Crossroads"))
  for _ in 0..2 { press_at(tab, at, by_finger: false) }
  design = saved_design(tab)
  match each("later", "elsewhere", "keys") {
    "later" => {
      wait(1s)
      press_at(tab, at, by_finger: false)
    }
    "elsewhere" => tab.click("Clear barriers")
    else => tab.press_in("Clear barriers", "enter")
  }

  expect saved_design(tab) != design
}
