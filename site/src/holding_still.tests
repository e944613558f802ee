// What is being pressed has to stay under the hand, whatever the press does to the design.
import random { Rng }
import test_tabs { BrowserTab, css, wait }
import ./brush { Brush }
import ./design { Design, GridSize }
import ./devices {
  Device, WindowPoint, any_device, desktop, hold_at, let_go, middle_of, move_to, phone, press_at,
  scroll_about, scroll_page,
}
import ./floor_view { look }
import ./sketch { Recipe, Scatter }
import ./symmetry { Symmetry }
import ./visitor {
  barriers, chosen_symmetry, counts, dab, grid, heading, link_to, start_pattern, start_rows,
}

with test_tabs

fn press_twice(tab: BrowserTab, button: Str, pause: Duration, by_finger: Bool) {
  at = middle_of(tab.bounding_box(button))
  press_at(tab, at, by_finger)
  wait(pause)
  press_at(tab, at, by_finger)
}

test "on a phone that's scrolled to the bottom, two taps on Rotate make a half turn" {
  tab = Device(412, 915, has_touch: true).open()
  start_rows(tab, "21 23 25")
  scroll_page(tab, 5000.0)
  press_twice(tab, "Rotate", 1s, by_finger: true)
  expect grid(tab) == "25 × 3" and chosen_symmetry(tab) == "Mirror"
  dots = (tab.attribute(css("#floor .dots"), "d") else "").split('M').list()
  expect [" -200h0", " 0h0", " 200h0"].map(row => dots.count(dot => dot.ends_with(row)))
    == [25, 23, 21]
}

// The buttons that resize the grid are just below it.
test "Rotate stays under the finger from one press to the next" {
  tab = each(phone, desktop).open()
  start_rows(tab, "2 4 6")
  tab.click("Rotate")
  place = tab.bounding_box("Rotate")
  for _ in 0..3 {
    tab.click("Rotate")
    expect tab.bounding_box("Rotate") == place
  }
}

test "on a laptop, two clicks on Surprise me leave the dots and the symmetry" {
  tab = Device(1366, 650).open()
  press_twice(tab, "Surprise me", 3s, by_finger: false)
  expect counts(tab).starts_with("41 dots") and chosen_symmetry(tab) == "Quarter turn"
}

test "with the panel scrolled to its end, two clicks on Fewer columns take off four" {
  tab = Device(1366, 650).open()
  start_pattern(tab, "Mat")
  tab.scroll_by(css(".symmetries"), 0.0, 5000.0)
  wait(1s)
  press_twice(tab, "Fewer columns", 3s, by_finger: false)
  expect grid(tab) == "3 × 7" and counts(tab).starts_with("21 dots")
  expect chosen_symmetry(tab) == "Two mirrors"
}

test "with the page at its bottom, two taps on More rows add four" {
  tab = Device(390, 800, has_touch: true).open()
  start_pattern(tab, "Lamp")
  scroll_page(tab, 5000.0)
  press_twice(tab, "More rows", 3s, by_finger: true)
  expect grid(tab) == "11 × 15" and counts(tab).starts_with("41 dots")
  expect heading(tab) == "One unbroken loop"
}

// These have no loops, one or dozens, and suggestions or an obstacle, so the advice is of any
// length.
fn any_design(edit rng: Rng) -> Design {
  Recipe {
    size: GridSize(3 + rng.below(9)),
    rows: if rng.chance(0.5) { GridSize(3 + rng.below(9)) } else { none },
    symmetry: Symmetry.all[rng.below(Symmetry.all.size)],
    scatter: Scatter.all[rng.below(Scatter.all.size)],
    seed: u16(rng.below(1000)),
  }.design()
}

const buttons: List<Text> = [
  "Surprise me", "Clear barriers", "None", "Mirror", "Two mirrors", "Half turn", "Quarter turn",
  "Four mirrors", "Rotate", "Fewer columns", "More columns", "Fewer rows", "More rows",
]

fn expect_press_to_leave(tab: BrowserTab, button: Str, device: Device) {
  (before, stage) = (tab.bounding_box(button), tab.bounding_box(css(".stage")))
  press_at(tab, middle_of(before), device.has_touch)
  wait(1s)
  after = tab.bounding_box(button)
  expect after.x.is_near(before.x, 2.0) and after.y.is_near(before.y, 2.0)
  expect tab.bounding_box(css(".stage")) == stage
}

test "in any window, however it's scrolled, a press leaves its button and the page where they were" {
  set_time_limit(3m)
  var rng = random.new(each(0..10))
  device = any_device(edit rng)
  tab = device.open(address: link_to(any_design(edit rng)))
  tab.set_frame_rate(10)
  var order = copy buttons
  rng.shuffle(edit order)
  for button in order {
    if tab.is_disabled(button) { continue }
    down = [-5000.0, 5000.0, 400.0 * rng.float() - 200.0][rng.below(3)]
    scroll_about(tab, button, down, device)
    expect_press_to_leave(tab, button, device)
  }
}

test "on a tablet that's scrolled down, a shaky tap of Erase takes just the wall" {
  tab = Device(820, 1180, has_touch: true).open()
  start_rows(tab, "13 ".repeat(15))
  tab.click("None")
  dab(tab, 0, 13)
  expect barriers(tab) == 1
  tab.click("Erase")
  scroll_page(tab, look(tab).window_point(0, 13).y - 20.0)
  at = look(tab).window_point(0, 13)
  hold_at(tab, at, by_finger: true)
  wait(100ms)
  move_to(tab, WindowPoint { x: at.x + 2.0, y: at.y }, by_finger: true)
  tab.finger_up()
  expect counts(tab).starts_with("195 dots") and barriers(tab) == 0
  expect heading(tab) == "One unbroken loop"
}

// Half of the windows are tall and narrow, since only those show the floor and the page's end at
// once.
test "in any window, however it's scrolled, no stroke moves the floor" {
  set_time_limit(3m)
  seed = each(0..10)
  var rng = random.new(seed)
  tall = Device(320 + rng.below(501), 1200, has_touch: rng.chance(0.5))
  device = if seed % 2 == 0 { tall } else { any_device(edit rng) }
  design = any_design(edit rng)
  tab = device.open(address: link_to(design))
  tab.set_frame_rate(10)
  (right, bottom) = (design.grid.columns - 1, design.grid.rows - 1)
  for brush in Brush.all {
    tab.press(brush.label[..1].lower_ascii())
    scroll_page(tab, look(tab).window_point(0, bottom).y - 20.0)
    sight = look(tab)
    hold_at(tab, sight.window_point(-right, bottom), by_finger: device.has_touch)
    for x in [-right, 0, right] {
      move_to(tab, sight.window_point(x, bottom), by_finger: device.has_touch)
      expect look(tab).floor == sight.floor
    }

    let_go(tab, by_finger: device.has_touch)
    expect look(tab).floor == sight.floor
  }
}
