// Enlarges and moves floors of all shapes at random, in windows of all shapes, and measures what
// the browser draws against the owner's rules.
import random { Rng }
import test_tabs { BrowserTab }
import ./design { Mark }
import ./devices { any_tall_device, resize_to }
import ./floor_view {
  Sight, ViewPoint, drag, expect_cursor_in_view, floor, frame, look, pinch, ring,
}
import ./grid { Spot }
import ./sketch { any_full_design }
import ./visitor { link_to, saved_design }

with test_tabs

fn any_view_point(sight: Sight, edit rng: Rng) -> ViewPoint {
  ViewPoint {
    x: sight.view.width * (0.05 + 0.9 * rng.float()),
    y: sight.view.height * (0.05 + 0.9 * rng.float()),
  }
}

// The floor across the view or down it, in pixels from the view's start.
data Span { start: F64, size: F64, view: F64 }

fn across(sight: Sight) -> Span {
  Span { start: sight.floor.x - sight.view.x, size: sight.floor.width, view: sight.view.width }
}

fn down(sight: Sight) -> Span {
  Span { start: sight.floor.y - sight.view.y, size: sight.floor.height, view: sight.view.height }
}

// The floor is centered if it's smaller than the view. Otherwise it covers the view, and starts as
// near to `wanted` as that allows.
fn Span.expect_start(self, wanted: F64) {
  allowed = if @size <= @view { (@view - @size) / 2.0 } else { wanted.clamp(@view - @size, 0.0) }
  expect @start.is_near(allowed, 2.0)
}

fn Span.expect_grown_about(self, pixel: F64, before: Span) {
  @expect_start(pixel - (pixel - before.start) * @size / before.size)
}

fn expect_framed(sight: Sight) {
  for span in [across(sight), down(sight)] { span.expect_start(span.start) }
  expect (sight.floor.height / (2.0 * sight.corner.y) / sight.unit()).is_near(1.0, 0.001)
}

// It stops at eight times, or once the view is no larger one way than the space between two dots.
fn most_enlargement(sight: Sight) -> F64 {
  min(sight.enlargement() * min(sight.view.width, sight.view.height) / (2.0 * sight.unit()), 8.0)
}

type Step = zoom_in | zoom_out | drag | pinch | wheel | arrows | resize

fn take_step(tab: BrowserTab, step: Step, before: Sight, edit rng: Rng) -> Sight {
  match step {
    :zoom_in => press_button(
      tab,
      "Zoom in",
      min(2.0 * before.enlargement(), most_enlargement(before)),
      before,
    )
    :zoom_out => press_button(tab, "Zoom out", max(before.enlargement() / 2.0, 1.0), before)
    :drag => {
      (from, to) = (any_view_point(before, edit rng), any_view_point(before, edit rng))

      // A shorter drag is a tap.
      if (to.x - from.x).hypot(to.y - from.y) < 20.0 { return before }
      drag(tab, from, to, by_finger: rng.chance(0.5))
      expect_moved(look(tab), to.x - from.x, to.y - from.y, before)
    }
    :pinch => pinch_at_random(tab, before, edit rng)
    :wheel => {
      (dx, dy) = (F64(rng.below(1201) - 600), F64(rng.below(1201) - 600))
      tab.scroll_by(frame, dx, dy)
      expect_moved(look(tab), -dx, -dy, before)
    }
    :arrows => {
      key = ["left", "right", "up", "down"][rng.below(4)]
      for _ in 0..=rng.below(12) { tab.press_in(floor, key) }
      expect_same_enlargement(look(tab), before)
    }
    :resize => {
      resize_to(tab, any_tall_device(edit rng))
      sight = look(tab)
      expect sight.enlargement().is_near(min(before.enlargement(), most_enlargement(sight)), 0.01)
      sight
    }
  }
}

fn press_button(tab: BrowserTab, button: Str, wanted: F64, before: Sight) -> Sight {
  if wanted.is_near(before.enlargement(), 0.001) { return before }
  tab.click(button)
  sight = look(tab)
  expect sight.enlargement().is_near(wanted, 0.01)
  across(sight).expect_grown_about(before.middle().x, across(before))
  down(sight).expect_grown_about(before.middle().y, down(before))
  sight
}

fn expect_same_enlargement(sight: Sight, before: Sight) -> Sight {
  expect sight.enlargement().is_near(before.enlargement(), 0.01)
  sight
}

fn expect_moved(sight: Sight, dx: F64, dy: F64, before: Sight) -> Sight {
  across(sight).expect_start(across(before).start + dx)
  down(sight).expect_start(down(before).start + dy)
  expect_same_enlargement(sight, before)
}

fn pinch_at_random(tab: BrowserTab, before: Sight, edit rng: Rng) -> Sight {
  resting = any_view_point(before, edit rng)
  from = ViewPoint {
    x: resting.x + if resting.x < before.middle().x { 60.0 } else { -60.0 },
    y: resting.y,
  }

  wanted = (before.enlargement() * (0.6 + 1.4 * rng.float())).clamp(1.0, most_enlargement(before))
  if wanted.is_near(before.enlargement(), 0.2 * wanted) { return before }
  pinch(tab, resting, from, wanted / before.enlargement())
  sight = look(tab)
  expect sight.enlargement().is_near(wanted, 0.01)

  // While the floor is smaller than the view it's held in the middle, and slips under the fingers.
  for (span, was, pixel) in [
    (across(sight), across(before), resting.x),
    (down(sight), down(before), resting.y),
  ] {
    if was.size >= was.view { span.expect_grown_about(pixel, was) }
  }

  sight
}

// Drags a spot toward the middle until it's well in view.
fn fetch(tab: BrowserTab, spot: Spot) {
  for _ in 0..20 {
    sight = look(tab)
    (at, middle) = (sight.view_point(F64(spot.x), F64(spot.y)), sight.middle())
    if (at.x - middle.x).abs() < middle.x - 2.0 and (at.y - middle.y).abs() < middle.y - 2.0 {
      return
    }

    dx = (middle.x - at.x).clamp(5.0 - middle.x, middle.x - 5.0)
    dy = (middle.y - at.y).clamp(5.0 - middle.y, middle.y - 5.0)
    drag(tab, middle, ViewPoint { x: middle.x + dx, y: middle.y + dy }, by_finger: false)
  }

  panic("a spot can't be dragged into view")
}

test "the whole floor is centered, and as large as fits" {
  set_time_limit(2m)
  var rng = random.new(each(0..16))
  design = any_full_design(edit rng)
  tab = any_tall_device(edit rng).open(address: link_to(design))
  for _ in 0..6 {
    sight = look(tab)
    expect_framed(sight)
    expect sight.enlargement().is_near(1.0, 0.01)
    resize_to(tab, any_tall_device(edit rng))
  }
}

test "however the floor is moved, it's framed and unchanged, and any spot can be fetched and painted" {
  set_time_limit(5m)
  var rng = random.new(each(0..12))
  design = any_full_design(edit rng)
  tab = any_tall_device(edit rng).open(address: link_to(design))
  tab.click("Move")
  saved = saved_design(tab)
  var sight = take_step(tab, :zoom_in, look(tab), edit rng)
  for _ in 0..20 {
    step = Step.all[rng.below(Step.all.size)]
    sight = take_step(tab, step, sight, edit rng)
    expect_framed(sight)

    // The cursor goes when the floor loses the focus.
    if step == :arrows or tab.count(ring) > 0 { expect_cursor_in_view(tab, sight) }
  }

  expect saved_design(tab) == saved

  (brush, mark, spots) = if rng.chance(0.5) {
    ("Wall", Mark.wall, design.gaps())
  } else {
    ("Erase", Mark.empty, design.dots())
  }

  spot = spots[rng.below(spots.size)]
  fetch(tab, spot)
  tab.click(brush)
  at = look(tab).view_point(F64(spot.x), F64(spot.y))
  tab.finger_down(frame, at.x, at.y)
  tab.finger_up()
  expect saved_design(tab) == design.painted(spot, mark)
}
