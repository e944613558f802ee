// Rounds the line's steps into a smooth curve. A step has two halves, which meet in the middle of
// its segment. A half that ends at a crossing is straight, and any other is an eighth of a circle.
import ./design { Design }
import ./grid { Spot, turned }
import ./line { Step, passage }

// From one spot to the next is this many of a drawing's units, so that its numbers can be whole.
pub const units_per_spot = 100

// A circle of this radius, centered on a dot, just touches the four segments round it.
pub const radius = 71

// In a drawing's units, from the middle of the grid.
pub data Point { x: Int, y: Int }

// The SVG path of some steps that follow each other.
pub fn path_data(design: Design, steps: [Step]) -> Text {
  first = steps.first() else return ""
  start = start_point(design, first)
  var path = "M{start.x} {start.y}"
  for step in steps {
    path.add(half(design, step.reversed(), step.is_clockwise, middle_point(step)))
    path.add(half(design, step, step.is_clockwise, end_point(design, step)))
  }

  path
}

// The half that lies at the end of `toward`, drawn as far as `to`.
fn half(design: Design, toward: Step, is_clockwise: Bool, to: Point) -> Text {
  match passage(design, toward) {
    :cross => "L{to.x} {to.y}"
    :curl => "A{radius} {radius} 0 0 {Int(is_clockwise)} {to.x} {to.y}"
    :glide => "A{radius} {radius} 0 0 {Int(not is_clockwise)} {to.x} {to.y}"
  }
}

pub fn middle_point(step: Step) -> Point {
  (start, end) = (step.start(), step.end())
  Point { x: (start.x + end.x) * units_per_spot / 2, y: (start.y + end.y) * units_per_spot / 2 }
}

fn start_point(design: Design, step: Step) -> Point { end_point(design, step.reversed()) }

// A line that's turned by a barrier stops short of it, on the side that it came from.
fn end_point(design: Design, step: Step) -> Point {
  (x, y) = (step.end().x * units_per_spot, step.end().y * units_per_spot)
  inset = units_per_spot - radius
  match passage(design, step) {
    :cross => Point { x, y }
    :curl => Point { x: x - step.exit.dx * inset, y: y - step.exit.dy * inset }
    :glide => Point { x: x + step.entry().dx * inset, y: y + step.entry().dy * inset }
  }
}

// The SVG path of an arrowhead at the end of a step, which points the way that the curve goes
// there.
pub fn arrow_data(design: Design, step: Step) -> Text {
  end = end_point(design, step)
  onward = turned(step.exit, step.is_clockwise)
  (dx, dy) = match passage(design, step) {
    :cross => (22 * step.heading().0, 22 * step.heading().1)
    :curl => (31 * onward.dx, 31 * onward.dy)
    :glide => (31 * step.exit.dx, 31 * step.exit.dy)
  }

  "M{end.x + dx} {end.y + dy}L{end.x - dx - dy} {end.y - dy + dx}L{end.x - dx + dy} {end.y - dy - dx}Z"
}

// The curve's length, where the distance between two dots is 1.
pub fn curve_length(design: Design, steps: [Step]) -> F64 {
  crossings = steps.count(step => passage(design, step) == :cross)
    + steps.count(step => passage(design, step.reversed()) == :cross)
  arcs = 2 * steps.size - crossings
  straight_half = 2.0.sqrt() / 4.0
  straight_half * (F64(crossings) + F64(arcs) * 45.0.to_radians())
}

// The SVG path of a barrier, which is a short stroke through its gap.
pub fn barrier_data(design: Design, gap: Spot, is_wall: Bool) -> Text {
  (x, y) = (gap.x * units_per_spot, gap.y * units_per_spot)
  is_between_columns = design.beside(gap).0.y == gap.y
  reach = if is_wall { 42 } else { 62 }
  if is_between_columns == is_wall {
    "M{x} {y - reach}V{y + reach}"
  } else {
    "M{x - reach} {y}H{x + reach}"
  }
}

// One SVG path with a speck at each spot, which keeps a page of many pictures light.
pub fn specks(spots: [Spot]) -> Text {
  spots.map(spot => "M{spot.x * units_per_spot} {spot.y * units_per_spot}h0").join("")
}

// Each loop's hue is a golden angle on from the last, so that neighbors in the list are far apart.
pub fn loop_hue(index: Int) -> F64 { (85.0 + 137.508 * F64(index)).floor_mod(360.0).round_to(1) }
