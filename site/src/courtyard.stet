// Scales a design to a courtyard. Lengths on the ground are counted in ticks, the finest marks that
// anyone would read off a tape: half a centimeter, or a quarter of an inch.
import json { Json }
import ./design { Design }

pub table Unit | label: Str | symbol: Str | ticks: Int | in_meters: F64 {
  meters       | "Meters"   | "m"         | 200        | 1.0
  feet         | "Feet"     | "ft"        | 48         | 0.3048
}

pub Unit is Json

pub type Length = Decimal(2) where 0 <= it <= 500, "Enter a length from 0 to 500."

// `border` is the strip that's left clear along each edge, for people to walk on.
pub data Courtyard {
  unit: Unit = :meters,
  width: Length = 4,
  depth: Length = 3.5,
  border: Length = 0.3,
}

pub Courtyard is Json

// The smallest rectangle of places that holds every dot. `left` and `top` are spots' coordinates.
pub data Extent { left: Int, top: Int, columns: Int, rows: Int } where columns >= 1 and rows >= 1

pub fn extent_of(design: Design) -> Extent? {
  dots = design.dots()
  (xs, ys) = (dots.map(dot => dot.x), dots.map(dot => dot.y))
  (left, top) = (try xs.min(), try ys.min())
  Extent {
    left,
    top,
    columns: ((try xs.max()) - left) / 2 + 1,
    rows: ((try ys.max()) - top) / 2 + 1,
  }
}

// Where the dots go, in ticks. The first column and row are measured from the courtyard's edges.
pub data Layout { extent: Extent, spacing: Int, from_left: Int, from_top: Int }

// Each dot needs a square as wide as the spacing, and its part of the line stays inside that.
spec fn fits(courtyard: Courtyard, extent: Extent, spacing: Int) -> Bool {
  borders = 2 * courtyard.border.units * courtyard.unit.ticks
  100 * spacing * extent.columns + borders <= courtyard.width.units * courtyard.unit.ticks
    and 100 * spacing * extent.rows + borders <= courtyard.depth.units * courtyard.unit.ticks
}

// The largest spacing at which the dots fit, or none if the border leaves no room for them.
pub fn widest_spacing(courtyard: Courtyard, extent: Extent) -> Int? {
  claim (result is none) == not fits(courtyard, extent, 1)
  claim if result is some(spacing) {
    spacing >= 1 and fits(courtyard, extent, spacing) and not fits(courtyard, extent, spacing + 1)
  }

  across = courtyard.room(courtyard.width) / extent.columns
  down = courtyard.room(courtyard.depth) / extent.rows
  spacing = min(across, down)
  if spacing >= 1 { spacing } else { none }
}

// The whole ticks between the borders of one side.
fn Courtyard.room(self, side: Length) -> Int {
  max(0, side.units - 2 * @border.units) * @unit.ticks / 100
}

// Makes the design as large as it can be, in the middle of the courtyard.
pub fn lay_out(courtyard: Courtyard, extent: Extent) -> Layout? {
  spacing = try widest_spacing(courtyard, extent)
  Layout {
    extent,
    spacing,
    from_left: courtyard.centered(courtyard.width, spacing * (extent.columns - 1)),
    from_top: courtyard.centered(courtyard.depth, spacing * (extent.rows - 1)),
  }
}

// Where a span starts if it's in the middle of a side, to the nearest tick.
fn Courtyard.centered(self, side: Length, span: Int) -> Int {
  (side.units * @unit.ticks - 100 * span + 100) / 200
}

pub fn Layout.column_at(self, x: Int) -> Int { @from_left + (x - @extent.left) / 2 * @spacing }

pub fn Layout.row_at(self, y: Int) -> Int { @from_top + (y - @extent.top) / 2 * @spacing }

// A number of ticks as it's read off a tape, such as "37.5 cm" or "2 ft 3¼ in".
pub fn Unit.show(self, ticks: Int) -> Text {
  match self {
    :meters => "{ticks / 2}{if ticks % 2 == 1 { ".5" } else { "" }} cm"
    :feet => feet_and_inches(ticks)
  }
}

fn feet_and_inches(quarters: Int) -> Text {
  (feet, inches) = (quarters / 48, quarters % 48 / 4)
  fraction = ["", "¼", "½", "¾"][quarters % 4]
  rest = if inches == 0 and fraction != "" { "{fraction} in" } else { "{inches}{fraction} in" }
  if feet == 0 { return rest }
  if quarters % 48 == 0 { "{feet} ft" } else { "{feet} ft {rest}" }
}
