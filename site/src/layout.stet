// Works out where a design's dots go in a courtyard, in ticks.
import ./courtyard { Courtyard }
import ./curve { radius, units_per_spot }
import ./design { Design, is_orderly }
import ./grid { Spot }
import ./units { Length, Spacing }

// The smallest rectangle of places that holds every dot. `left` and `top` are spots' coordinates.
pub data Extent { left: Int, top: Int, columns: Int, rows: Int } where columns >= 1 and rows >= 1

spec fn holds(extent: Extent, dot: Spot) -> Bool {
  is_among(dot.x, extent.left, extent.columns) and is_among(dot.y, extent.top, extent.rows)
}

// Whether a coordinate is one of `count` lines of dots, from `first` on.
spec fn is_among(at: Int, first: Int, count: Int) -> Bool {
  first <= at <= first + 2 * (count - 1) and (at - first) % 2 == 0
}

// It holds every dot, and has one on each of its four sides.
spec fn is_extent_of(design: Design, extent: Extent) -> Bool {
  dots = design.dots()
  (every dot in dots { holds(extent, dot) })
    and (any dot in dots { dot.x == extent.left })
    and (any dot in dots { dot.y == extent.top })
    and (any dot in dots { dot.x == extent.left + 2 * (extent.columns - 1) })
    and (any dot in dots { dot.y == extent.top + 2 * (extent.rows - 1) })
}

pub fn extent_of(design: Design) -> Extent? {
  claim (result is none) == design.dots().is_empty()
  claim if result is some(extent) { is_extent_of(design, extent) }

  dots = design.dots()
  proof is_orderly(design)
  (xs, ys) = (dots.map(dot => dot.x), dots.map(dot => dot.y))
  (left, top) = (try xs.min(), try ys.min())
  Extent {
    left,
    top,
    columns: ((try xs.max()) - left) / 2 + 1,
    rows: ((try ys.max()) - top) / 2 + 1,
  }
}

// Where the dots go, in ticks. The first column and row are measured from the courtyard's edges.
pub data Layout { extent: Extent, spacing: Int, from_left: Int, from_top: Int }

// Each dot needs a square as wide as the spacing, and its part of the line stays inside that.
pub spec fn fits(courtyard: Courtyard, extent: Extent, spacing: Int) -> Bool {
  lengths = courtyard.lengths()
  borders = 2 * lengths.border.units * courtyard.unit.ticks
  100 * spacing * extent.columns + borders <= lengths.width.units * courtyard.unit.ticks
    and 100 * spacing * extent.rows + borders <= lengths.depth.units * courtyard.unit.ticks
}

spec fn is_widest(courtyard: Courtyard, extent: Extent, spacing: Int) -> Bool {
  spacing >= 1 and fits(courtyard, extent, spacing) and not fits(courtyard, extent, spacing + 1)
}

// It's the chosen spacing whenever that fits, and otherwise the widest that does.
spec fn is_right_spacing(courtyard: Courtyard, extent: Extent, spacing: Int) -> Bool {
  if courtyard.lengths().spacing is some(chosen) and fits(courtyard, extent, chosen) {
    spacing == chosen
  } else {
    is_widest(courtyard, extent, spacing)
  }
}

// The largest spacing at which the dots fit, or none if the border leaves no room for them.
pub fn widest_spacing(courtyard: Courtyard, extent: Extent) -> Int? {
  claim (result is none) == not fits(courtyard, extent, 1)
  claim if result is some(spacing) { is_widest(courtyard, extent, spacing) }

  lengths = courtyard.lengths()
  across = courtyard.room(lengths.width) / extent.columns
  down = courtyard.room(lengths.depth) / extent.rows
  spacing = min(across, down)
  if spacing >= 1 { spacing } else { none }
}

// Where a design's dots go, or none if it has none or there's no room for them.
pub fn place_dots(design: Design, courtyard: Courtyard) -> Layout? {
  claim (result is none) == not (extent_of(design) is some(extent) and fits(courtyard, extent, 1))
  claim if result is some(layout) {
    is_extent_of(design, layout.extent) and is_best(courtyard, layout)
  }

  // No dot is ever put on the border. Nor is the line, which keeps within its radius of the
  // outermost dots, unless they're so close that rounding to a tick uses up the rest of their room.
  claim if result is some(layout) {
    every dot in design.dots() { is_clear(courtyard, layout, dot, 0) }
  }

  claim if result is some(layout) and layout.spacing >= 4 {
    every dot in design.dots() { is_clear(courtyard, layout, dot, radius) }
  }

  extent = try extent_of(design)
  layout = try lay_out(courtyard, extent)
  prove every dot in design.dots() {
    is_clear(courtyard, layout, dot, 0)
      and if layout.spacing >= 4 { is_clear(courtyard, layout, dot, radius) }
  } by {
    keeps_clear(courtyard, layout, dot)
  }

  layout
}

// Dots that fit at the chosen spacing with their whole grid are laid out at that spacing.
pub proof fn fits_with_its_grid(design: Design, courtyard: Courtyard, spacing: Spacing) {
  require courtyard.lengths().spacing == spacing and not design.dots().is_empty()
  require fits(
    courtyard,
    Extent { left: 0, top: 0, columns: design.grid.columns, rows: design.grid.rows },
    spacing,
  )
  claim place_dots(design, courtyard) is some(layout) and layout.spacing == spacing

  if extent_of(design) is some(extent) {
    prove extent.columns <= design.grid.columns and extent.rows <= design.grid.rows
    prove fits(courtyard, extent, spacing) and fits(courtyard, extent, 1)
  }
}

proof fn keeps_clear(courtyard: Courtyard, layout: Layout, dot: Spot) {
  require is_best(courtyard, layout) and holds(layout.extent, dot)
  claim is_clear(courtyard, layout, dot, 0)
  claim if layout.spacing >= 4 { is_clear(courtyard, layout, dot, radius) }
}

// Whether everything within this reach of a dot, in a drawing's units, is inside the border.
pub spec fn is_clear(courtyard: Courtyard, layout: Layout, dot: Spot, reach: Int) -> Bool {
  gap = min(
    to_border(courtyard, courtyard.lengths().width, layout.column_at(dot.x)),
    to_border(courtyard, courtyard.lengths().depth, layout.row_at(dot.y)),
  )
  gap * 2 * units_per_spot >= 100 * reach * layout.spacing
}

// How far a place along one side is from the nearer border, in hundredths of a tick.
spec fn to_border(courtyard: Courtyard, side: Length, at: Int) -> Int {
  ticks = courtyard.unit.ticks
  min(100 * at, side.units * ticks - 100 * at) - courtyard.lengths().border.units * ticks
}

spec fn is_best(courtyard: Courtyard, layout: Layout) -> Bool {
  lengths = courtyard.lengths()
  (extent, spacing) = (layout.extent, layout.spacing)
  is_right_spacing(courtyard, extent, spacing)
    and is_centered(courtyard, lengths.width, layout.from_left, spacing * (extent.columns - 1))
    and is_centered(courtyard, lengths.depth, layout.from_top, spacing * (extent.rows - 1))
}

// What's left before a span and after it differ by a tick at most.
spec fn is_centered(courtyard: Courtyard, side: Length, from: Int, span: Int) -> Bool {
  after = side.units * courtyard.unit.ticks - 100 * (from + span)
  -100 <= after - 100 * from <= 100
}

// Puts the design in the middle of the courtyard, as large as it and the chosen spacing allow.
pub fn lay_out(courtyard: Courtyard, extent: Extent) -> Layout? {
  claim (result is none) == not fits(courtyard, extent, 1)
  claim if result is some(layout) { layout.extent == extent and is_best(courtyard, layout) }

  lengths = courtyard.lengths()
  widest = try widest_spacing(courtyard, extent)
  spacing = if lengths.spacing is some(chosen) and chosen <= widest { Int(chosen) } else { widest }

  Layout {
    extent,
    spacing,
    from_left: centered(courtyard, lengths.width, spacing * (extent.columns - 1)),
    from_top: centered(courtyard, lengths.depth, spacing * (extent.rows - 1)),
  }
}

// The spacing that was chosen, if the design is laid out at another since that one is too wide.
pub fn spacing_passed_over(design: Design, courtyard: Courtyard) -> Spacing? {
  claim if place_dots(design, courtyard) is some(layout)
      and courtyard.lengths().spacing is some(chosen) {
    if fits(courtyard, layout.extent, chosen) {
      layout.spacing == chosen and result is none
    } else {
      layout.spacing < chosen and result == chosen
    }
  } else {
    result is none
  }

  layout = try place_dots(design, courtyard)
  if courtyard.lengths().spacing == layout.spacing { none } else { courtyard.lengths().spacing }
}

// Where a span starts if it's in the middle of a side, to the nearest tick.
fn centered(courtyard: Courtyard, side: Length, span: Int) -> Int {
  (side.units * courtyard.unit.ticks - 100 * span + 100) / 200
}

pub fn Layout.column_at(self, x: Int) -> Int {
  claim every column in 0..@extent.columns {
    if x == @extent.left + 2 * column { result == @from_left + column * @spacing }
  }

  @from_left + (x - @extent.left) / 2 * @spacing
}

pub fn Layout.row_at(self, y: Int) -> Int {
  claim every row in 0..@extent.rows {
    if y == @extent.top + 2 * row { result == @from_top + row * @spacing }
  }

  @from_top + (y - @extent.top) / 2 * @spacing
}
