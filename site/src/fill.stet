// Makes a kolam of the courtyard's own shape, at the spacing that was chosen.
import random
import ./courtyard { Courtyard }
import ./curve { radius }
import ./design { Design, Grid, GridSize, max_size, min_size }
import ./grid { Spot }
import ./layout { Extent, fits, fits_with_its_grid, is_clear, place_dots }
import ./loops { trace_loops }
import ./row_counts { Count, design_from_rows }
import ./units { Length, Spacing }
import ./weave { add_walls }

pub type Refusal = no_spacing | too_little_room

// `has_room_left` says that more dots would have fitted, if a grid could hold them.
pub data Filling { design: Design, has_room_left: Bool }

// Whether a rectangle of so many dots fits at the chosen spacing.
spec fn has_room_for(courtyard: Courtyard, columns: Int, rows: Int) -> Bool {
  courtyard.lengths().spacing is some(spacing)
    and 1 <= columns <= 27
    and 1 <= rows <= 27
    and fits(courtyard, Extent { left: 0, top: 0, columns, rows }, spacing)
}

pub fn fill(courtyard: Courtyard) -> Filling {
  claim succeeds == has_room_for(courtyard, 3, 3)
  claim if succeeds { is_full_loop(result.design) }

  // Each side has an odd number of dots, and two more wouldn't fit, unless it has stopped at 25.
  claim if succeeds {
    grid = result.design.grid
    could_be_wider = has_room_for(courtyard, grid.columns + 2, grid.rows)
    could_be_deeper = has_room_for(courtyard, grid.columns, grid.rows + 2)
    grid.columns % 2 == 1
      and grid.rows % 2 == 1
      and (grid.columns == 25 or not could_be_wider)
      and (grid.rows == 25 or not could_be_deeper)
      and result.has_room_left == (could_be_wider or could_be_deeper)
  }

  // It's laid out at exactly the chosen spacing, with the dots and their curls inside the border.
  claim if succeeds {
    place_dots(result.design, courtyard) is some(layout)
      and courtyard.lengths().spacing == layout.spacing
      and every dot in result.design.dots() { is_clear(courtyard, layout, dot, radius) }
  }

  lengths = courtyard.lengths()
  spacing = lengths.spacing else fail Refusal.no_spacing
  columns = most_dots(courtyard, lengths.width, spacing)
  rows = most_dots(courtyard, lengths.depth, spacing)
  if min(columns, rows) < min_size { fail Refusal.too_little_room }
  grid = Grid { columns: GridSize(min(columns, max_size)), rows: GridSize(min(rows, max_size)) }
  design = woven_rectangle(grid)
  prove design.dots().has(Spot { x: 0, y: 0 })
  proof fits_with_its_grid(design, courtyard, spacing)
  Filling { design, has_room_left: max(columns, rows) > max_size }
}

// It's odd, so that there's a dot in the middle for one loop to wind round.
fn most_dots(courtyard: Courtyard, side: Length, spacing: Spacing) -> Int {
  count = courtyard.room(side) / spacing
  if count % 2 == 0 { count - 1 } else { count }
}

spec fn is_full_loop(design: Design) -> Bool {
  design.symmetry == :two_mirrors
    and trace_loops(design).size == 1
    and every spot: Spot { design.has_dot(spot) == design.is_dot_place(spot) }
}

// The weave depends on nothing but the size. A test tries every size, so this loop always ends.
fn woven_rectangle(grid: Grid) -> Design {
  claim result.grid == grid and is_full_loop(result)

  dots = design_from_rows(List.filled(grid.rows, Count(grid.columns)))
  var rng = random.new(100 * Int(grid.columns) + grid.rows)
  loop {
    woven = add_walls(dots, edit rng)

    // Each pattern has walls in a fifth of its gaps or more, and a weave with fewer looks bare.
    is_rich = 5 * woven.barriers().size >= woven.gaps().size
    if is_rich and trace_loops(woven).size == 1 { return woven }
  }
}
