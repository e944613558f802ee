// Helpers that tests share, to draw designs as text and to generate them.
import random { Rng }
import ./design { Design, Grid, GridSize, Mark, max_size, min_size, square }
import ./grid { Spot }
import ./symmetry { Symmetry }

// Reads a picture in which `o` is a dot, `.` is an unused place, `#` is a wall and `=` is a bridge.
pub fn sketch(picture: Str, symmetry: Symmetry = :free) -> Design {
  lines = picture.lines()
  size = GridSize.of((lines.size + 1) / 2) else panic("the picture is no grid's size")
  var design = Design(square(size), symmetry)
  for (letter, mark) in [(u8('o'), Mark.dot), ('#', :wall), ('=', :bridge)] {
    for row, line in lines {
      for column, byte in line.bytes {
        if byte == letter {
          design.paint(Spot { x: column + 1 - size, y: row + 1 - size }, mark)
        }
      }
    }
  }

  design
}

// A rectangle of dots with no barriers, in the top left corner of a grid.
pub fn rectangle(columns: GridSize, rows: Int) -> Design {
  var design = Design(square(columns), :free)
  for spot in design.spots() {
    if spot.y + columns < 2 * rows { design.paint(spot, :dot) }
  }

  design
}

// A grid with a dot on every place, and no barriers.
pub fn full(grid: Grid, symmetry: Symmetry = :free) -> Design {
  var design = Design(grid, symmetry)
  for spot in design.spots() { design.paint(spot, :dot) }
  design
}

// How many marks are strewn at random. A generated list is too short to cover a large grid.
pub table Scatter | holes: F64 | barriers: F64 {
  bare            | 0.0        | 0.0
  light           | 0.05       | 0.2
  heavy           | 0.3        | 0.6
}

// What a generated test draws to get a design: a full grid of any size that the page allows, with
// some marks strewn over it and some more painted over those. It has `size` columns, and as many
// rows unless `rows` says otherwise and the symmetry allows that.
pub data Recipe {
  size: GridSize,
  rows: GridSize? = none,
  symmetry: Symmetry,
  scatter: Scatter,
  seed: u16,
  dabs: List<(u16, Mark)> = [],
}

pub fn Recipe.design(self) -> Design {
  oblong = Grid { columns: @size, rows: @rows else @size }
  grid = if oblong.allows(@symmetry) { oblong } else { square(@size) }
  var design = Design(grid, @symmetry), rng = random.new(@seed)
  spots = design.spots()
  for spot in spots {
    design.paint(spot, if rng.chance(@scatter.holes) { :empty } else { :dot })
  }

  for gap in design.gaps() {
    if not rng.chance(@scatter.barriers) { continue }
    design.paint(gap, if rng.chance(0.5) { :wall } else { :bridge })
  }

  for (place, mark) in @dabs { design.paint(spots[Int(place) % spots.size], mark) }
  design
}

// A design on each grid, for tests that mustn't leave a large one to chance. A square grid has one
// under each symmetry, and the oblong ones take the symmetries in turn.
pub fn every_grid() -> List<Design> {
  var designs = List<Design>()
  for size in min_size..=max_size {
    for symmetry in Symmetry.all {
      designs.push(Recipe { size, symmetry, scatter: :light, seed: u16(designs.size) }.design())
    }
  }

  oblong_symmetries = Symmetry.all.filter(symmetry => not symmetry.needs_square())
  for size in min_size..=max_size {
    for rows in min_size..=max_size {
      if rows == size { continue }
      symmetry = oblong_symmetries[(size / 2 + rows / 2) % oblong_symmetries.size]
      designs.push(
        Recipe { size, rows, symmetry, scatter: :light, seed: u16(designs.size) }.design()
      )
    }
  }

  designs
}

// The narrowest and the widest are where a slip shows most, so they come up often.
fn any_side(edit rng: Rng) -> GridSize {
  GridSize(match rng.below(4) {
    0 => 3
    1 => 25
    else => 4 + rng.below(21)
  })
}

pub fn any_full_design(edit rng: Rng) -> Design {
  full(Grid { columns: any_side(edit rng), rows: any_side(edit rng) })
}
