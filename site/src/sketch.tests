// Helpers that tests share, to draw designs as text and to generate them.
import ./design { Design, GridSize, Mark }
import ./grid { Spot }
import ./symmetry { Symmetry }

// Reads a picture in which `o` is a dot, `.` is an unused place, `#` is a wall and `=` is a bridge.
pub fn sketch(picture: Str, symmetry: Symmetry = :free) -> Design {
  lines = picture.lines()
  size = GridSize.of((lines.size + 1) / 2) else panic("the picture is no grid's size")
  var design = Design(size, symmetry)
  for (letter, mark) in [(u8('o'), Mark.dot), ('#', :wall), ('=', :bridge)] {
    for row, line in lines {
      for column, byte in line.bytes {
        if byte == letter {
          design.paint(Spot { x: column + 1 - size, y: row + 1 - size }, mark)
        }
      }
    }
  }

  design
}

// A rectangle of dots with no barriers, in the top left corner of a grid.
pub fn rectangle(columns: GridSize, rows: Int) -> Design {
  var design = Design(columns, :free)
  for spot in design.spots() {
    if spot.y + columns < 2 * rows { design.paint(spot, :dot) }
  }

  design
}

pub type SmallSize = Int where 3 <= it <= 7

// What a generated test draws to get a design: a full grid, with some marks painted over it.
pub data Recipe { size: SmallSize, symmetry: Symmetry, dabs: List<(u8, Mark)> }

pub fn Recipe.design(self) -> Design {
  var design = Design(@size, @symmetry)
  spots = design.spots()
  for spot in spots { design.paint(spot, :dot) }
  for (place, mark) in @dabs { design.paint(spots[Int(place) % spots.size], mark) }
  design
}
