// A design is the dots and barriers on a square grid. It always has the symmetry that was chosen.
import ./grid { Side, Spot, turned }
import ./symmetry { Symmetry }

pub const min_size = 3
pub const max_size = 15

// How many dots fit along a side of the grid.
pub type GridSize = Int where min_size <= it <= max_size

// Walls and bridges are the two barriers. A wall stands across the gap between two dots, and turns
// the line back round each. A bridge reaches from one dot to the other, and the line runs beside
// it.
pub type Mark = empty | dot | wall | bridge

// Every design has room for the largest grid, so that a spot's index doesn't depend on the size.
const reach = max_size - 1
const width = 2 * reach + 1
pub const spot_count = width * width

fn is_in_reach(spot: Spot) -> Bool { -reach <= spot.x <= reach and -reach <= spot.y <= reach }

pub fn index_of(spot: Spot) -> Int { (spot.y + reach) * width + spot.x + reach }

// What each symmetry means, said without the twins that painting relies on.
spec fn is_symmetric_at(marks: [Mark], symmetry: Symmetry, x: Int, y: Int) -> Bool {
  here = marks[(y + reach) * width + x + reach]
  matches_across = here == marks[(y + reach) * width - x + reach]
  matches_down = here == marks[(reach - y) * width + x + reach]
  match symmetry {
    :free => true
    :mirror => matches_across
    :two_mirrors => matches_across and matches_down
    :half_turn => here == marks[(reach - y) * width - x + reach]
    :quarter_turn => here == marks[(x + reach) * width - y + reach]
    :four_mirrors =>
      matches_across and matches_down and here == marks[(x + reach) * width + y + reach]
  }
}

pub type Design { pub readonly size: GridSize, pub readonly symmetry: Symmetry, marks: List<Mark> }
  claim @marks.size == spot_count
  claim every x in -reach..=reach {
    every y in -reach..=reach { is_symmetric_at(@marks, @symmetry, x, y) }
  }

pub fn Design.new(size: GridSize, symmetry: Symmetry) -> Design {
  Design { size, symmetry, marks: List.filled(spot_count, Mark.empty) }
}

pub fn Design.mark(self, spot: Spot) -> Mark {
  if @is_on_grid(spot) { @marks[index_of(spot)] } else { :empty }
}

// The symmetry holds for the marks as other files read them, and not just as they're stored.
pub proof fn looks_symmetric(design: Design, x: Int, y: Int) {
  require -reach <= x <= reach and -reach <= y <= reach

  spec here = design.mark(Spot { x, y })
  claim match design.symmetry {
    :free => true
    :mirror => here == design.mark(Spot { x: -x, y })
    :two_mirrors =>
      here == design.mark(Spot { x: -x, y }) and here == design.mark(Spot { x, y: -y })
    :half_turn => here == design.mark(Spot { x: -x, y: -y })
    :quarter_turn => here == design.mark(Spot { x: -y, y: x })
    :four_mirrors =>
      here == design.mark(Spot { x: -x, y }) and here == design.mark(Spot { x: y, y: x })
  }
}

pub fn Design.has_dot(self, spot: Spot) -> Bool { @mark(spot) == :dot }

pub fn Design.is_on_grid(self, spot: Spot) -> Bool {
  -@size < spot.x < @size and -@size < spot.y < @size
}

// Whether a row or a column with this coordinate runs through the dots, and not between them.
fn Design.is_dot_line(self, coordinate: Int) -> Bool { (coordinate + @size) % 2 != 0 }

pub fn Design.is_dot_place(self, spot: Spot) -> Bool {
  @is_on_grid(spot) and @is_dot_line(spot.x) and @is_dot_line(spot.y)
}

// The places on each side of a gap, in reading order.
pub fn Design.beside(self, gap: Spot) -> (Spot, Spot) {
  if @is_dot_line(gap.y) {
    (gap.moved(:left), gap.moved(:right))
  } else {
    (gap.moved(:top), gap.moved(:bottom))
  }
}

// Whether this spot lies between two neighboring dots, where a barrier can go.
pub fn Design.is_gap(self, spot: Spot) -> Bool {
  if not @is_on_grid(spot) or @is_dot_place(spot) { return false }
  (first, second) = @beside(spot)
  @has_dot(first) and @has_dot(second)
}

// Every spot of the grid, in reading order.
pub fn Design.spots(self) -> List<Spot> {
  claim every spot: Spot {
    if @is_on_grid(spot) { result.has(spot) }
  }

  var spots = List<Spot>()
  for y in 1 - @size..@size {
    for x in 1 - @size..@size {
      invariant every spot: Spot {
        if @is_on_grid(spot) and (spot.y < y or (spot.y == y and spot.x < x)) { spots.has(spot) }
      }

      spots.push(Spot { x, y })
    }
  }

  spots
}

// The dots, in reading order.
pub fn Design.dots(self) -> List<Spot> { @spots().filter(spot => @has_dot(spot)) }

pub fn Design.gaps(self) -> List<Spot> { @spots().filter(spot => @is_gap(spot)) }

pub fn Design.barriers(self) -> List<Spot> { @gaps().filter(gap => @mark(gap) != :empty) }

pub fn Design.can_hold(self, spot: Spot, mark: Mark) -> Bool {
  match mark {
    :empty => @is_on_grid(spot)
    :dot => @is_dot_place(spot)
    :wall | :bridge => @is_gap(spot)
  }
}

// Puts a mark on a spot and its twins, if it belongs there. A dot that's rubbed out takes the
// barriers beside it too.
pub fn Design.paint(edit self, spot: Spot, mark: Mark) {
  claim @symmetry == old @symmetry and @size == old @size
  claim if old @can_hold(spot, mark) { @mark(spot) == mark } else { self == old self }

  if not @can_hold(spot, mark) { return }
  if @has_dot(spot) and mark == :empty {
    for side in Side.all { @set_twins(spot.moved(side), :empty) }
  }

  @set_twins(spot, mark)
}

fn Design.set_twins(edit self, spot: Spot, mark: Mark) {
  claim @symmetry == old @symmetry and @size == old @size
  claim if @is_on_grid(spot) { @mark(spot) == mark }

  if not is_in_reach(spot) { return }
  set_all(edit @marks, @symmetry.twins(spot), mark)
}

fn set_all(edit marks: List<Mark>, spots: [Spot], mark: Mark) {
  require marks.size == spot_count and spots.all(is_in_reach)
  claim marks.size == spot_count
  claim every x in -reach..=reach {
    every y in -reach..=reach {
      spot = Spot { x, y }
      marks[index_of(spot)] == if spots.has(spot) { mark } else { (old marks)[index_of(spot)] }
    }
  }

  for spot in spots { marks[index_of(spot)] = mark }
}

pub fn Design.painted(self, spot: Spot, mark: Mark) -> Design {
  var changed = copy self
  changed.paint(spot, mark)
  changed
}

pub fn Design.without_barriers(self) -> Design {
  var cleared = copy self
  for gap in @barriers() { cleared.paint(gap, :empty) }
  cleared
}

// The same picture under another symmetry, which repeats each of its marks. Where two barriers
// disagree, the one that's first in reading order wins.
pub fn Design.with_symmetry(self, symmetry: Symmetry) -> Design {
  claim result.symmetry == symmetry

  @copied_onto(Design(@size, symmetry))
}

// The same picture with a ring of places added or cut off, or none if there's no such grid. The
// size goes by twos so that the picture stays in the middle.
pub fn Design.resized(self, rings: Int) -> Design? {
  @copied_onto(Design(try GridSize.of(@size + 2 * rings), @symmetry))
}

fn Design.copied_onto(self, take blank: Design) -> Design {
  claim result.symmetry == blank.symmetry

  var copied = blank
  for dot in @dots() { copied.paint(dot, :dot) }
  for gap in @barriers().reversed() { copied.paint(gap, @mark(gap)) }
  copied
}
