// A design is the dots and barriers on a grid. It always has the symmetry that was chosen.
import ./grid { Side, Spot, is_read_before, turned }
import ./symmetry { Symmetry, are_twins }

part proofs/design

pub const min_size = 3
pub const max_size = 25

// How many dots fit along a side of the grid.
pub type GridSize = Int where min_size <= it <= max_size

pub data Grid { columns: GridSize, rows: GridSize }

pub fn square(size: GridSize) -> Grid { Grid { columns: size, rows: size } }

pub fn Grid.allows(self, symmetry: Symmetry) -> Bool {
  @columns == @rows or not symmetry.needs_square()
}

pub fn Grid.longer_side(self) -> Int { max(@columns, @rows) }

// Walls and bridges are the two barriers. A wall stands across the gap between two dots, and turns
// the line back round each. A bridge reaches from one dot to the other, and the line runs beside
// it.
pub type Mark = empty | dot | wall | bridge

// Every design has room for the largest grid, so that a spot's index doesn't depend on the size.
const reach = max_size - 1
const width = 2 * reach + 1
pub const spot_count = width * width

fn is_in_reach(spot: Spot) -> Bool { -reach <= spot.x <= reach and -reach <= spot.y <= reach }

pub fn index_of(spot: Spot) -> Int { (spot.y + reach) * width + spot.x + reach }

spec fn stored(marks: [Mark], spot: Spot) -> Mark {
  opaque
  if is_in_reach(spot) and marks.size == spot_count { marks[index_of(spot)] } else { :empty }
}

spec fn is_symmetric(marks: [Mark], symmetry: Symmetry) -> Bool {
  opaque
  every a: Spot {
    every b: Spot {
      if are_twins(symmetry, a, b) { stored(marks, a) == stored(marks, b) }
    }
  }
}

// A dot is on one of the grid's places, and a barrier is between two dots.
spec fn is_in_place(marks: [Mark], grid: Grid, spot: Spot) -> Bool {
  is_on_grid = -grid.columns < spot.x < grid.columns and -grid.rows < spot.y < grid.rows
  match stored(marks, spot) {
    :empty => true
    :dot => is_on_grid and (spot.x + grid.columns) % 2 != 0 and (spot.y + grid.rows) % 2 != 0
    :wall | :bridge => is_on_grid
      and ((stored(marks, spot.moved(:left)) == :dot and stored(marks, spot.moved(:right)) == :dot)
        or (stored(marks, spot.moved(:top)) == :dot and stored(marks, spot.moved(:bottom)) == :dot))
  }
}

spec fn are_in_place(marks: [Mark], grid: Grid) -> Bool {
  opaque
  every spot: Spot { is_in_place(marks, grid, spot) }
}

pub type Design { pub readonly grid: Grid, pub readonly symmetry: Symmetry, marks: List<Mark> }
  claim @marks.size == spot_count
  claim @grid.allows(@symmetry)
  claim is_symmetric(@marks, @symmetry)
  claim are_in_place(@marks, @grid)

pub fn Design.new(grid: Grid, symmetry: Symmetry) -> Design {
  require grid.allows(symmetry)
  claim result.grid == grid and result.symmetry == symmetry
  claim every spot: Spot { result.mark(spot) == :empty }

  Design { grid, symmetry, marks: List.filled(spot_count, Mark.empty) }
}

pub fn Design.mark(self, spot: Spot) -> Mark {
  if @is_on_grid(spot) { @marks[index_of(spot)] } else { :empty }
}

// The symmetry holds for the marks as other files read them, and not just as they're stored.
pub proof fn looks_symmetric(design: Design, x: Int, y: Int) {
  require -reach <= x <= reach and -reach <= y <= reach

  spec here = design.mark(Spot { x, y })
  claim match design.symmetry {
    :free => true
    :mirror => here == design.mark(Spot { x: -x, y })
    :level_mirror => here == design.mark(Spot { x, y: -y })
    :two_mirrors =>
      here == design.mark(Spot { x: -x, y }) and here == design.mark(Spot { x, y: -y })
    :half_turn => here == design.mark(Spot { x: -x, y: -y })
    :quarter_turn => here == design.mark(Spot { x: -y, y: x })
    :four_mirrors =>
      here == design.mark(Spot { x: -x, y }) and here == design.mark(Spot { x: y, y: x })
  }

  // Each of these is a twin under some symmetry.
  spec spot = Spot { x, y }
  twin_matches(design, spot, Spot { x: -x, y })
  twin_matches(design, spot, Spot { x, y: -y })
  twin_matches(design, spot, Spot { x: -x, y: -y })
  twin_matches(design, spot, Spot { x: -y, y: x })
  twin_matches(design, spot, Spot { x: y, y: x })
}

pub fn Design.has_dot(self, spot: Spot) -> Bool { @mark(spot) == :dot }

pub fn Design.is_on_grid(self, spot: Spot) -> Bool {
  -@grid.columns < spot.x < @grid.columns and -@grid.rows < spot.y < @grid.rows
}

// Whether this coordinate is that of one of `count` rows or columns, and doesn't lie between them.
fn is_dot_line(coordinate: Int, count: GridSize) -> Bool { (coordinate + count) % 2 != 0 }

pub fn Design.is_dot_place(self, spot: Spot) -> Bool {
  @is_on_grid(spot) and is_dot_line(spot.x, @grid.columns) and is_dot_line(spot.y, @grid.rows)
}

// The places on each side of a gap, in reading order.
pub fn Design.beside(self, gap: Spot) -> (Spot, Spot) {
  if is_dot_line(gap.y, @grid.rows) {
    (gap.moved(:left), gap.moved(:right))
  } else {
    (gap.moved(:top), gap.moved(:bottom))
  }
}

// Whether this spot lies between two neighboring dots, where a barrier can go.
pub fn Design.is_gap(self, spot: Spot) -> Bool {
  if not @is_on_grid(spot) or @is_dot_place(spot) { return false }
  (first, second) = @beside(spot)
  @has_dot(first) and @has_dot(second)
}

spec fn is_in_reading_order(spots: [Spot]) -> Bool {
  opaque
  every later in 0..spots.size {
    every earlier in 0..later { is_read_before(spots[earlier], spots[later]) }
  }
}

// Every spot of the grid, in reading order.
pub fn Design.spots(self) -> List<Spot> {
  claim every spot: Spot { result.has(spot) == @is_on_grid(spot) }
  claim is_in_reading_order(result)

  var spots = List<Spot>()
  for y in 1 - @grid.rows..@grid.rows {
    for x in 1 - @grid.columns..@grid.columns {
      invariant every spot: Spot {
        spots.has(spot) == (@is_on_grid(spot) and is_read_before(spot, Spot { x, y }))
      }

      spots.push(Spot { x, y })
    }
  }

  spots
}

// The dots, in reading order.
pub fn Design.dots(self) -> List<Spot> {
  claim every spot: Spot { result.has(spot) == @has_dot(spot) }
  claim is_in_reading_order(result)

  @spots().filter(spot => @has_dot(spot))
}

pub fn Design.gaps(self) -> List<Spot> {
  claim every spot: Spot { result.has(spot) == @is_gap(spot) }
  claim is_in_reading_order(result)

  @spots().filter(spot => @is_gap(spot))
}

pub fn Design.barriers(self) -> List<Spot> {
  claim every spot: Spot { result.has(spot) == has_barrier(self, spot) }
  claim is_in_reading_order(result)

  proof is_orderly(self)
  @gaps().filter(gap => @mark(gap) != :empty)
}

pub spec fn has_barrier(design: Design, spot: Spot) -> Bool { design.mark(spot) is :wall | :bridge }

// Two designs differ in nothing but their barriers.
pub spec fn have_same_dots(a: Design, b: Design) -> Bool {
  a.grid == b.grid
    and a.symmetry == b.symmetry
    and every spot: Spot { a.has_dot(spot) == b.has_dot(spot) }
}

pub proof fn have_same_gaps(a: Design, b: Design) {
  require have_same_dots(a, b)
  claim every spot: Spot { a.is_gap(spot) == b.is_gap(spot) }
}

pub fn Design.can_hold(self, spot: Spot, mark: Mark) -> Bool {
  match mark {
    :empty => @is_on_grid(spot)
    :dot => @is_dot_place(spot)
    :wall | :bridge => @is_gap(spot)
  }
}

// Puts a mark on a spot and its twins, if it belongs there. A dot that's rubbed out takes the
// barriers beside it too.
pub fn Design.paint(edit self, spot: Spot, mark: Mark) {
  claim @symmetry == old @symmetry and @grid == old @grid
  claim if old @can_hold(spot, mark) { @mark(spot) == mark } else { self == old self }
  claim every other: Spot { @mark(other) == mark_after(old self, spot, mark, other) }
  claim if old @is_gap(spot) { have_same_dots(self, old self) }

  if not @can_hold(spot, mark) { return }
  spec before = self
  if @has_dot(spot) and mark == :empty {
    for done, side in Side.all {
      invariant every other: Spot {
        stored(@marks, other)
          == if (any i in 0..done { are_twins(@symmetry, spot.moved(Side.all[i]), other) }) {
            Mark.empty
          } else {
            stored(before.marks, other)
          }
      }

      set_twins(edit @marks, @symmetry, spot.moved(side), :empty)
    }
  }

  set_twins(edit @marks, @symmetry, spot, mark)
  proof painting_is_in_place(before, spot, mark, @marks)
}

// What `other` holds once a mark has been painted on `spot`.
pub spec fn mark_after(design: Design, spot: Spot, mark: Mark, other: Spot) -> Mark {
  if not design.can_hold(spot, mark) { return design.mark(other) }
  if are_twins(design.symmetry, spot, other) { return mark }
  if design.has_dot(spot) and mark == :empty and is_beside_twin(design.symmetry, spot, other) {
    return :empty
  }

  design.mark(other)
}

spec fn is_beside_twin(symmetry: Symmetry, dot: Spot, other: Spot) -> Bool {
  are_twins(symmetry, dot.moved(:top), other)
    or are_twins(symmetry, dot.moved(:right), other)
    or are_twins(symmetry, dot.moved(:bottom), other)
    or are_twins(symmetry, dot.moved(:left), other)
}

// Twins always have the same mark, and no mark is ever where it doesn't belong.
pub proof fn is_orderly(design: Design) {
  claim every a: Spot {
    every b: Spot {
      if are_twins(design.symmetry, a, b) { design.mark(a) == design.mark(b) }
    }
  }

  claim every spot: Spot {
    if design.mark(spot) != :empty { design.can_hold(spot, design.mark(spot)) }
  }
}

fn set_twins(edit marks: List<Mark>, symmetry: Symmetry, spot: Spot, mark: Mark) {
  proved require marks.size == spot_count
  claim marks.size == spot_count
  claim every other: Spot {
    stored(marks, other)
      == if is_in_reach(spot) and are_twins(symmetry, spot, other) {
        mark
      } else {
        stored(old marks, other)
      }
  }

  if is_in_reach(spot) { set_all(edit marks, symmetry.twins(spot), mark) }
}

fn set_all(edit marks: List<Mark>, spots: [Spot], mark: Mark) {
  require marks.size == spot_count and spots.all(is_in_reach)
  claim marks.size == spot_count
  claim every spot: Spot {
    stored(marks, spot) == if spots.has(spot) { mark } else { stored(old marks, spot) }
  }

  for spot in spots { marks[index_of(spot)] = mark }
}

pub fn Design.painted(self, spot: Spot, mark: Mark) -> Design {
  claim result.symmetry == @symmetry and result.grid == @grid
  claim every other: Spot { result.mark(other) == mark_after(self, spot, mark, other) }
  claim if @is_gap(spot) { have_same_dots(result, self) }

  var changed = copy self
  changed.paint(spot, mark)
  changed
}

pub fn Design.without_barriers(self) -> Design {
  claim have_same_dots(result, self)
  claim every spot: Spot { not has_barrier(result, spot) }

  var cleared = copy self
  barriers = @barriers()
  for at, gap in barriers {
    invariant every spot: Spot {
      if has_barrier(cleared, spot) { barriers[at..].has(spot) }
    }

    cleared.paint(gap, :empty)
  }

  cleared
}

// The same picture under another symmetry, which repeats each of its marks. Where two barriers
// disagree, the one that's first in reading order wins.
pub fn Design.with_symmetry(self, symmetry: Symmetry) -> Design {
  require @grid.allows(symmetry)
  claim result.symmetry == symmetry and result.grid == @grid

  // Every dot stays, and so does every barrier that doesn't give way to an earlier one.
  claim every spot: Spot {
    if @has_dot(spot) or is_unopposed(self, symmetry, spot) { result.mark(spot) == @mark(spot) }
  }

  claim makes_nothing_up(result, self)

  @copied_onto(@grid, symmetry)
}

// There's a barrier here, and no twin that's read before it has the other kind.
spec fn is_unopposed(design: Design, symmetry: Symmetry, gap: Spot) -> Bool {
  has_barrier(design, gap) and every twin: Spot {
    if are_twins(symmetry, twin, gap) and is_read_before(twin, gap) and has_barrier(design, twin) {
      design.mark(twin) == design.mark(gap)
    }
  }
}

// Each mark of the copy repeats one that the original has.
spec fn makes_nothing_up(copied: Design, original: Design) -> Bool {
  every spot: Spot {
    copied.mark(spot) == :empty or any twin: Spot {
      are_twins(copied.symmetry, twin, spot) and original.mark(twin) == copied.mark(spot)
    }
  }
}

// The same picture with so many columns and rows added or cut off on each side, which keeps it in
// the middle. It's none if there's no such grid, or the symmetry couldn't be kept on it.
pub fn Design.resized(self, columns: Int = 0, rows: Int = 0) -> Design? {
  spec across = @grid.columns + 2 * columns
  spec down = @grid.rows + 2 * rows
  claim (result is not none)
    == (min_size <= across <= max_size
      and min_size <= down <= max_size
      and (across == down or @symmetry is not :quarter_turn | :four_mirrors))
  claim if result is some(resized) { resized.grid.columns == across and resized.grid.rows == down }
  claim if result is some(resized) {
    resized.symmetry == @symmetry and every spot: Spot {
      resized.mark(spot)
        == if resized.can_hold(spot, @mark(spot)) { @mark(spot) } else { Mark.empty }
    }
  }

  grid = Grid {
    columns: try GridSize.of(@grid.columns + 2 * columns),
    rows: try GridSize.of(@grid.rows + 2 * rows),
  }

  if grid.allows(@symmetry) { @copied_onto(grid, @symmetry) } else { none }
}

// The whole design, with its grid and its mirrors, turned a quarter clockwise.
pub fn Design.rotated(self) -> Design {
  claim result.grid.columns == @grid.rows and result.grid.rows == @grid.columns
  claim result.symmetry == @symmetry.rotated()
  claim every spot: Spot { result.mark(spot) == mark_when_rotated(self, spot) }

  var marks = List.filled(spot_count, Mark.empty)
  spots = @spots()
  for at, spot in spots {
    invariant every to: Spot {
      if is_in_reach(to) {
        from = Spot { x: to.y, y: -to.x }
        marks[index_of(to)] == if spots[..at].has(from) { @mark(from) } else { Mark.empty }
      }
    }

    marks[index_of(spot.rotated())] = @mark(spot)
  }

  grid = Grid { columns: @grid.rows, rows: @grid.columns }
  Design { grid, symmetry: @symmetry.rotated(), marks }
}

// What's so far right of the middle was as far above it, and what's below it was to its right.
pub spec fn mark_when_rotated(design: Design, spot: Spot) -> Mark {
  if is_in_reach(spot) { design.mark(Spot { x: spot.y, y: -spot.x }) } else { :empty }
}

pub proof fn four_turns_change_nothing(design: Design) {
  claim design.rotated().rotated().rotated().rotated() == design

  spec half = design.rotated().rotated()
  spec whole = half.rotated().rotated()
  prove every spot: Spot { whole.mark(spot) == design.mark(spot) } by {
    half_turn_is_opposite(design, spot)
    if design.is_on_grid(spot) { half_turn_is_opposite(half, Spot { x: -spot.x, y: -spot.y }) }
  }

  is_known_by_marks(whole, design)
}

fn Design.copied_onto(self, grid: Grid, symmetry: Symmetry) -> Design {
  proved require grid.allows(symmetry)
  claim result.symmetry == symmetry and result.grid == grid
  claim every spot: Spot {
    if (@has_dot(spot) or is_unopposed(self, symmetry, spot))
        and result.can_hold(spot, @mark(spot)) {
      result.mark(spot) == @mark(spot)
    }
  }

  claim makes_nothing_up(result, self)

  var copied = Design(grid, symmetry)
  dots = @dots()
  for at, dot in dots {
    invariant every i in 0..at {
      if copied.is_dot_place(dots[i]) { copied.has_dot(dots[i]) }
    }

    copied.paint(dot, :dot)
  }

  spec dotted = copied
  barriers = @barriers()
  for at, gap in reverse barriers {
    invariant every i in at..barriers.size {
      if is_unopposed(self, symmetry, barriers[i]) and dotted.is_gap(barriers[i]) {
        copied.mark(barriers[i]) == @mark(barriers[i])
      }
    }

    // The earliest barrier is painted last, so it has the last word among its twins.
    proof have_same_gaps(copied, dotted)
    spec before = copied
    copied.paint(gap, @mark(gap))
    prove every other: Spot {
      copied.mark(other)
        == if before.is_gap(gap) and are_twins(symmetry, gap, other) {
          @mark(gap)
        } else {
          before.mark(other)
        }
    }
  }

  proof have_same_gaps(copied, dotted)

  copied
}
