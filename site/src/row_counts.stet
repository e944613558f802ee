// Tradition names a kolam by the dots in each of its rows, as in "1 3 5 3 1".
import ./design { Design, Grid, GridSize, Mark, max_size, min_size }
import ./grid { Spot }
import ./symmetry { Symmetry, are_twins }

pub type Count = Int where 1 <= it <= max_size

pub type Refusal = blank | not_a_count(Text) | too_many(Int) | odd_and_even

pub fn Refusal.reason(self) -> Text {
  match self {
    :blank => "Enter the number of dots in each row, such as 1 3 5 3 1."
    :not_a_count(word) => "“{word}” isn’t a whole number from 1 to {max_size}."
    :too_many(rows) => "That’s {rows} rows, and a grid has at most {max_size}."
    :odd_and_even => "The counts have to be all odd or all even, so that the dots line up."
  }
}

// Rows can only be centered on one grid if they're all odd or all even.
pub fn can_be_rows(counts: [Count]) -> Bool {
  1 <= counts.size <= max_size and counts.all(count => count % 2 == counts[0] % 2)
}

pub fn read_counts(text: Str) -> List<Count> {
  claim if succeeds { can_be_rows(result) }

  var counts = List<Count>()
  for word in text.replace(",", " ").replace("·", " ").words() {
    counts.push(read_count(word) else fail Refusal.not_a_count(word))
  }

  if counts.is_empty() { fail Refusal.blank }
  if counts.size > max_size { fail Refusal.too_many(counts.size) }
  if not can_be_rows(counts) { fail Refusal.odd_and_even }
  counts
}

fn read_count(word: Str) -> Count? { Count.of(try word.parse_digits(10)) }

// Whether a spot is one of the dots of these rows, when they're centered on the grid's middle.
pub spec fn is_in_rows(counts: [Count], spot: Spot) -> Bool {
  row = (spot.y + counts.size - 1) / 2
  -counts.size < spot.y < counts.size
    and (spot.y + counts.size) % 2 != 0
    and -counts[row] < spot.x < counts[row]
    and (spot.x + counts[row]) % 2 != 0
}

// The rows, with no barriers, on the smallest grid that has them in its middle.
pub fn design_from_rows(counts: [Count]) -> Design {
  require can_be_rows(counts)
  claim every spot: Spot {
    result.mark(spot) == if is_in_rows(counts, spot) { Mark.dot } else { Mark.empty }
  }

  claim result.grid.rows == counts.size + if counts.size < 3 { 2 } else { 0 }
  claim counts.max() is some(widest)
    and result.grid.columns == widest + if widest < 3 { 2 } else { 0 }
  claim result.symmetry
    == if (every i in 0..counts.size { counts[i] == counts[counts.size - 1 - i] }) {
      Symmetry.two_mirrors
    } else {
      Symmetry.mirror
    }

  grid = Grid {
    columns: holding(counts.max() else panic("there are no rows")),
    rows: holding(counts.size),
  }

  symmetry: Symmetry = if counts.reversed() == counts { :two_mirrors } else { :mirror }
  centered_rows(counts, grid, symmetry)
}

// The rows in the middle of this grid, with whatever else the symmetry makes of them.
pub fn centered_rows(counts: [Count], grid: Grid, symmetry: Symmetry) -> Design {
  require grid.allows(symmetry)
  claim result.grid == grid and result.symmetry == symmetry
  claim every spot: Spot {
    if is_in_rows(counts, spot) and result.is_dot_place(spot) { result.has_dot(spot) }
  }

  claim has_only_rows(result, counts)

  var design = Design(grid, symmetry)
  for row, count in counts {
    invariant has_only_rows(design, counts)
    invariant has_rows_up_to(design, counts, -max_size, 2 * row + 1 - counts.size)

    y = 2 * row + 1 - counts.size
    for x in 1 - count..count by 2 {
      invariant has_only_rows(design, counts) and has_rows_up_to(design, counts, x, y)

      design.paint(Spot { x, y }, :dot)
    }
  }

  design
}

// Each mark is a dot of these rows, or a twin of one.
spec fn has_only_rows(design: Design, counts: [Count]) -> Bool {
  every spot: Spot {
    design.mark(spot) == :empty
      or (design.has_dot(spot) and any twin: Spot {
        are_twins(design.symmetry, twin, spot) and is_in_rows(counts, twin)
      })
  }
}

// Each of the rows' dots that's read before this place has been set, if the grid has room for it.
spec fn has_rows_up_to(design: Design, counts: [Count], x: Int, y: Int) -> Bool {
  every spot: Spot {
    is_before = spot.y < y or (spot.y == y and spot.x < x)
    if is_before and is_in_rows(counts, spot) and design.is_dot_place(spot) { design.has_dot(spot) }
  }
}

// Too few lines for a grid get an empty one on each side.
fn holding(lines: Int) -> GridSize {
  GridSize(if lines < min_size { lines + 2 } else { lines })
}
