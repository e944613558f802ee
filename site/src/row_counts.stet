// Tradition names a kolam by the dots in each of its rows, as in "1 3 5 3 1".
import ./design { Design, Grid, GridSize, Mark, max_size, min_size }
import ./grid { Spot }
import ./symmetry { Symmetry }

pub type Count = Int where 1 <= it <= max_size

pub type Refusal = blank | not_a_count(Text) | too_many(Int) | odd_and_even

pub fn Refusal.reason(self) -> Text {
  match self {
    :blank => "Enter the number of dots in each row, such as 1 3 5 3 1."
    :not_a_count(word) => "“{word}” isn’t a whole number from 1 to {max_size}."
    :too_many(rows) => "That’s {rows} rows, and a grid has at most {max_size}."
    :odd_and_even => "The counts have to be all odd or all even, so that the dots line up."
  }
}

// Rows can only be centered on one grid if they're all odd or all even.
pub fn can_be_rows(counts: [Count]) -> Bool {
  1 <= counts.size <= max_size and counts.all(count => count % 2 == counts[0] % 2)
}

pub fn read_counts(text: Str) -> List<Count> {
  claim if succeeds { can_be_rows(result) }

  var counts = List<Count>()
  for word in text.replace(",", " ").replace("·", " ").words() {
    counts.push(read_count(word) else fail Refusal.not_a_count(word))
  }

  if counts.is_empty() { fail Refusal.blank }
  if counts.size > max_size { fail Refusal.too_many(counts.size) }
  if not can_be_rows(counts) { fail Refusal.odd_and_even }
  counts
}

fn read_count(word: Str) -> Count? { Count.of(try word.parse_digits(10)) }

// Whether a spot is one of the dots of these rows, when they're centered on the grid's middle.
pub spec fn is_in_rows(counts: [Count], spot: Spot) -> Bool {
  row = (spot.y + counts.size - 1) / 2
  -counts.size < spot.y < counts.size
    and (spot.y + counts.size) % 2 != 0
    and -counts[row] < spot.x < counts[row]
    and (spot.x + counts[row]) % 2 != 0
}

// The rows, with no barriers, on the smallest grid that has them in its middle.
pub fn design_from_rows(counts: [Count]) -> Design {
  require can_be_rows(counts)
  claim every spot: Spot {
    result.mark(spot) == if is_in_rows(counts, spot) { Mark.dot } else { Mark.empty }
  }

  claim result.grid.rows == counts.size + if counts.size < 3 { 2 } else { 0 }
  claim counts.max() is some(widest)
    and result.grid.columns == widest + if widest < 3 { 2 } else { 0 }
  claim result.symmetry
    == if (every i in 0..counts.size { counts[i] == counts[counts.size - 1 - i] }) {
      Symmetry.two_mirrors
    } else {
      Symmetry.mirror
    }

  grid = Grid {
    columns: holding(counts.max() else panic("there are no rows")),
    rows: holding(counts.size),
  }

  symmetry: Symmetry = if counts.reversed() == counts { :two_mirrors } else { :mirror }
  var design = Design(grid, symmetry)
  spots = design.spots()
  for at, spot in spots {
    invariant every other: Spot {
      design.mark(other) == :empty or (design.has_dot(other) and is_in_rows(counts, other))
    }

    invariant every i in 0..at {
      if is_in_rows(counts, spots[i]) { design.has_dot(spots[i]) }
    }

    if spot.y.abs() < counts.size and spot.x.abs() < counts[(spot.y + counts.size - 1) / 2] {
      design.paint(spot, :dot)
    }
  }

  design
}

// Too few lines for a grid get an empty one on each side.
fn holding(lines: Int) -> GridSize {
  GridSize(if lines < min_size { lines + 2 } else { lines })
}
