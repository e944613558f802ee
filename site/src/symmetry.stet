// The symmetries that a design can be held to.
import ./grid { Spot }

pub table Symmetry | label: Str {
  free             | "None"
  mirror           | "Mirror"
  two_mirrors      | "Two mirrors"
  half_turn        | "Half turn"
  quarter_turn     | "Quarter turn"
  four_mirrors     | "Four mirrors"
}

// The spots that have to match this one, starting with itself. One that lies on a mirror or in the
// middle is listed more than once.
pub fn Symmetry.twins(self, spot: Spot) -> List<Spot> {
  (x, y) = (spot.x, spot.y)
  match self {
    :free => [spot]
    :mirror => [spot, at(-x, y)]
    :two_mirrors => [spot, at(-x, y), at(x, -y), at(-x, -y)]
    :half_turn => [spot, at(-x, -y)]
    :quarter_turn => [spot, at(-y, x), at(-x, -y), at(y, -x)]
    :four_mirrors => [
      spot,
      at(-x, y),
      at(x, -y),
      at(-x, -y),
      at(y, x),
      at(-y, x),
      at(y, -x),
      at(-y, -x),
    ]
  }
}

fn at(x: Int, y: Int) -> Spot { Spot { x, y } }
