// The symmetries that a design can be held to.
import ./grid { Spot, is_read_before }

// `mirror` stands upright, and matches left with right. `level_mirror` matches top with bottom.
pub table Symmetry | label: Str {
  free             | "None"
  mirror           | "Mirror"
  two_mirrors      | "Two mirrors"
  half_turn        | "Half turn"
  quarter_turn     | "Quarter turn"
  four_mirrors     | "Four mirrors"
  level_mirror     | "Mirror"
}

// The settings that can be chosen from this one. They have just one Mirror, which is upright unless
// it's level already.
pub fn Symmetry.choices(self) -> List<Symmetry> {
  mirror = if self == :level_mirror { self } else { Symmetry.mirror }
  [:free, mirror, :two_mirrors, :half_turn, :quarter_turn, :four_mirrors]
}

// These carry rows to columns, so there have to be as many of each.
pub fn Symmetry.needs_square(self) -> Bool { self is :quarter_turn | :four_mirrors }

// The symmetry that a design has once it's been given a quarter turn.
pub table Symmetry.rotated(self) -> Symmetry {
  :mirror       => :level_mirror
  :level_mirror => :mirror
  else          => self
}

// Whether a symmetry's mirrors and turns carry one spot to the other.
pub spec fn are_twins(symmetry: Symmetry, a: Spot, b: Spot) -> Bool {
  is_same = b.x == a.x and b.y == a.y
  is_opposite = b.x == -a.x and b.y == -a.y
  match symmetry {
    :free => is_same
    :mirror => (b.x == a.x or b.x == -a.x) and b.y == a.y
    :level_mirror => b.x == a.x and (b.y == a.y or b.y == -a.y)
    :two_mirrors => (b.x == a.x or b.x == -a.x) and (b.y == a.y or b.y == -a.y)
    :half_turn => is_same or is_opposite
    :quarter_turn =>
      is_same or is_opposite or (b.x == -a.y and b.y == a.x) or (b.x == a.y and b.y == -a.x)
    :four_mirrors => ((b.x == a.x or b.x == -a.x) and (b.y == a.y or b.y == -a.y))
      or ((b.x == a.y or b.x == -a.y) and (b.y == a.x or b.y == -a.x))
  }
}

// The spots that have to match this one, starting with itself. One that lies on a mirror or in the
// middle is listed more than once.
pub fn Symmetry.twins(self, spot: Spot) -> List<Spot> {
  claim every other: Spot { result.has(other) == are_twins(self, spot, other) }

  (x, y) = (spot.x, spot.y)
  match self {
    :free => [spot]
    :mirror => [spot, at(-x, y)]
    :level_mirror => [spot, at(x, -y)]
    :two_mirrors => [spot, at(-x, y), at(x, -y), at(-x, -y)]
    :half_turn => [spot, at(-x, -y)]
    :quarter_turn => [spot, at(-y, x), at(-x, -y), at(y, -x)]
    :four_mirrors => [
      spot,
      at(-x, y),
      at(x, -y),
      at(-x, -y),
      at(y, x),
      at(-y, x),
      at(y, -x),
      at(-y, -x),
    ]
  }
}

fn at(x: Int, y: Int) -> Spot { Spot { x, y } }

pub spec fn is_first_twin(symmetry: Symmetry, spot: Spot) -> Bool {
  every twin: Spot {
    if are_twins(symmetry, spot, twin) { not is_read_before(twin, spot) }
  }
}

// Keeps the first of each set of twins, since painting one paints them all.
pub fn Symmetry.one_of_each(self, spots: [Spot]) -> List<Spot> {
  claim every spot: Spot {
    result.has(spot) == (spots.has(spot) and is_first_twin(self, spot))
  }

  spots.filter(spot => @twins(spot).all(twin => (spot.y, spot.x) <= (twin.y, twin.x)))
}
