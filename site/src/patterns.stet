// Designs to start from. Each is given as a kolam is by tradition, by the dots in each of its rows.
import random
import ./design { Design, GridSize, square }
import ./grid { Spot }
import ./row_counts { centered_rows, read_counts }
import ./symmetry { Symmetry }
import ./weave { best_weave }

// `seed` picks the barriers. Each was chosen by eye.
pub table Pattern | label: Str     | rows: Str                            | symmetry: Symmetry | seed: Int {
  bud             | "Bud"          | "1 3 5 3 1"                          | :two_mirrors       | 1
  lotus           | "Lotus"        | "1 3 5 7 9 7 5 3 1"                  | :quarter_turn      | 6
  mat             | "Mat"          | "7 7 7 7 7 7 7"                      | :two_mirrors       | 6
  lamp            | "Lamp"         | "1 3 1 9 7 3 1 1 3 5 7"              | :mirror            | 4
  tower           | "Temple tower" | "2 2 4 4 6 6 8 8 10 10"              | :mirror            | 1
  crossroads      | "Crossroads"   | "1 3 3 5 9 11 9 5 3 3 1"             | :quarter_turn      | 3
  star            | "Star"         | "1 3 9 9 9 11 13 11 9 9 9 3 1"       | :quarter_turn      | 7
  festival        | "Festival"     | "1 3 5 7 9 11 13 15 13 11 9 7 5 3 1" | :two_mirrors       | 6
}

pub fn Pattern.design(self) -> Design {
  var rng = random.new(@seed)
  best_weave(@bare_dots(), edit rng)
}

// A pattern's grid is square, even if its rows are narrower.
fn Pattern.bare_dots(self) -> Design {
  counts = read_counts(@rows) catch _ { panic("a pattern's rows can't be read") }
  centered_rows(counts, square(GridSize(counts.size)), @symmetry)
}

// A first visit starts with a lotus whose loops are still to be joined.
pub fn first_design() -> Design {
  Pattern.lotus.bare_dots()
    .painted(Spot { x: 1, y: -2 }, :wall)
    .painted(Spot { x: 3, y: -2 }, :wall)
}

// Whether a design is a pattern or the first lotus, unchanged.
pub fn is_ready_made(design: Design) -> Bool {
  // Weaving a pattern is slow, so its dots are compared first.
  dots = design.without_barriers()
  design == first_design()
    or Pattern.all.any(pattern => pattern.bare_dots() == dots and pattern.design() == design)
}
