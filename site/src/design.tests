import ./loops { trace_loops }
import ./sketch { Recipe, every_grid, full, rectangle, sketch }

test "each symmetry repeats a dot in its own way" {
  for (symmetry, expected) in [
    (Symmetry.free, "2,-4"),
    (:mirror, "-2,-4 2,-4"),
    (:level_mirror, "2,-4 2,4"),
    (:two_mirrors, "-2,-4 2,-4 -2,4 2,4"),
    (:half_turn, "2,-4 -2,4"),
    (:quarter_turn, "2,-4 -4,-2 4,2 -2,4"),
    (:four_mirrors, "-2,-4 2,-4 -4,-2 4,-2 -4,2 4,2 -2,4 2,4"),
  ] {
    dots = Design(square(5), symmetry).painted(Spot { x: 2, y: -4 }, :dot).dots()
    expect dots.map(dot => "{dot.x},{dot.y}").join(" ") == expected
  }
}

test "a mark only goes where it belongs" {
  design = rectangle(3, 1)
  expect design.painted(Spot { x: 1, y: -2 }, :wall).barriers() == [Spot { x: 1, y: -2 }]
  expect design.painted(Spot { x: 1, y: -2 }, :dot) == design
  expect design.painted(Spot { x: 0, y: -2 }, :wall) == design
  expect design.painted(Spot { x: 0, y: -1 }, :bridge) == design
  expect design.painted(Spot { x: 4, y: 0 }, :dot) == design
}

test "rubbing out a dot takes its barriers, and they don't come back with it" {
  corner = Spot { x: -2, y: -2 }
  walled = rectangle(3, 3).painted(corner.moved(:right), :wall)
  expect walled.painted(corner, :empty).painted(corner, :dot) == rectangle(3, 3)
}

test "a new symmetry repeats what's there, and the first of two barriers wins" {
  before = sketch("""
    o#o=o

    o o .

    . . .
    """)
  after = sketch("""
    o#o#o

    o o o

    . . .
    """)
  expect before.with_symmetry(:mirror).with_symmetry(:free) == after
}

test "a grid grows and shrinks by a ring, within its limits" {
  design = rectangle(5, 5).painted(Spot { x: 3, y: 0 }, :wall)
  expect design.resized(columns: 1, rows: 1)?.resized(columns: -1, rows: -1) == design
  expect design.resized(columns: -1, rows: -1) == rectangle(3, 3)
  expect design.resized(columns: -2, rows: -2) is none
    and design.resized(columns: 11, rows: 11) is none
}

test "no mark is ever left where it doesn't belong" (recipe: Recipe, symmetry: Symmetry) {
  design = Recipe {
    ..recipe,
    rows: if symmetry.needs_square() { none } else { recipe.rows },
  }.design().with_symmetry(symmetry)

  expect design.spots().all(spot => design.can_hold(spot, design.mark(spot)))
}

test "columns and rows change separately, unless the symmetry needs a square" {
  design = rectangle(5, 5).painted(Spot { x: 3, y: 0 }, :wall)
  expect design.resized(columns: -1) == full(Grid { columns: 3, rows: 5 })
  expect design.resized(rows: -1)?.barriers() == [Spot { x: 3, y: 0 }]
  expect design.with_symmetry(:quarter_turn).resized(columns: 1) is none
}

test "rotating makes the top row the right-hand column, and keeps each barrier's kind" {
  before = sketch("""
    o#o o
        =
    o . o

    . . o
    """)
  after = sketch("""
    . o o
        #
    . . o

    o o=o
    """)
  expect before.rotated() == after
}

// The marks as they're read off the floor, a row at a time.
fn rows_of(design: Design) -> List<List<Mark>> {
  marks = design.spots().map(spot => design.mark(spot))
  width = 2 * design.grid.columns - 1
  List.filled_by(marks.size / width, row => List.filled_by(width, i => marks[row * width + i]))
}

fn loop_lengths(design: Design) -> List<Int> {
  trace_loops(design).map(found => found.steps.size).sorted()
}

fn expect_four_true_turns(design: Design) {
  var before = copy design
  for _ in 0..4 {
    after = before.rotated()

    // Each new row is an old column, read from the bottom up.
    upward = rows_of(before).reversed()
    expect rows_of(after) == List.filled_by(upward[0].size, i => upward.map(row => row[i]))
    expect loop_lengths(after) == loop_lengths(design)
    expect after.with_symmetry(after.symmetry) == after
    before = after
  }

  expect before == design
}

test "each turn keeps the marks and the loops, and four give the design back" (recipe: Recipe) {
  expect_four_true_turns(recipe.design())
}

test "four turns are true on every grid" {
  set_time_limit(120s)
  for design in every_grid() { expect_four_true_turns(design) }
}

test "painting and then rotating is the same as rotating and then painting" (
  recipe: Recipe,
  place: u16,
  mark: Mark,
) {
  design = recipe.design()
  spot = design.spots()[Int(place) % design.spots().size]
  expect design.painted(spot, mark).rotated() == design.rotated().painted(spot.rotated(), mark)
}
