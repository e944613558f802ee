import ./sketch { Recipe, full, rectangle, sketch }

test "each symmetry repeats a dot in its own way" {
  for (symmetry, expected) in [
    (Symmetry.free, "2,-4"),
    (:mirror, "-2,-4 2,-4"),
    (:level_mirror, "2,-4 2,4"),
    (:two_mirrors, "-2,-4 2,-4 -2,4 2,4"),
    (:half_turn, "2,-4 -2,4"),
    (:quarter_turn, "2,-4 -4,-2 4,2 -2,4"),
    (:four_mirrors, "-2,-4 2,-4 -4,-2 4,-2 -4,2 4,2 -2,4 2,4"),
  ] {
    dots = Design(square(5), symmetry).painted(Spot { x: 2, y: -4 }, :dot).dots()
    expect dots.map(dot => "{dot.x},{dot.y}").join(" ") == expected
  }
}

test "a mark only goes where it belongs" {
  design = rectangle(3, 1)
  expect design.painted(Spot { x: 1, y: -2 }, :wall).barriers() == [Spot { x: 1, y: -2 }]
  expect design.painted(Spot { x: 1, y: -2 }, :dot) == design
  expect design.painted(Spot { x: 0, y: -2 }, :wall) == design
  expect design.painted(Spot { x: 0, y: -1 }, :bridge) == design
  expect design.painted(Spot { x: 4, y: 0 }, :dot) == design
}

test "rubbing out a dot takes its barriers, and they don't come back with it" {
  corner = Spot { x: -2, y: -2 }
  walled = rectangle(3, 3).painted(corner.moved(:right), :wall)
  expect walled.painted(corner, :empty).painted(corner, :dot) == rectangle(3, 3)
}

test "a new symmetry repeats what's there, and the first of two barriers wins" {
  before = sketch("""
    o#o=o

    o o .

    . . .
    """)
  after = sketch("""
    o#o#o

    o o o

    . . .
    """)
  expect before.with_symmetry(:mirror).with_symmetry(:free) == after
}

test "a grid grows and shrinks by a ring, within its limits" {
  design = rectangle(5, 5).painted(Spot { x: 3, y: 0 }, :wall)
  expect design.resized(columns: 1, rows: 1)?.resized(columns: -1, rows: -1) == design
  expect design.resized(columns: -1, rows: -1) == rectangle(3, 3)
  expect design.resized(columns: -2, rows: -2) is none
    and design.resized(columns: 11, rows: 11) is none
}

test "no mark is ever left where it doesn't belong" (recipe: Recipe, symmetry: Symmetry) {
  design = Recipe {
    ..recipe,
    rows: if symmetry.needs_square() { none } else { recipe.rows },
  }.design().with_symmetry(symmetry)

  expect design.spots().all(spot => design.can_hold(spot, design.mark(spot)))
}

test "columns and rows change separately, unless the symmetry needs a square" {
  design = rectangle(5, 5).painted(Spot { x: 3, y: 0 }, :wall)
  expect design.resized(columns: -1) == full(Grid { columns: 3, rows: 5 })
  expect design.resized(rows: -1)?.barriers() == [Spot { x: 3, y: 0 }]
  expect design.with_symmetry(:quarter_turn).resized(columns: 1) is none
}
