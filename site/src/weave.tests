import ./design { GridSize }
import ./sketch { Recipe, rectangle }

test "with no symmetry, each island becomes one loop" (recipe: Recipe, seed: u8) {
  var rng = random.new(seed)
  design = recipe.design().with_symmetry(:free)
  joined = join_loops(design, edit rng) else design
  expect trace_loops(joined).size == count_islands(design)
}

test "joining and weaving leave the dots and the symmetry alone" (recipe: Recipe, seed: u8) {
  var rng = random.new(seed)
  design = recipe.design()
  for changed in [join_loops(design, edit rng) else design, best_weave(design, edit rng)] {
    expect changed.dots() == design.dots() and changed.symmetry == design.symmetry
  }
}

test "a square of five is joined by the four walls that it needs, and no more" {
  var rng = random.new(1)
  joined = join_loops(rectangle(5, 5), edit rng) else panic("nothing was joined")
  expect joined.barriers().map(gap => joined.mark(gap)) == [:wall, :wall, :wall, :wall]
  expect join_loops(joined, edit rng) is none
}

test "the largest grid is woven into one loop under a quarter turn" {
  var rng = random.new(1)
  expect trace_loops(best_weave(rectangle(25, 25).with_symmetry(:quarter_turn), edit rng)).size == 1
}

test "insisting on other barriers never costs a loop" (recipe: Recipe, seed: u8) {
  // A small design that has just been woven is the likeliest to come up again.
  var rng = random.new(seed)
  design = best_weave(
    Recipe {
      ..recipe,
      size: GridSize(3 + recipe.size % 3),
      rows: recipe.rows.map(rows => GridSize(3 + rows % 3)),
    }.design(),
    edit rng,
  )
  var same_rng = copy rng
  other = different_weave(design, edit rng) else design
  expect trace_loops(other).size <= trace_loops(best_weave(design, edit same_rng)).size
}
