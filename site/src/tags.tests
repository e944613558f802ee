import ./design { Design }
import ./guide { moves_per_picture, plan_moves }
import ./sketch { Recipe, full }

// Gives how many tags had to be moved off their line.
fn expect_clear_tags(design: Design) -> Int {
  moves = plan_moves(design)
  var moved = 0
  for from in 0..moves.size by moves_per_picture {
    tags = place_tags(design.grid, moves, from, min(from + moves_per_picture, moves.size))
    for i, tag in tags {
      expect tag.number == from + i + 1 and moves[from + i].steps.map(middle_point).has(tag.anchor)
      expect tags[..i].all(other => are_apart(tag, other))
      expect tag.middle.y.abs() + tag.height / 2 <= (design.grid.rows + 1) * units_per_spot
      if tag.middle != tag.anchor { moved += 1 }
    }
  }

  moved
}

test "each tag is tied to its own move, clear of the others and inside the picture" (
  recipe: Recipe,
) {
  _ = expect_clear_tags(recipe.design())
}

test "that holds where every move is one segment, and the numbers have four digits" {
  var design = full(Grid { columns: 25, rows: each(3, 25) })
  for gap in design.gaps() { design.paint(gap, :bridge) }
  expect expect_clear_tags(design) > 0
}
