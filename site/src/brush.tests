import random
import ./design { square }
import ./grid { Side }
import ./sight { Patch }
import ./sketch { Recipe, rectangle, sketch }

fn drag(design: Design, brush: Brush, from: (F64, F64), to: (F64, F64)) -> Design {
  var stroke = Stroke(design, brush, Position { x: from.0, y: from.1 })
  stroke.extend(Position { x: to.0, y: to.1 })
  stroke.draft
}

test "one quick drag sets a whole row of dots, and another rubs it out" {
  row = drag(Design(square(5), :free), :dots, (-4.3, -3.8), (4.0, -4.0))
  expect row == rectangle(5, 1)
  expect drag(row, :dots, (4.0, -4.0), (-90.0, -4.0)) == Design(square(5), :free)
}

test "a tap at the edge of sight paints neither the hidden dot that's nearest nor another" {
  view = Patch {
    top_left: Position { x: -3.0, y: -3.0 },
    bottom_right: Position { x: 1.9, y: 3.0 },
  }

  in_sight = InSight { frames: [view] }
  for (x, dots) in [(0.9, 8), (1.05, 9), (1.8, 9)] {
    stroke = Stroke(rectangle(3, 3), :eraser, Position { x, y: 0.0 }, in_sight: in_sight)
    expect stroke.draft.dots().size == dots
  }
}

test "a drag between two rows only walls those rows apart" {
  expect drag(rectangle(3, 3), :wall, (-2.0, -1.2), (2.0, -0.8)) == sketch("""
    o o o
    # # #
    o o o

    o o o
    """)
}

test "a stroke that crosses its own mirror image doesn't rub it out" {
  expect drag(Design(square(3), :mirror), :dots, (-2.0, 0.0), (2.0, 0.0)).dots().size == 3
}

test "rubbing out walls leaves bridges, and the eraser takes both" {
  design = sketch("""
    o o o
    # = #
    o o o

    . . .
    """)
  expect drag(design, :wall, (-2.0, -1.0), (2.0, -1.0)).barriers() == [Spot { x: 0, y: -1 }]
  expect drag(design, :eraser, (-2.0, -1.0), (2.0, -1.0)) == rectangle(3, 2)
}

test "a bridge that's dragged from one dot to the next goes between those two" {
  expect drag(rectangle(3, 3), :bridge, (0.0, 0.0), (2.0, 0.0)).barriers() == [Spot { x: 1, y: 0 }]
}

test "an unsteady tap of the eraser on a wall leaves the dot beside it" {
  walled = rectangle(3, 3).painted(Spot { x: 1, y: 0 }, :wall)
  expect drag(walled, :eraser, (0.55, 0.0), (0.55, 0.02)) == rectangle(3, 3)
}

// A distance in hundredths of a Spot's unit, by which any hand may be off.
type Wobble = Int where -25 <= it <= 25

fn wobbled(x: F64, y: F64, by: (Wobble, Wobble)) -> Position {
  Position { x: x + F64(by.0) / 100.0, y: y + F64(by.1) / 100.0 }
}

// A bridge is dragged along the way from dot to dot, and a wall across it.
test "a drag through one gap changes that gap, and no other" (
  recipe: Recipe,
  from_off: (Wobble, Wobble),
  to_off: (Wobble, Wobble),
) {
  design = recipe.design()
  var rng = random.new(recipe.seed)
  gap = rng.choice(design.gaps()) else return
  for brush in [Brush.wall, :bridge] {
    for side in Side.all {
      (from, to) = (gap.moved(side, moves: -1), gap.moved(side))
      var stroke = Stroke(design, brush, wobbled(F64(from.x), F64(from.y), from_off))
      stroke.extend(wobbled(F64(to.x), F64(to.y), to_off))
      mark = if design.mark(gap) == brush.mark { Mark.empty } else { brush.mark }
      expect stroke.draft == design.painted(gap, mark)
    }
  }
}

test "a tap does the same whether or not the hand is steady" (
  recipe: Recipe,
  brush: Brush,
  wobbles: List<(Wobble, Wobble)>,
) {
  design = recipe.design()
  var rng = random.new(recipe.seed)
  for _ in 0..20 {
    (across, down) = (F64(design.grid.columns), F64(design.grid.rows))
    at = Position { x: (2.0 * rng.float() - 1.0) * across, y: (2.0 * rng.float() - 1.0) * down }
    var unsteady = Stroke(design, brush, at)
    for wobble in wobbles { unsteady.extend(wobbled(at.x, at.y, wobble)) }
    expect unsteady.draft == Stroke(design, brush, at).draft
  }
}

test "a press far from anything does nothing" {
  expect drag(rectangle(3, 1), :wall, (1.0, 2.0), (1.0, 2.0)) == rectangle(3, 1)
  expect Brush.dots.aim(rectangle(3, 1), Position { x: F64.nan(), y: 1e30 }) is none
}

test "a tap reaches every dot and every gap of the largest grid" {
  full = rectangle(25, 25)
  for (brush, spots) in [(Brush.dots, full.dots()), (Brush.wall, full.gaps())] {
    for spot in spots {
      expect brush.aim(full, Position { x: F64(spot.x) + 0.3, y: F64(spot.y) - 0.3 }) == spot
    }
  }
}
