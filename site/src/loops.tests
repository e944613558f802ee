import ./design { square }
import ./sketch { Recipe, every_grid, rectangle, sketch }

fn sizes(design: Design) -> List<Int> { trace_loops(design).map(found => found.steps.size) }

fn greatest_common_divisor(a: Int, b: Int) -> Int {
  if b == 0 { a } else { greatest_common_divisor(b, a % b) }
}

expect sizes(Design(square(3), :free)) == []

test "a plain rectangle has as many loops as its sides' greatest common divisor" {
  for columns in 3..=25 {
    for rows in 1..=columns {
      expect sizes(rectangle(columns, rows)).size == greatest_common_divisor(columns, rows)
    }
  }
}

test "a wall parts two dots, a bridge doesn't, and a lone dot has a ring of its own" {
  design = sketch("""
    o#o .

    . . o

    o=o .
    """)
  expect sizes(design) == [4, 4, 4, 8]
}

// A plain model, which knows nothing of steps. It fires a ray from each side of each dot, bounces
// it like a billiard ball, and counts the rays that went somewhere new.
fn billiard_sizes(design: Design) -> List<Int> {
  var crossed = Set<(Int, Int)>(), found = List<Int>()
  for dot in design.dots() {
    for (x0, y0, dx0, dy0) in [(0, -1, 1, 1), (1, 0, -1, 1), (0, 1, -1, -1), (-1, 0, 1, -1)] {
      var x = dot.x + x0, y = dot.y + y0, dx = dx0, dy = dy0, length = 0
      while not crossed.has((2 * x + dx, 2 * y + dy)) {
        crossed.add((2 * x + dx, 2 * y + dy))
        (x, y, length) = (x + dx, y + dy, length + 1)
        here = Spot { x, y }
        (first, second) = design.beside(here)
        is_wall =
          not design.has_dot(first) or not design.has_dot(second) or design.mark(here) == :wall
        if is_wall or design.mark(here) == :bridge {
          if (first.y == second.y) == is_wall { dx = -dx } else { dy = -dy }
        }
      }

      if length > 0 { found.push(length) }
    }
  }

  found
}

test "the loops are the ones that a billiard ball would run" (recipe: Recipe) {
  expect sizes(recipe.design()) == billiard_sizes(recipe.design())
}

test "the billiard ball agrees on every grid" {
  for design in every_grid() { expect sizes(design) == billiard_sizes(design) }
}

// The page gives these two facts as reasons why some loops can't be joined.
test "with four mirrors, there are as many loops as dots on a diagonal, or more" (recipe: Recipe) {
  design = Recipe { ..recipe, rows: none }.design().with_symmetry(:four_mirrors)
  expect sizes(design).size >= design.dots().count(dot => dot.x == dot.y)
}

test "a design that looks the same upside down needs a middle dot or pair to be one loop" (
  recipe: Recipe,
) {
  var design = recipe.design().with_symmetry(:half_turn)
  for (x, y) in [(0, 0), (1, 0), (0, 1)] {
    if design.has_dot(Spot { x, y }) { design.paint(Spot { x, y }, :empty) }
  }

  expect sizes(design).size != 1
}
