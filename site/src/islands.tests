import ./design { square }
import ./sketch { Recipe, every_grid, full, rectangle }

// A plain model. Each dot starts with a number of its own, and takes any lower one from a neighbor
// until nothing changes.
fn lowest_numbers(design: Design) -> Map<Spot, Int> {
  var numbers = Map<Spot, Int>(), has_changed = true
  for number, dot in design.dots() { numbers[dot] = number }
  while has_changed {
    has_changed = false
    for dot in design.dots() {
      lowest = numbers_round(numbers, dot).min() else continue
      if numbers.get(dot) is some(own) and lowest < own {
        numbers[dot] = lowest
        has_changed = true
      }
    }
  }

  numbers
}

fn numbers_round(numbers: Map<Spot, Int>, spot: Spot) -> List<Int> {
  [(2, 0), (-2, 0), (0, 2), (0, -2)].filter_map(((x, y)) => numbers.get(Spot {
    x: spot.x + x,
    y: spot.y + y,
  }))
}

fn expect_model_agrees(design: Design) {
  numbers = lowest_numbers(design)
  expect count_islands(design) == Set.of(numbers.values()).size
  expect stepping_stones(design) == full(design.grid).dots().filter(place => {
    not numbers.has(place) and Set.of(numbers_round(numbers, place)).size >= 2
  })
}

test "the islands and the places between them are the model's" (recipe: Recipe) {
  expect_model_agrees(recipe.design())
}

test "the model agrees on every grid" {
  for design in every_grid() { expect_model_agrees(design) }
}

test "on the largest checkerboard, every dot is an island and every other place is a stone" {
  var design = Design(square(25), :free)
  for dot in rectangle(25, 25).dots() {
    if (dot.x + dot.y) % 4 == 0 { design.paint(dot, :dot) }
  }

  expect count_islands(design) == 313 and stepping_stones(design).size == 312
}
