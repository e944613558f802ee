import random
import ./design { GridSize, square }
import ./islands { count_islands }
import ./sketch { Recipe, full, rectangle, sketch }
import ./symmetry { Symmetry }
import ./weave { join_loops }

expect suggest(Design(square(3), :free)) == []
expect suggest(rectangle(4, 3)) == []

test "a wall between two rings is taken away" {
  design = sketch("""
    o#o .

    . . .

    . . .
    """)
  expect suggest(design)
    == [Suggestion { spot: Spot { x: -1, y: -2 }, mark: :empty, loop_count: 1 }]
}

test "two islands are joined by a dot" {
  design = sketch("""
    o . o

    . . .

    . . .
    """)
  expect count_islands(design) == 2
  expect suggest(design) == [Suggestion { spot: Spot { x: 0, y: -2 }, mark: :dot, loop_count: 1 }]
}

test "a change whose twin would undo its work isn't offered" {
  // The two loops cross in four gaps. One wall joins them, and the wall opposite parts them again.
  picture = """
    . . . .

    . o o .

    . o o .

    . . . .
    """
  expect suggest(sketch(picture)).map(suggestion => suggestion.loop_count) == [1, 1, 1]
  expect suggest(sketch(picture, symmetry: :quarter_turn)).all(it => it.mark != :wall)
}

test "something is suggested whenever one barrier could help" (recipe: Recipe) {
  design = recipe.design()
  suggestions = suggest(design)
  expect not suggestions.is_empty() or not can_one_barrier_help(design)
  expect suggestions == suggestions.sorted_by(suggestion => suggestion.loop_count)
}

fn can_one_barrier_help(design: Design) -> Bool {
  count = trace_loops(design).size
  design.gaps().any(gap => {
    [Mark.empty, :wall, :bridge].any(mark => trace_loops(design.painted(gap, mark)).size < count)
  })
}

test "two dots are joined wherever they are on the largest grid" {
  blank = Design(square(25), :free)
  for gap in rectangle(25, 25).gaps() {
    (first, second) = blank.beside(gap)
    design = blank.painted(first, :dot).painted(second, :dot).painted(gap, :wall)
    expect suggest(design) == [Suggestion { spot: gap, mark: :empty, loop_count: 1 }]
  }
}

// A plain model, which tries a dot on every empty place. Gives how many last resorts there are.
fn expect_best_dots(design: Design) -> Int {
  count = trace_loops(design).size
  helpful = design.symmetry.one_of_each(full(design.grid).dots())
    .filter(spot => not design.has_dot(spot))
    .map(spot => Suggestion {
      spot,
      mark: :dot,
      loop_count: trace_loops(design.painted(spot, :dot)).size,
      is_last_resort: true,
    })
    .filter(it => it.loop_count < count)
    .sorted_by(it => it.loop_count)

  suggestions = suggest(design)
  expect suggestions.all(it => not design.has_dot(it.spot))
  stones = stepping_stones(design)
  if helpful.any(it => stones.has(it.spot)) or can_one_barrier_help(design) {
    expect suggestions.all(it => not it.is_last_resort and (it.mark != :dot or stones.has(it.spot)))
    return 0
  }

  expect suggestions == helpful[..min(helpful.size, 3)]
  helpful.size
}

test "the best three dots are suggested just when nothing else helps" (recipe: Recipe, seed: u8) {
  var rng = random.new(seed)
  _ = expect_best_dots(recipe.design())
  _ = expect_best_dots(join_loops(recipe.design(), edit rng) else return)
}

test "on grids with many holes, the suggestions can be followed until no barrier or dot helps" {
  set_time_limit(120s)
  var last_resorts = 0
  for seed in 0..455 {
    var design = Recipe {
      size: GridSize(3 + seed % 13),
      symmetry: Symmetry.all[seed % Symmetry.all.size],
      scatter: :heavy,
      seed: u16(seed),
    }.design()

    loop {
      last_resorts += expect_best_dots(design)
      best = suggest(design).first() else break
      design.paint(best.spot, best.mark)
    }
  }

  expect last_resorts >= 10
}

test "of many holes along a large grid's mirrors, the best three are suggested" {
  var most_choices = 0
  for seed in 0..30 {
    var rng = random.new(seed)
    var design = rectangle(15, 15).with_symmetry(if seed % 2 == 0 { :mirror } else { :two_mirrors })
    for at in -12..=12 by 4 {
      design.paint(Spot { x: 0, y: at }, :empty)
      design.paint(Spot { x: at, y: 0 }, :empty)
    }

    most_choices = max(most_choices, expect_best_dots(join_loops(design, edit rng) else design))
  }

  expect most_choices > 3
}
