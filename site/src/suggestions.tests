import ./islands { count_islands }
import ./sketch { Recipe, rectangle, sketch }

expect suggest(Design(3, :free)) == []
expect suggest(rectangle(4, 3)) == []

test "a wall between two rings is taken away" {
  design = sketch("""
    o#o .

    . . .

    . . .
    """)
  expect suggest(design)
    == [Suggestion { spot: Spot { x: -1, y: -2 }, mark: :empty, loop_count: 1 }]
}

test "two islands are joined by a dot" {
  design = sketch("""
    o . o

    . . .

    . . .
    """)
  expect count_islands(design) == 2
  expect suggest(design) == [Suggestion { spot: Spot { x: 0, y: -2 }, mark: :dot, loop_count: 1 }]
}

test "a change whose twin would undo its work isn't offered" {
  // The two loops cross in four gaps. One wall joins them, and the wall opposite parts them again.
  picture = """
    . . . .

    . o o .

    . o o .

    . . . .
    """
  expect suggest(sketch(picture)).map(suggestion => suggestion.loop_count) == [1, 1, 1]
  expect suggest(sketch(picture, symmetry: :quarter_turn)).all(it => it.mark != :wall)
}

test "something is suggested whenever one barrier could help" (recipe: Recipe) {
  design = recipe.design()
  suggestions = suggest(design)
  expect not suggestions.is_empty() or not can_one_barrier_help(design)
  expect suggestions == suggestions.sorted_by(suggestion => suggestion.loop_count)
}

fn can_one_barrier_help(design: Design) -> Bool {
  count = trace_loops(design).size
  design.gaps().any(gap => {
    [Mark.empty, :wall, :bridge].any(mark => trace_loops(design.painted(gap, mark)).size < count)
  })
}

test "two dots are joined wherever they are on the largest grid" {
  blank = Design(15, :free)
  for gap in rectangle(15, 15).gaps() {
    (first, second) = blank.beside(gap)
    design = blank.painted(first, :dot).painted(second, :dot).painted(gap, :wall)
    expect suggest(design) == [Suggestion { spot: gap, mark: :empty, loop_count: 1 }]
  }
}
