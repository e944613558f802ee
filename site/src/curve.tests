import ./design { square }
import ./line { next_step }
import ./loops { trace_loops }
import ./sketch { Recipe, rectangle, sketch }

test "a lone dot has a circle round it" {
  design = Design(square(3), :free).painted(Spot { x: 0, y: 0 }, :dot)
  steps = trace_loops(design)[0].steps
  expect path_data(design, steps[..1]) == "M0 -71A71 71 0 0 1 50 -50A71 71 0 0 1 71 0"
  expect curve_length(design, steps).is_near(2.2214, 0.0001)
}

test "the line goes straight through a crossing, and bends the other way beside a bridge" {
  design = rectangle(3, 1).painted(Spot { x: 1, y: -2 }, :bridge)
  steps = trace_loops(design)[0].steps
  expect path_data(design, steps[..1]) == "M-200 -271A71 71 0 0 1 -150 -250L-100 -200"
  expect path_data(design, steps[2..3]) == "M0 -129A71 71 0 0 0 50 -150A71 71 0 0 1 100 -171"
}

test "an arrowhead points along the curve" {
  design = Design(square(3), :free).painted(Spot { x: 0, y: 0 }, :dot)
  expect arrow_data(design, trace_loops(design)[0].steps[0]) == "M71 31L40 -31L102 -31Z"
}

test "every arrowhead's tip is ahead of its step's end" (recipe: Recipe) {
  design = recipe.design()
  for step in trace_loops(design).flat_map(found => found.steps) {
    corners =
      arrow_data(design, step)[1..].cut('L').0.words().list().filter_map(word => word.to_int())
    [x, y] = corners else panic("the tip isn't two numbers")
    end = end_point(design, step)

    // Where the line turns, it runs midway between the way that it came and the way that it goes.
    (before, after) = (step.heading(), next_step(design, step).heading())
    (across, down) = ((before.0 + after.0) / 2, (before.1 + after.1) / 2)
    expect ((x - end.x).clamp(-1, 1), (y - end.y).clamp(-1, 1)) == (across, down)
  }
}

test "a wall stands across its gap, and a bridge lies along it" {
  design = rectangle(3, 3)
  expect barrier_data(design, Spot { x: 1, y: 0 }, true) == "M100 -42V42"
  expect barrier_data(design, Spot { x: 0, y: 1 }, true) == "M-42 100H42"
  expect barrier_data(design, Spot { x: 1, y: 0 }, false) == "M38 0H162"
}

test "each step is drawn from where the last one ended" (recipe: Recipe) {
  design = recipe.design()
  for found in trace_loops(design) {
    for i, step in found.steps {
      expect end_point(design, step) == start_point(design, found.steps[(i + 1) % found.steps.size])
    }
  }
}

expect Set.of(List.filled_by(625, index => "{loop_hue(index)}")).size == 625

// The courtyard leaves just this much room for the line.
test "no step ends further than the radius beyond the outermost dots" (recipe: Recipe) {
  design = recipe.design()
  (xs, ys) = (
    design.dots().map(dot => dot.x * units_per_spot),
    design.dots().map(dot => dot.y * units_per_spot),
  )
  (left, right) = (xs.min() else return, xs.max() else return)
  (top, bottom) = (ys.min() else return, ys.max() else return)
  for step in trace_loops(design).flat_map(found => found.steps) {
    end = end_point(design, step)
    expect left - radius <= end.x <= right + radius and top - radius <= end.y <= bottom + radius
  }
}
