import random
import ./design { Grid, GridSize, Mark, square }
import ./loops { trace_loops }
import ./sketch { Recipe, every_grid, full, rectangle, sketch }
import ./weave { join_loops }

const opening = "No single wall or bridge helps."

fn ring(size: GridSize, symmetry: Symmetry) -> Design {
  rectangle(size, size).with_symmetry(symmetry).painted(Spot { x: 0, y: 0 }, :empty)
}

test "a square with its middle rubbed out isn't sent from one dead end to another" {
  expect describe_obstacle(ring(5, :quarter_turn))
    == "{opening} With no dot in the very middle, this symmetry leaves at least two loops. For one loop, set the symmetry to “None”."
  for size in [3, 5, 15, 25] {
    expect describe_obstacle(ring(GridSize(size), :mirror))
      == "{opening} The dots along a mirror are in 2 separate runs, which leaves at least 2 loops. For one loop, set the symmetry to “None”."
  }
}

test "an even grid has no middle dot, and no dots along its mirror" {
  expect describe_obstacle(rectangle(4, 4).with_symmetry(:half_turn))
    == "{opening} With no dot in the very middle, this symmetry leaves at least two loops. For one loop, set the symmetry to “None” or “Mirror”."
}

test "where the middle is between two places, one loop needs a dot on each, and none between" {
  for (columns, rows, beside_middle) in [(4, 5, Spot { x: 1, y: 0 }), (5, 4, Spot { x: 0, y: 1 })] {
    for symmetry in [Symmetry.half_turn, :two_mirrors] {
      design = full(Grid { columns: GridSize(columns), rows: GridSize(rows) }, symmetry: symmetry)
      expect find_obstacle(design) is none and trace_loops(design).size == 1
      expect describe_obstacle(design.painted(beside_middle, :empty)).starts_with(
        "{opening} With no dot on either side of the very middle, this symmetry leaves at least two loops."
      )
    }
  }
}

test "on an oblong grid, no symmetry that needs a square is offered, even if the dots make one" {
  design = rectangle(3, 3).resized(columns: 1) else panic("there's no such grid")
  expect one_loop_symmetries(design) == [:free, :mirror, :two_mirrors, :half_turn]
}

test "the diagonal is only blamed if it has several dots" {
  expect describe_obstacle(rectangle(3, 3).with_symmetry(:four_mirrors))
    == "{opening} With four mirrors, each dot on a diagonal needs a loop of its own. For one loop, set the symmetry to “None”, “Mirror”, “Two mirrors”, “Half turn” or “Quarter turn”."
  cross = sketch(". o .\n\n. o .\n\n. . .", symmetry: :four_mirrors)
  expect describe_obstacle(cross)
    == "No single wall or bridge helps under this symmetry, but several together can make one loop."
}

test "two mirrors are stopped by holes along either of them" {
  for hole in [Spot { x: 2, y: 0 }, Spot { x: 0, y: 2 }] {
    design = rectangle(5, 5).with_symmetry(:two_mirrors).painted(hole, :empty)
    expect find_obstacle(design) == :runs_on_mirror(3)
    expect one_loop_symmetries(design).has(:mirror) == (hole.x != 0)
  }
}

test "a level mirror is stopped by holes along it, and Mirror isn't offered as the way out" {
  whole = rectangle(5, 5).with_symmetry(:level_mirror)
  expect find_obstacle(whole.painted(Spot { x: 0, y: 2 }, :empty)) is none

  // An upright mirror would do for these dots, but the button that says Mirror is already pressed.
  holed = whole.painted(Spot { x: 2, y: 0 }, :empty).painted(Spot { x: -2, y: 0 }, :empty)
  expect describe_obstacle(holed)
    == "{opening} The dots along a mirror are in 3 separate runs, which leaves at least 3 loops. For one loop, set the symmetry to “None” or “Half turn”."
}

test "a symmetry that would add dots isn't offered" {
  design = rectangle(4, 4).with_symmetry(:half_turn).painted(Spot { x: 3, y: 3 }, :empty)
  expect one_loop_symmetries(design) == [:free]
}

test "dots that only touch at their corners are separate groups" {
  expect describe_obstacle(sketch("o . o\n\n. o .\n\n. . ."))
    == "The dots are in 3 separate groups. Add dots until the groups touch side to side."
}

// Shows that dots can be one loop, knowing nothing of obstacles. It walls every dot off, and then
// grows a tree of bridges outward from the mirror or the middle. One line runs all round a tree.
fn tree_of_bridges(design: Design) -> Design {
  var tree = copy design
  for gap in design.gaps() { tree.paint(gap, :wall) }
  is_level = design.symmetry == :level_mirror
  root = design.dots().min_by(dot => {
    if is_level { (dot.y.abs(), dot.x.abs()) } else { (dot.x.abs(), dot.y.abs()) }
  }) else return tree

  // If there's a gap between the root and its twin, the tree starts with a bridge over that.
  x = if is_level { root.x } else { 0 }
  y = if design.symmetry == :mirror { root.y } else { 0 }
  tree.paint(Spot { x, y }, :bridge)

  var reached = Set.of(design.symmetry.twins(root)), waiting = Deque<Spot>()
  waiting.push_back(root)
  while waiting.pop_front() is some(dot) {
    for side in Side.all {
      neighbor = dot.moved(side, moves: 2)
      if not design.has_dot(neighbor) or reached.has(neighbor) { continue }
      tree.paint(dot.moved(side), :bridge)
      for twin in design.symmetry.twins(neighbor) { reached.add(twin) }
      waiting.push_back(neighbor)
    }
  }

  tree
}

fn fewest_loops(obstacle: Obstacle) -> Int {
  match obstacle {
    :islands(count) | :diagonal_dots(count) | :runs_on_mirror(count) => count
    :no_middle_dot | :no_middle_pair => 2
  }
}

// If an obstacle is named, no barriers that are tried get round it, and there's a way out that
// works. If none is named, one loop is within reach.
fn expect_true_reason(design: Design) {
  if design.dots().is_empty() { return }
  tree_loops = trace_loops(tree_of_bridges(design)).size
  obstacle = find_obstacle(design) else {
    expect tree_loops == 1
    return
  }

  expect 2 <= fewest_loops(obstacle) <= min(tree_loops, trace_loops(design).size)
  choices = one_loop_symmetries(design)
  expect choices.is_empty() == (obstacle is :islands(_))
  for symmetry in choices {
    tree = tree_of_bridges(design.with_symmetry(symmetry))
    expect trace_loops(tree).size == 1 and tree.dots() == design.dots()
  }
}

test "the reason that's given is true" (recipe: Recipe) { expect_true_reason(recipe.design()) }

test "the reason is true on every grid" {
  for design in every_grid() { expect_true_reason(design) }
}

test "the search never gets round an obstacle" (recipe: Recipe, seed: u8) {
  var rng = random.new(seed)
  design = recipe.design()
  joined = join_loops(design, edit rng) else design
  if find_obstacle(design) is some(obstacle) and not design.dots().is_empty() {
    expect trace_loops(joined).size >= fewest_loops(obstacle)
  }
}

// Every way to put these marks on these spots.
fn paintings(design: Design, spots: [Spot], marks: [Mark]) -> List<Design> {
  var designs: List<Design> = [design]
  for spot in design.symmetry.one_of_each(spots) {
    designs = designs.flat_map(partial => marks.map(mark => partial.painted(spot, mark)))
  }

  designs
}

fn every_set_of_dots(grid: Grid, symmetry: Symmetry) -> List<Design> {
  paintings(Design(grid, symmetry), full(grid).dots(), [:empty, :dot])
}

test "the reason is true for every small set of dots" {
  set_time_limit(120s)
  for symmetry in Symmetry.all {
    largest = match symmetry {
      :free => 3
      :mirror | :level_mirror | :half_turn => 4
      :two_mirrors | :quarter_turn | :four_mirrors => 6
    }

    for columns in 3..=largest {
      for rows in 3..=largest {
        grid = Grid { columns: GridSize(columns), rows: GridSize(rows) }
        if not grid.allows(symmetry) { continue }
        for design in every_set_of_dots(grid, symmetry) { expect_true_reason(design) }
      }
    }
  }
}

test "on the smallest grids, no barriers at all get round an obstacle" {
  grid = each(square(3), Grid { columns: 4, rows: 3 }, Grid { columns: 3, rows: 4 })
  for symmetry in Symmetry.all.filter(symmetry => symmetry != :free and grid.allows(symmetry)) {
    for dots in every_set_of_dots(grid, symmetry).filter(design => not design.dots().is_empty()) {
      obstacle = find_obstacle(dots) else continue
      for design in paintings(dots, dots.gaps(), [:empty, :wall, :bridge]) {
        expect trace_loops(design).size >= fewest_loops(obstacle)
      }
    }
  }
}

test "another symmetry is still offered if a new dot would leave several loops" {
  expect describe_obstacle(ring(5, :mirror), loops_with_dot: 2)
    .ends_with("keeps the symmetry. For one loop with no new dots, set the symmetry to “None”.")
}
