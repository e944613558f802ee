// Why some dots can't be one loop, whatever barriers are put between them.
import ./design { Design }
import ./grid { Side, Spot }
import ./islands { count_islands }
import ./symmetry { Symmetry }

// There are always at least as many loops as each number.
pub type Obstacle =
  | islands(Int)
  | diagonal_dots(Int)
  | no_middle_dot
  | no_middle_pair
  | runs_on_mirror(Int)

// What keeps a design's dots from being one loop under its symmetry, or none if they can be.
pub fn find_obstacle(design: Design) -> Obstacle? {
  islands = count_islands(design)
  if islands > 1 { return :islands(islands) }

  // A loop that meets a mirror at a right angle is its own image, and does so just twice. The line
  // meets a mirror in that way on both sides of a dot on a diagonal, and at both ends of a run.
  diagonal_dots = design.dots().count(dot => dot.x == dot.y)
  if design.symmetry == :four_mirrors and diagonal_dots > 1 { return :diagonal_dots(diagonal_dots) }

  // A single loop that looks the same upside down winds round the middle an odd number of times,
  // which the line only does round a dot, or else it passes through a gap there. The middle lies
  // between two places if the columns are odd in number and the rows even, or the other way round.
  middle = Spot { x: 0, y: 0 }
  if design.symmetry is not :free | :mirror | :level_mirror
      and not design.has_dot(middle)
      and not design.is_gap(middle) {
    return if design.grid.columns % 2 == design.grid.rows % 2 {
      :no_middle_dot
    } else {
      :no_middle_pair
    }
  }

  runs = match design.symmetry {
    :mirror => runs_through_middle(design, :top)
    :level_mirror => runs_through_middle(design, :left)
    :two_mirrors | :four_mirrors =>
      max(runs_through_middle(design, :top), runs_through_middle(design, :left))
    :free | :half_turn | :quarter_turn => 0
  }

  if runs > 1 { :runs_on_mirror(runs) } else { none }
}

// The unbroken runs of dots on the line from the middle of this side to the middle of the opposite.
fn runs_through_middle(design: Design, side: Side) -> Int {
  design.dots().count(dot => {
    dot.x * side.dy == dot.y * side.dx and not design.has_dot(dot.moved(side, moves: 2))
  })
}

// The symmetries that would add no dots to a design, and under which those can be one loop.
pub fn one_loop_symmetries(design: Design) -> List<Symmetry> {
  design.symmetry.choices().filter(symmetry => {
    if not design.grid.allows(symmetry) { return false }
    changed = design.with_symmetry(symmetry)
    changed.dots() == design.dots() and find_obstacle(changed) is none
  })
}

// What to say when a design has several loops and no barrier helps. `loops_with_dot` is how many
// the best new dot would leave, if any is suggested.
pub fn describe_obstacle(design: Design, loops_with_dot: Int? = none) -> Text {
  offer = if loops_with_dot is none {
    ""
  } else {
    " A new dot, as below, leaves fewer loops and keeps the symmetry."
  }

  reason = match find_obstacle(design) {
    none => return "No single wall or bridge helps under this symmetry, but several together can make one loop.{offer}"
    some(:islands(count)) => return "The dots are in {count} separate groups. Add dots until the groups touch side to side.{offer}"
    some(:diagonal_dots(_)) => "With four mirrors, each dot on a diagonal needs a loop of its own."
    some(:no_middle_dot) =>
      "With no dot in the very middle, this symmetry leaves at least two loops."
    some(:no_middle_pair) =>
      "With no dot on either side of the very middle, this symmetry leaves at least two loops."
    some(:runs_on_mirror(count)) =>
      "The dots along a mirror are in {count} separate runs, which leaves at least {count} loops."
  }

  opening = "No single wall or bridge helps. {reason}{offer}"
  if loops_with_dot == 1 { return opening }
  goal = if loops_with_dot is none { "one loop" } else { "one loop with no new dots" }
  choices = one_loop_symmetries(design).map(symmetry => "“{symmetry.label}”")
  "{opening} For {goal}, set the symmetry to {any_of(choices)}."
}

fn any_of(choices: [Text]) -> Text {
  if choices.size <= 2 { return choices.join(" or ") }
  "{choices[..choices.size - 1].join(", ")} or {choices[choices.size - 1]}"
}
