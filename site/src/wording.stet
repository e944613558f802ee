// Puts places, moves and suggestions into words.
import ./design { Design }
import ./grid { Side, Spot }
import ./guide { Move }
import ./line { Step, passage }
import ./suggestions { Suggestion }

const letters = "ABCDEFGHIJKLMNOPQRSTUVWXY"

pub fn column_name(design: Design, x: Int) -> Text {
  index = (x + design.grid.columns - 1) / 2
  letters[index..index + 1]
}

pub fn row_number(design: Design, y: Int) -> Int { (y + design.grid.rows + 1) / 2 }

// A dot is named as a square on a map is, such as C4.
pub fn dot_name(design: Design, dot: Spot) -> Text {
  "{column_name(design, dot.x)}{row_number(design, dot.y)}"
}

pub fn gap_name(design: Design, gap: Spot) -> Text {
  (first, second) = design.beside(gap)
  "between {dot_name(design, first)} and {dot_name(design, second)}"
}

pub fn describe_spot(design: Design, spot: Spot) -> Text {
  mark = design.mark(spot)
  if design.is_dot_place(spot) {
    return "{if mark == :dot { "Dot" } else { "No dot" }} at {dot_name(design, spot)}"
  }

  if not design.is_gap(spot) { return "Nothing goes here" }
  "{if mark == :empty { "Crossing" } else { "A {mark.name}" }} {gap_name(design, spot)}"
}

pub fn describe_suggestion(design: Design, suggestion: Suggestion) -> Text {
  spot = suggestion.spot
  (present, wanted) = (design.mark(spot), suggestion.mark)
  match (present, wanted) {
    (_, :dot) => "Add a dot at {dot_name(design, spot)}"
    (:empty, _) => "Add a {wanted.name} {gap_name(design, spot)}"
    (_, :empty) => "Remove the {present.name} {gap_name(design, spot)}"
    else => "Make the {present.name} {gap_name(design, spot)} a {wanted.name}"
  }
}

pub fn describe_move(design: Design, move: Move) -> Text {
  (first, last) = (move.steps[0], move.steps[move.steps.size - 1])
  var words = if move.is_first {
    "Start {place_name(design, first.dot, first.entry())}. "
  } else {
    ""
  }

  words += describe_sweep(design, move.steps)
  if passage(design, last) == :glide {
    words += ", and glide along the bridge to {dot_name(design, last.neighbor())}"
  }

  words + if move.is_last { ". That closes the loop." } else { "." }
}

fn describe_sweep(design: Design, steps: [Step]) -> Text {
  last = steps[steps.size - 1]
  curled = steps.count(step => step.dot == last.dot)
  if curled == 1 {
    return "{describe_run(steps)}, until you’re {place_name(design, last.dot, last.exit)}"
  }

  run = steps[..steps.size - curled]
  opening = if run.is_empty() { "Curl" } else { "{describe_run(run)}, then curl" }
  way = if last.is_clockwise { "clockwise" } else { "counterclockwise" }
  dot = dot_name(design, last.dot)
  if curled == 4 {
    "{opening} {way} all the way round {dot}"
  } else {
    "{opening} {way} round {dot} until you’re {position(last.exit)} it"
  }
}

fn describe_run(run: [Step]) -> Text {
  (across, down) = run[0].heading()
  vertical = if down > 0 { "down" } else { "up" }
  horizontal = if across > 0 { "right" } else { "left" }
  "Go {vertical} and {horizontal} past {run.size.with_noun("dot", "dots")}"
}

fn place_name(design: Design, dot: Spot, side: Side) -> Text {
  "{position(side)} {dot_name(design, dot)}"
}

table position(side: Side) -> Str {
  :top    => "above"
  :right  => "right of"
  :bottom => "below"
  :left   => "left of"
}
