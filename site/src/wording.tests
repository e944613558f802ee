import ./courtyard { Courtyard, Lengths }
import ./design { Grid, Mark, square }
import ./fill { fill }
import ./guide { plan_moves }
import ./sketch { Recipe, every_grid, rectangle, sketch }

fn guide_words(design: Design) -> List<Text> {
  plan_moves(design).map(move => describe_move(design, move))
}

test "the guide to a row of three dots" {
  expect guide_words(rectangle(3, 1)) == [
    "Start above A1. Go down and right past 1 dot, then curl counterclockwise round B1 until you’re right of it.",
    "Curl clockwise all the way round C1.",
    "Curl counterclockwise round B1 until you’re left of it.",
    "Curl clockwise round A1 until you’re above it. That closes the loop.",
  ]
}

test "the guide to a bridge and a lone dot" {
  design = sketch("""
    o=o .

    . . .

    . o .
    """)
  expect guide_words(design) == [
    "Start above A1. Go down and right past 1 dot, until you’re right of A1, and glide along the bridge to B1.",
    "Curl clockwise all the way round B1, and glide along the bridge to A1.",
    "Curl clockwise round A1 until you’re above it. That closes the loop.",
    "Start above B3. Curl clockwise all the way round B3. That closes the loop.",
  ]
}

test "the largest grid's diagonal runs from A1 to Y25" {
  design = Design(square(25), :free)
  expect List.filled_by(25, i => dot_name(design, Spot { x: 2 * i - 24, y: 2 * i - 24 })).join(" ")
    == "A1 B2 C3 D4 E5 F6 G7 H8 I9 J10 K11 L12 M13 N14 O15 P16 Q17 R18 S19 T20 U21 V22 W23 X24 Y25"
}

test "each kind of suggestion has its words" {
  design = rectangle(3, 2).painted(Spot { x: 2, y: -1 }, :wall)
  for (x, y, mark, words) in [
    (-1, 0, Mark.bridge, "Add a bridge between A2 and B2"),
    (2, -1, :empty, "Remove the wall between C1 and C2"),
    (2, -1, :bridge, "Make the wall between C1 and C2 a bridge"),
    (0, 2, :dot, "Add a dot at B3"),
  ] {
    suggestion = Suggestion { spot: Spot { x, y }, mark, loop_count: 1 }
    expect describe_suggestion(design, suggestion) == words
  }
}

// Someone who draws from the guide's words alone. They know only how large the grid is. Each
// segment that they draw is kept as the sum of its two ends, which is the same in either direction.
type Reader { grid: Grid, hand: Spot, start: Spot, drawn: List<Spot> = [] }

fn after(text: Str, opening: Str) -> Str? { text.cut_text(opening).1 }

fn Reader.dot(self, text: Str) -> Spot {
  row = text[1..text.bytes.skip(1, ascii_set("0123456789"))].to_int() else panic("no row")
  Spot { x: 2 * Int(text[0] - 'A') + 1 - @grid.columns, y: 2 * row - 1 - @grid.rows }
}

fn side_in(text: Str) -> (Int, Int) {
  for (word, x, y) in [("above", 0, -1), ("below", 0, 1), ("left", -1, 0), ("right", 1, 0)] {
    if text.starts_with(word) { return (x, y) }
  }

  panic("no side")
}

fn Reader.place(self, text: Str) -> Spot {
  (x, y) = side_in(text)
  dot = @dot(text[text.bytes.find_in(ascii_set_where(c => c is 'A'..='Z')) else panic("no dot")..])
  Spot { x: dot.x + x, y: dot.y + y }
}

fn Reader.draw_to(edit self, x: Int, y: Int) {
  @drawn.push(Spot { x: @hand.x + x, y: @hand.y + y })
  @hand = Spot { x, y }
}

fn Reader.run(edit self, words: Str) {
  count = (after(words, "past ") else return).cut(' ').0.to_int() else panic("no count")
  dx = if words.contains("and right") { 1 } else { -1 }
  dy = if words.contains("Go down") { 1 } else { -1 }
  for _ in 0..count { @draw_to(@hand.x + dx, @hand.y + dy) }
  if after(words, ", until you’re ") is some(place) { expect @hand == @place(place) }
}

fn Reader.curl(edit self, words: Str) {
  dot = @dot(after(words, "round ") else return)
  sign = if words.contains("counter") { -1 } else { 1 }
  goal = after(words, "you’re ").map(side_in) else (@hand.x - dot.x, @hand.y - dot.y)
  for _ in 0..4 {
    @draw_to(dot.x - sign * (@hand.y - dot.y), dot.y + sign * (@hand.x - dot.x))
    if (@hand.x - dot.x, @hand.y - dot.y) == goal { return }
  }

  panic("the curl never gets there")
}

test "the words alone are enough to draw each segment once, in order" (recipe: Recipe) {
  draw_from_words(recipe.design())
}

test "the words are enough on every grid" {
  for design in every_grid() { draw_from_words(design) }
}

test "the words are enough for a filled courtyard's 900 segments" {
  design = fill(Courtyard(Lengths { width: 12, depth: 5, spacing: 90 })).design
  expect design.dots().size == 225
  draw_from_words(design)
}

fn draw_from_words(design: Design) {
  var reader = Reader { grid: design.grid, hand: Spot { x: 0, y: 0 }, start: Spot { x: 0, y: 0 } }
  var is_drawing = false
  for words in guide_words(design) {
    expect words.starts_with("Start") == not is_drawing
    if after(words, "Start ") is some(place) {
      reader.start = reader.place(place)
      reader.hand = reader.start
    }

    reader.run(words)
    reader.curl(words)
    is_drawing = not words.ends_with("closes the loop.")
    if not is_drawing { expect reader.hand == reader.start }
  }

  steps = plan_moves(design).flat_map(move => move.steps)
  expect not is_drawing and Set.of(reader.drawn).size == 4 * design.dots().size
  expect reader.drawn == steps.map(step => Spot {
    x: step.start().x + step.end().x,
    y: step.start().y + step.end().y,
  })
}
