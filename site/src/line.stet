// How the line moves. It passes each dot on four slanting segments, which make a diamond round it.
// Where two diamonds touch, the lines cross, unless a barrier turns them.
import ./design { Design, index_of, spot_count }
import ./grid { Side, Spot, turned }

// One side of a dot's diamond, named for the end that it reaches going clockwise.
pub data Segment { dot: Spot, side: Side }

pub const segment_count = 4 * spot_count

pub fn Segment.index(self) -> Int { 4 * index_of(@dot) + Int(@side) }

// A segment, drawn in one of its two directions.
pub data Step { dot: Spot, exit: Side, is_clockwise: Bool }

pub fn Step.entry(self) -> Side { turned(@exit, not @is_clockwise) }

pub fn Step.start(self) -> Spot { @dot.moved(@entry()) }

pub fn Step.end(self) -> Spot { @dot.moved(@exit) }

pub fn Step.neighbor(self) -> Spot { @dot.moved(@exit, moves: 2) }

// How far it goes across and down, each of which is 1 or -1.
pub fn Step.heading(self) -> (Int, Int) { (@exit.dx - @entry().dx, @exit.dy - @entry().dy) }

pub fn Step.segment(self) -> Segment {
  Segment { dot: @dot, side: if @is_clockwise { @exit } else { @entry() } }
}

pub fn Step.reversed(self) -> Step {
  Step { dot: @dot, exit: @entry(), is_clockwise: not @is_clockwise }
}

// What the line does at the end of a step. It crosses straight over to the neighbor, curls on round
// its own dot, or glides along a bridge to the neighbor.
pub type Passage = cross | curl | glide

pub fn passage(design: Design, step: Step) -> Passage {
  if not design.has_dot(step.neighbor()) { return :curl }
  match design.mark(step.end()) {
    :wall => :curl
    :bridge => :glide
    :empty | :dot => :cross
  }
}

pub fn next_step(design: Design, step: Step) -> Step {
  is_clockwise = step.is_clockwise
  onward = turned(step.exit, is_clockwise)
  match passage(design, step) {
    :cross => Step { dot: step.neighbor(), exit: onward, is_clockwise: not is_clockwise }
    :curl => Step { dot: step.dot, exit: onward, is_clockwise }
    :glide => Step { dot: step.neighbor(), exit: step.entry(), is_clockwise }
  }
}

// The line never jumps, and never leaves the dots. It goes straight through an open gap, and
// bounces off a barrier or the design's edge as light does off a mirror.
pub proof fn moves_like_light(design: Design, step: Step) {
  require design.has_dot(step.dot)

  spec next = next_step(design, step)
  spec is_blocked = not design.has_dot(step.neighbor()) or design.mark(step.end()) == :wall
  spec is_bridged = not is_blocked and design.mark(step.end()) == :bridge
  spec flips_across = if step.exit.dx != 0 { is_blocked } else { is_bridged }
  spec flips_down = if step.exit.dy != 0 { is_blocked } else { is_bridged }
  claim next.start() == step.end() and design.has_dot(next.dot)
  claim next.heading().0 == if flips_across { -step.heading().0 } else { step.heading().0 }
  claim next.heading().1 == if flips_down { -step.heading().1 } else { step.heading().1 }
}

// Walking a line backward retraces it, so two lines can never run together into one.
pub proof fn retraces(design: Design, step: Step) {
  require design.has_dot(step.dot)
  claim next_step(design, next_step(design, step).reversed()) == step.reversed()
  claim next_step(design, step).segment() != step.segment()
  claim design.has_dot(next_step(design, step).dot)
}
