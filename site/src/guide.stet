// Cuts the loops into moves, each of which a hand can make in one sweep: a straight run, and then
// a curl round one dot.
import ./design { Design }
import ./line { Segment, Step, next_step, passage }
import ./loops { Loop, times_in, times_traced, trace_loops }

// A printed picture shows this many moves, which is few enough to tell them apart.
pub const moves_per_picture = 6

pub data Move { loop_index: Int, steps: List<Step>, is_first: Bool, is_last: Bool }

// The moves of every loop, in the order to draw them.
pub fn plan_moves(design: Design) -> List<Move> {
  // The guide goes through the loops in turn, and through each from its first step to its last.
  claim result.flat_map(move => move.steps) == trace_loops(design).flat_map(found => found.steps)

  // No segment is left out, drawn twice or made up.
  claim every segment: Segment {
    times_guided(result, segment) == Int(design.has_dot(segment.dot))
  }

  // The hand is never lifted within a move.
  claim every move in result { is_unbroken(design, move.steps) }

  var moves = List<Move>()
  loops = trace_loops(design)
  for index, found in loops {
    invariant every segment: Segment {
      times_guided(moves, segment) == times_traced(loops[..index], segment)
    }

    moves.append(cut_into_moves(design, found.steps, index))
  }

  moves
}

spec fn times_guided(moves: [Move], segment: Segment) -> Int {
  moves.sum(move => times_in(move.steps, segment))
}

spec fn is_unbroken(design: Design, steps: [Step]) -> Bool {
  steps.size > 0 and every i in 1..steps.size { steps[i] == next_step(design, steps[i - 1]) }
}

fn cut_into_moves(design: Design, steps: [Step], loop_index: Int) -> List<Move> {
  proved require is_unbroken(design, steps)
  claim result.flat_map(move => move.steps) == steps
  claim every segment: Segment { times_guided(result, segment) == times_in(steps, segment) }
  claim every move in result { is_unbroken(design, move.steps) }

  var moves = List<Move>(), from = 0
  for to in 1..=steps.size {
    invariant 0 <= from < to and (to <= steps.size or from == steps.size)
    invariant moves.flat_map(move => move.steps) == steps[..from]
    invariant every segment: Segment {
      times_guided(moves, segment) == times_in(steps[..from], segment)
    }

    invariant every move in moves { is_unbroken(design, move.steps) }

    is_last = to == steps.size
    if is_last or is_whole_move(design, steps[from..to]) {
      moves.push(Move { loop_index, steps: steps[from..to], is_first: from == 0, is_last })
      from = to
    }
  }

  moves
}

// A move ends at a bridge, or where it leaves the dot that it has curled round.
fn is_whole_move(design: Design, steps: [Step]) -> Bool {
  last = steps[steps.size - 1]
  match passage(design, last) {
    :glide => true
    :curl => false
    :cross => steps.size > 1 and steps[steps.size - 2].dot == last.dot
  }
}
