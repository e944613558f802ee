// Cuts the loops into moves, each of which a hand can make in one sweep: a straight run, and then
// a curl round one dot.
import ./design { Design }
import ./line { Segment, Step, next_step, passage }
import ./loops { Loop, times_in, times_traced, trace_loops }

// A printed picture shows this many moves, which is few enough to tell them apart.
pub const moves_per_picture = 6

pub data Move { loop_index: Int, steps: List<Step>, is_first: Bool, is_last: Bool }

// The moves of every loop, in the order to draw them.
pub fn plan_moves(design: Design) -> List<Move> {
  // The guide goes through the loops in turn, and through each from its first step to its last.
  claim result.flat_map(move => move.steps) == trace_loops(design).flat_map(found => found.steps)

  // No segment is left out, drawn twice or made up.
  claim every segment: Segment {
    times_guided(result, segment) == Int(design.has_dot(segment.dot))
  }

  // The hand is never lifted within a move.
  claim every move in result { is_unbroken(design, move.steps) }

  // The moves that have a loop's number draw that loop, and nothing else.
  claim every index, found in trace_loops(design) { steps_of_loop(result, index) == found.steps }
  claim every i in 0..result.size { is_flagged(result, i) }

  // Whoever follows the flags starts each loop at its start, only lifts the hand once it has
  // closed, and has no loop left open at the end.
  claim every move in result { has_true_ends(design, trace_loops(design), move) }
  claim every i in 1..result.size { leads_on(design, result[i - 1], result[i]) }

  var moves = List<Move>()
  loops = trace_loops(design)
  for index, found in loops {
    invariant every segment: Segment {
      times_guided(moves, segment) == times_traced(loops[..index], segment)
    }

    invariant if index == 0 {
      moves.is_empty()
    } else {
      moves.size > 0 and moves[moves.size - 1].loop_index == index - 1
    }

    added = cut_into_moves(design, found.steps, index)

    prove every done in 0..=index { steps_of_loop(moves + added, done) == loops[done].steps } by {
      appending_a_loop(moves, added, index, done)
    }

    moves.append(added)
  }

  moves
}

spec fn times_guided(moves: [Move], segment: Segment) -> Int {
  moves.sum(move => times_in(move.steps, segment))
}

spec fn is_unbroken(design: Design, steps: [Step]) -> Bool {
  steps.size > 0 and every i in 1..steps.size { steps[i] == next_step(design, steps[i - 1]) }
}

spec fn steps_of_loop(moves: [Move], index: Int) -> [Step] {
  moves.filter(move => move.loop_index == index).flat_map(move => move.steps)
}

// `is_first` and `is_last` mark just where the loop's number changes.
spec fn is_flagged(moves: [Move], i: Int) -> Bool {
  0 <= i < moves.size
    and moves[i].is_first == (i == 0 or moves[i - 1].loop_index != moves[i].loop_index)
    and moves[i].is_last == (i == moves.size - 1 or moves[i + 1].loop_index != moves[i].loop_index)
}

// A first move begins with its loop's first step, and a last one leads back to that.
spec fn has_true_ends(design: Design, loops: [Loop], move: Move) -> Bool {
  found = loops.get(move.loop_index) else return false
  start = found.steps.first()
  last = move.steps.last() else return false
  (if move.is_first { move.steps[0] == start })
    and (if move.is_last { next_step(design, last) == start })
}

// The next move goes on from where this one ends, unless it begins the next loop.
spec fn leads_on(design: Design, move: Move, next: Move) -> Bool {
  if move.is_last { return next.loop_index == move.loop_index + 1 }
  last = move.steps.last() else return false
  next.steps.first() == next_step(design, last)
}

fn cut_into_moves(design: Design, steps: [Step], loop_index: Int) -> List<Move> {
  proved require is_unbroken(design, steps)
  claim result.flat_map(move => move.steps) == steps
  claim every segment: Segment { times_guided(result, segment) == times_in(steps, segment) }
  claim every move in result { is_unbroken(design, move.steps) }
  claim result.size > 0
    and result[0].steps.first() == steps.first()
    and result[result.size - 1].steps.last() == steps.last()
  claim every i, move in result {
    move.loop_index == loop_index
      and move.is_first == (i == 0)
      and move.is_last == (i == result.size - 1)
  }

  claim every i in 1..result.size { leads_on(design, result[i - 1], result[i]) }

  var moves = List<Move>(), from = 0
  for to in 1..=steps.size {
    invariant 0 <= from < to and (to <= steps.size or from == steps.size)
    invariant moves.flat_map(move => move.steps) == steps[..from]
    invariant every segment: Segment {
      times_guided(moves, segment) == times_in(steps[..from], segment)
    }

    invariant every move in moves { is_unbroken(design, move.steps) }

    invariant (from == 0) == moves.is_empty()
    invariant if from > 0 {
      moves[0].steps.first() == steps.first()
        and moves[moves.size - 1].steps.last() == steps[from - 1]
    }

    invariant every i, move in moves {
      move.loop_index == loop_index
        and move.is_first == (i == 0)
        and move.is_last == (i == moves.size - 1 and from == steps.size)
    }

    invariant every i in 1..moves.size { leads_on(design, moves[i - 1], moves[i]) }

    is_last = to == steps.size
    if is_last or is_whole_move(design, steps[from..to]) {
      moves.push(Move { loop_index, steps: steps[from..to], is_first: from == 0, is_last })
      from = to
    }
  }

  moves
}

// A move ends at a bridge, or where it leaves the dot that it has curled round.
fn is_whole_move(design: Design, steps: [Step]) -> Bool {
  last = steps[steps.size - 1]
  match passage(design, last) {
    :glide => true
    :curl => false
    :cross => steps.size > 1 and steps[steps.size - 2].dot == last.dot
  }
}

proof fn appending_a_loop(moves: [Move], added: [Move], index: Int, asked: Int) {
  require every move in moves { move.loop_index < index }
  require every move in added { move.loop_index == index }
  claim steps_of_loop(moves + added, asked)
    == if asked == index { added.flat_map(move => move.steps) } else { steps_of_loop(moves, asked) }
}
