// Traces a design's lines into closed loops.
import ./design { Design }
import ./grid { Side, Spot, turned }
import ./line { Segment, Step, next_step, passage, retraces, segment_count }

part proofs/owners
part proofs/rotation

pub data Loop { steps: List<Step> }

// Each step leads to the next, and the last leads back to the first.
pub spec fn is_closed(design: Design, steps: [Step]) -> Bool {
  steps.size > 0
    and (every i in 1..steps.size { steps[i] == next_step(design, steps[i - 1]) })
    and steps[0] == next_step(design, steps[steps.size - 1])
}

pub spec fn times_in(steps: [Step], segment: Segment) -> Int {
  steps.count(step => step.segment() == segment)
}

pub spec fn times_traced(loops: [Loop], segment: Segment) -> Int {
  loops.sum(each_loop => times_in(each_loop.steps, segment))
}

// What `trace_loops` claims, under one name for other proofs.
pub spec fn is_tracing(design: Design, loops: [Loop]) -> Bool {
  opaque
  (every found in loops { is_closed(design, found.steps) }) and every segment: Segment {
    times_traced(loops, segment) == Int(design.has_dot(segment.dot))
  }
}

// The loops, in the order that a reader of the rows would meet them.
pub fn trace_loops(design: Design) -> List<Loop> {
  claim every found in result { is_closed(design, found.steps) }
  claim every segment: Segment {
    times_traced(result, segment) == Int(design.has_dot(segment.dot))
  }

  claim terminates
  claim never panics

  var loops = List<Loop>(), seen = List.filled(segment_count, false)
  segments = all_segments(design)
  for at, first in segments {
    // Only whole loops have been marked, so a line that starts outside them never meets one.
    invariant seen.size == segment_count and has_no_loose_end(design, seen)
    invariant every segment: Segment {
      times_traced(loops, segment) == Int(is_seen(design, seen, segment))
    }

    invariant every i in 0..at { is_seen(design, seen, segments[i]) }

    if seen[first.index()] { continue }
    start = Step { dot: first.dot, exit: first.side, is_clockwise: true }
    loops.push(follow(design, start, edit seen))
  }

  loops
}

spec fn count_of_length(loops: [Loop], length: Int) -> Int {
  loops.count(found => found.steps.size == length)
}

// A rotated design has as many loops as before, and as many of each length.
pub proof fn rotating_keeps_loops(design: Design, length: Int) {
  spec before = trace_loops(design)
  spec after = trace_loops(design.rotated())
  claim after.size == before.size
  claim count_of_length(after, length) == count_of_length(before, length)

  has_no_fewer_images(design, before, design.rotated(), after, true, length)
  has_no_fewer_images(design.rotated(), after, design, before, false, length)
}

fn all_segments(design: Design) -> List<Segment> {
  claim every segment: Segment { result.has(segment) == design.has_dot(segment.dot) }

  var segments = List<Segment>()
  dots = design.dots()
  for at, dot in dots {
    invariant every segment: Segment { segments.has(segment) == dots[..at].has(segment.dot) }

    for side in [Side.right, :bottom, :left, :top] { segments.push(Segment { dot, side }) }
  }

  segments
}

spec fn is_seen(design: Design, seen: [Bool], segment: Segment) -> Bool {
  design.has_dot(segment.dot) and seen[segment.index()]
}

spec fn has_no_loose_end(design: Design, seen: [Bool]) -> Bool {
  every step: Step {
    if is_seen(design, seen, step.segment()) {
      is_seen(design, seen, next_step(design, step).segment())
    }
  }
}

// Follows one line until it's back at its start. The part that's been followed has just two loose
// ends, so the line can't run into itself anywhere else.
fn follow(design: Design, start: Step, edit seen: List<Bool>) -> Loop {
  proved require seen.size == segment_count and has_no_loose_end(design, seen)
  proved require design.has_dot(start.dot) and not seen[start.segment().index()]
  claim seen.size == segment_count and has_no_loose_end(design, seen)
  claim is_closed(design, result.steps) and is_seen(design, seen, start.segment())
  claim every segment: Segment {
    Int(is_seen(design, seen, segment))
      == Int(is_seen(design, old seen, segment)) + times_in(result.steps, segment)
  }

  claim terminates

  var steps: List<Step> = [start], last = start
  seen[start.segment().index()] = true
  loop {
    invariant seen.size == segment_count
    invariant is_seen(design, seen, last.segment()) and is_seen(design, seen, start.segment())
    invariant steps.size > 0 and steps[0] == start and steps[steps.size - 1] == last
    invariant every i in 1..steps.size { steps[i] == next_step(design, steps[i - 1]) }
    invariant every segment: Segment {
      Int(is_seen(design, seen, segment))
        == Int(is_seen(design, old seen, segment)) + times_in(steps, segment)
    }

    invariant last != start.reversed()
    invariant every step: Step {
      if is_seen(design, seen, step.segment()) and step != last and step != start.reversed() {
        after = next_step(design, step)
        is_seen(design, seen, after.segment()) and after != start and after != last.reversed()
      }
    }

    decreases seen.count(is_marked => not is_marked)

    next = next_step(design, last)
    proof retraces(design, last)
    if next == start { return Loop { steps } }
    prove not seen[next.segment().index()]
    seen[next.segment().index()] = true
    steps.push(next)
    last = next
  }
}
