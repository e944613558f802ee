// Which loop each segment is in, for the proofs that compare two designs' loops.
part of loops

// The number of the loop that a segment is in, and its place in that loop.
pub spec fn owner(loops: [Loop], segment: Segment) -> Int {
  opaque
  loops.find_where(found => times_in(found.steps, segment) > 0) else -1
}

pub spec fn place_in(steps: [Step], segment: Segment) -> Int {
  opaque
  steps.find_where(step => step.segment() == segment) else -1
}

pub proof fn segment_is_owned(design: Design, loops: [Loop], segment: Segment) {
  require is_tracing(design, loops) and design.has_dot(segment.dot)

  spec i = owner(loops, segment)
  claim 0 <= i < loops.size
  claim 0 <= place_in(loops[i].steps, segment) < loops[i].steps.size
  claim loops[i].steps[place_in(loops[i].steps, segment)].segment() == segment
}

pub proof fn step_is_owned(design: Design, loops: [Loop], i: Int, j: Int) {
  require is_tracing(design, loops) and 0 <= i < loops.size and 0 <= j < loops[i].steps.size

  spec segment = loops[i].steps[j].segment()
  claim design.has_dot(segment.dot) and owner(loops, segment) == i

  prove times_traced(loops, segment) == Int(design.has_dot(segment.dot))
}

// A line stays in its loop, whichever way it's followed.
pub proof fn line_keeps_owner(design: Design, loops: [Loop], step: Step) {
  require is_tracing(design, loops) and design.has_dot(step.dot)
  claim owner(loops, next_step(design, step).segment()) == owner(loops, step.segment())

  segment_is_owned(design, loops, step.segment())
  spec i = owner(loops, step.segment())
  spec steps = loops[i].steps
  spec j = place_in(steps, step.segment())
  prove is_closed(design, steps)
  if steps[j] == step {
    spec next = if j + 1 < steps.size { j + 1 } else { 0 }
    step_is_owned(design, loops, i, next)
  } else {
    // The line is being followed backward, and so retraces the step before.
    spec previous = if j > 0 { j - 1 } else { steps.size - 1 }
    prove steps[j] == next_step(design, steps[previous])
    step_is_owned(design, loops, i, previous)
  }
}
