// Why it's enough to try the gaps where two loops meet. Give each segment the number of its loop.
// A change at any other gap only reconnects segments that have the same number, so every new loop
// lies within one old loop, and there can't be fewer than before. The same goes for a new dot that
// only touches one loop, if its segments are given that loop's number.
part of suggestions

// Every line that reaches this gap is part of the same loop.
spec fn has_one_loop(design: Design, loops: [Loop], gap: Spot) -> Bool {
  opaque
  every a: Step {
    every b: Step {
      if design.has_dot(a.dot) and design.has_dot(b.dot) and a.end() == gap and b.end() == gap {
        owner(loops, a.segment()) == owner(loops, b.segment())
      }
    }
  }
}

// Two designs differ only at gaps that a single loop of the first passes through.
spec fn differ_within_loops(before: Design, loops: [Loop], after: Design) -> Bool {
  opaque
  have_same_dots(before, after) and every gap: Spot {
    before.mark(gap) == after.mark(gap) or has_one_loop(before, loops, gap)
  }
}

proof fn new_line_keeps_owner(before: Design, loops: [Loop], after: Design, step: Step) {
  require is_tracing(before, loops) and differ_within_loops(before, loops, after)
  require after.has_dot(step.dot)
  claim owner(loops, next_step(after, step).segment()) == owner(loops, step.segment())

  prove before.has_dot(step.dot)
    and before.has_dot(step.neighbor()) == after.has_dot(step.neighbor())

  if before.mark(step.end()) == after.mark(step.end()) {
    prove next_step(after, step) == next_step(before, step)
    line_keeps_owner(before, loops, step)
  } else {
    moves_like_light(after, step)
    spec back = next_step(after, step).reversed()
    prove has_one_loop(before, loops, step.end())
    prove back.end() == step.end() and before.has_dot(back.dot)
    prove owner(loops, back.segment()) == owner(loops, step.segment())
  }
}

// The segment that runs up to an unused place from this direction, if there's a dot there.
spec fn facing(place: Spot, side: Side) -> Segment {
  Segment { dot: place.moved(side, moves: -2), side }
}

// The number of a loop that touches an unused place, if any does.
spec fn host(design: Design, loops: [Loop], place: Spot) -> Int {
  opaque
  side = if design.has_dot(facing(place, :top).dot) {
    Side.top
  } else if design.has_dot(facing(place, :right).dot) {
    Side.right
  } else if design.has_dot(facing(place, :bottom).dot) {
    Side.bottom
  } else {
    Side.left
  }

  owner(loops, facing(place, side))
}

// A segment's number, whether its dot is old or new.
spec fn number_of(design: Design, loops: [Loop], segment: Segment) -> Int {
  if design.has_dot(segment.dot) { owner(loops, segment) } else { host(design, loops, segment.dot) }
}

// A change takes no dot away, and its lines never go from one number to another.
spec fn keeps_numbers(before: Design, loops: [Loop], after: Design) -> Bool {
  opaque
  (every spot: Spot {
    if before.has_dot(spot) { after.has_dot(spot) }
  })
    and every step: Step {
      if after.has_dot(step.dot) { keeps_number(before, loops, after, step) }
    }
}

spec fn keeps_number(before: Design, loops: [Loop], after: Design, step: Step) -> Bool {
  number_of(before, loops, next_step(after, step).segment())
    == number_of(before, loops, step.segment())
}

// So each new loop lies within one old loop.
proof fn new_loop_keeps_number(
  before: Design,
  loops: [Loop],
  after: Design,
  new_loops: [Loop],
  i: Int,
  j: Int,
) {
  require is_tracing(before, loops) and is_tracing(after, new_loops)
  require keeps_numbers(before, loops, after)
  require 0 <= i < new_loops.size and 0 <= j < new_loops[i].steps.size

  spec steps = new_loops[i].steps
  claim number_of(before, loops, steps[j].segment()) == number_of(before, loops, steps[0].segment())

  if j > 0 {
    new_loop_keeps_number(before, loops, after, new_loops, i, j - 1)
    step_is_owned(after, new_loops, i, j - 1)
    prove keeps_number(before, loops, after, steps[j - 1])
    prove is_closed(after, steps)
  }
}

// The new loop that has an old loop's first segment.
spec fn heir(loops: [Loop], new_loops: [Loop], i: Int) -> Int {
  opaque
  if 0 <= i < loops.size and loops[i].steps.size > 0 {
    owner(new_loops, loops[i].steps[0].segment())
  } else {
    -1
  }
}

// The number that a new loop's segments have.
spec fn forebear(before: Design, loops: [Loop], new_loops: [Loop], k: Int) -> Int {
  opaque
  if 0 <= k < new_loops.size and new_loops[k].steps.size > 0 {
    number_of(before, loops, new_loops[k].steps[0].segment())
  } else {
    -1
  }
}

proof fn heir_leads_back(before: Design, loops: [Loop], after: Design, new_loops: [Loop], i: Int) {
  require is_tracing(before, loops) and is_tracing(after, new_loops)
  require keeps_numbers(before, loops, after) and 0 <= i < loops.size
  claim 0 <= heir(loops, new_loops, i) < new_loops.size
  claim forebear(before, loops, new_loops, heir(loops, new_loops, i)) == i

  spec segment = loops[i].steps[0].segment()
  step_is_owned(before, loops, i, 0)
  segment_is_owned(after, new_loops, segment)
  spec k = owner(new_loops, segment)
  new_loop_keeps_number(before, loops, after, new_loops, k, place_in(new_loops[k].steps, segment))
}

// No two old loops have the same heir, so there are at least as many new loops as old.
proof fn has_no_fewer_loops(before: Design, loops: [Loop], after: Design, new_loops: [Loop]) {
  require is_tracing(before, loops) and is_tracing(after, new_loops)
  require keeps_numbers(before, loops, after)
  claim new_loops.size >= loops.size

  prove every i in 0..loops.size {
    0 <= heir(loops, new_loops, i) < new_loops.size
      and forebear(before, loops, new_loops, heir(loops, new_loops, i)) == i
  } by {
    heir_leads_back(before, loops, after, new_loops, i)
  }

  pigeonhole_in_range(range_list(0, loops.size), i => heir(loops, new_loops, i), 0, new_loops.size)
}

proof fn barriers_join_nothing(before: Design, loops: [Loop], after: Design, new_loops: [Loop]) {
  require is_tracing(before, loops) and is_tracing(after, new_loops)
  require differ_within_loops(before, loops, after)
  claim new_loops.size >= loops.size

  prove every step: Step {
    if after.has_dot(step.dot) { keeps_number(before, loops, after, step) }
  } by {
    new_line_keeps_owner(before, loops, after, step)
  }

  has_no_fewer_loops(before, loops, after, new_loops)
}

spec fn are_owners(design: Design, loops: [Loop], owners: [Int]) -> Bool {
  owners.size == segment_count and every segment: Segment {
    if design.has_dot(segment.dot) { owners[segment.index()] == owner(loops, segment) }
  }
}

spec fn is_numbered_up_to(
  design: Design,
  loops: [Loop],
  owners: [Int],
  number: Int,
  at: Int,
) -> Bool {
  owners.size == segment_count and every segment: Segment {
    its_loop = owner(loops, segment)
    is_done = its_loop < number
      or (its_loop == number
        and number < loops.size
        and place_in(loops[number].steps, segment) < at)
    if design.has_dot(segment.dot) and is_done { owners[segment.index()] == its_loop }
  }
}

// Only one loop passes through a gap, unless the first of its twins is one of these places.
spec fn has_every_meeting(design: Design, loops: [Loop], places: [Spot]) -> Bool {
  opaque
  every first: Spot {
    every gap: Spot {
      if design.is_gap(first)
          and is_first_twin(design.symmetry, first)
          and are_twins(design.symmetry, first, gap) {
        places.has(first) or has_one_loop(design, loops, gap)
      }
    }
  }
}

proof fn has_first_twin(design: Design, gap: Spot) {
  require design.is_on_grid(gap)
  claim any first: Spot {
    are_twins(design.symmetry, gap, first) and is_first_twin(design.symmetry, first)
  }
}

proof fn no_other_gap_helps(design: Design, loops: [Loop], places: [Spot]) {
  require identical(loops, trace_loops(design)) and has_every_meeting(design, loops, places)
  require every place in places { is_no_help(design, place, loops.size) }
  claim no_barrier_helps(design)

  prove every gap in design.gaps() {
    every mark: Mark { joins_nothing(design, gap, mark) }
  } by {
    has_first_twin(design, gap)
    prove every first: Spot {
      if are_twins(design.symmetry, gap, first) and is_first_twin(design.symmetry, first) {
        joins_nothing(design, gap, mark)
      }
    } by {
      mark_is_no_help(design, loops, places, gap, first, mark)
    }
  }
}

proof fn mark_is_no_help(
  design: Design,
  loops: [Loop],
  places: [Spot],
  gap: Spot,
  first: Spot,
  mark: Mark,
) {
  require identical(loops, trace_loops(design)) and has_every_meeting(design, loops, places)
  require every place in places { is_no_help(design, place, loops.size) }
  require design.is_gap(gap)
    and are_twins(design.symmetry, gap, first)
    and is_first_twin(design.symmetry, first)
  claim joins_nothing(design, gap, mark)

  spec after = design.painted(gap, mark)
  is_orderly(design)
  twin_can_hold(design, gap, first, :wall)
  if places.has(first) and mark != design.mark(first) and mark != :dot {
    // Painting either twin gives the same design, and the first has been tried.
    spec tried = design.painted(first, mark)
    prove every spot: Spot { tried.mark(spot) == after.mark(spot) }
    barriers_join_nothing(tried, trace_loops(tried), after, trace_loops(after))
  } else {
    prove every spot: Spot {
      design.mark(spot) == after.mark(spot)
        or (not places.has(first) and are_twins(design.symmetry, first, spot))
    }

    barriers_join_nothing(design, loops, after, trace_loops(after))
  }
}

proof fn is_no_meeting(design: Design, loops: [Loop], owners: [Int], gap: Spot) {
  require are_owners(design, loops, owners)
    and design.is_gap(gap)
    and not is_meeting(design, owners, gap)
  claim has_one_loop(design, loops, gap)
}
