// Why it's enough to try a new dot where it would touch two loops, or one of its own twins.
part of suggestions

// Only one loop touches this place, if any does, and none of its twins is next to it.
spec fn is_aloof(design: Design, loops: [Loop], place: Spot) -> Bool {
  opaque
  design.is_on_grid(place) and every side: Side {
    segment = facing(place, side)
    not are_twins(design.symmetry, place, segment.dot)
      and if design.has_dot(segment.dot) { owner(loops, segment) == host(design, loops, place) }
  }
}

proof fn could_not_join(design: Design, loops: [Loop], owners: [Int], place: Spot) {
  require are_owners(design, loops, owners) and design.is_on_grid(place)
  require not could_join(design, owners, place)
  claim is_aloof(design, loops, place)
}

// Both of the segments that reach a place from one side are its host's.
proof fn is_hosted(design: Design, loops: [Loop], step: Step) {
  require is_tracing(design, loops) and design.has_dot(step.dot)
  require not design.has_dot(step.neighbor()) and is_aloof(design, loops, step.neighbor())
  claim owner(loops, step.segment()) == host(design, loops, step.neighbor())

  line_keeps_owner(design, loops, step)
  prove facing(step.neighbor(), step.exit) == Segment { dot: step.dot, side: step.exit }
}

// `after` has new dots on an unused place and its twins, all of which are aloof.
spec fn adds_aloof_dots(before: Design, loops: [Loop], after: Design, place: Spot) -> Bool {
  opaque
  every spot: Spot {
    if are_twins(before.symmetry, place, spot) {
      after.has_dot(spot) and before.mark(spot) == :empty and is_aloof(before, loops, spot)
    } else {
      after.mark(spot) == before.mark(spot)
    }
  }
}

spec fn is_same_or_new_dot(before: Design, after: Design, spot: Spot) -> Bool {
  opaque
  after.mark(spot) == before.mark(spot) or (after.has_dot(spot) and before.mark(spot) == :empty)
}

proof fn only_adds_dots(before: Design, loops: [Loop], after: Design, place: Spot, spot: Spot) {
  require adds_aloof_dots(before, loops, after, place)
  claim is_same_or_new_dot(before, after, spot)
}

// A line that doesn't go on to a new dot goes where it went before.
proof fn old_line_is_unchanged(before: Design, after: Design, step: Step) {
  require is_same_or_new_dot(before, after, step.end())
  require is_same_or_new_dot(before, after, step.neighbor())
  require before.has_dot(next_step(after, step).dot)
  claim next_step(after, step) == next_step(before, step)
}

proof fn new_dot_keeps_number(
  before: Design,
  loops: [Loop],
  after: Design,
  place: Spot,
  step: Step,
) {
  require is_tracing(before, loops) and adds_aloof_dots(before, loops, after, place)
  require after.has_dot(step.dot)
  claim keeps_number(before, loops, after, step)

  spec next = next_step(after, step)
  retraces(after, step)
  if before.has_dot(step.dot) {
    if before.has_dot(next.dot) {
      only_adds_dots(before, loops, after, place, step.end())
      only_adds_dots(before, loops, after, place, step.neighbor())
      old_line_is_unchanged(before, after, step)
      line_keeps_owner(before, loops, step)
    } else {
      prove next.dot == step.neighbor()
      is_hosted(before, loops, step)
    }
  } else if next.dot != step.dot {
    spec back = next.reversed()
    prove back.neighbor() == step.dot and facing(step.dot, back.exit).dot == next.dot
    prove is_aloof(before, loops, step.dot)
    prove not are_twins(before.symmetry, step.dot, next.dot)
    prove not are_twins(before.symmetry, place, next.dot)
    is_hosted(before, loops, back)
  }
}

// Every unused place is aloof, unless the first of its twins is one of these.
spec fn has_every_joining_place(design: Design, loops: [Loop], places: [Spot]) -> Bool {
  opaque
  every first: Spot {
    every place: Spot {
      if design.is_dot_place(first)
          and not design.has_dot(first)
          and is_first_twin(design.symmetry, first)
          and are_twins(design.symmetry, first, place) {
        places.has(first) or is_aloof(design, loops, place)
      }
    }
  }
}

proof fn no_other_dot_helps(design: Design, loops: [Loop], places: [Spot]) {
  require identical(loops, trace_loops(design)) and has_every_joining_place(design, loops, places)
  require every place in places { trace_loops(design.painted(place, :dot)).size >= loops.size }
  claim no_dot_helps(design)

  prove every place in design.spots() { joins_nothing(design, place, :dot) } by {
    has_first_twin(design, place)
    prove every first: Spot {
      if are_twins(design.symmetry, place, first) and is_first_twin(design.symmetry, first) {
        joins_nothing(design, place, :dot)
      }
    } by {
      dot_is_no_help(design, loops, places, place, first)
    }
  }
}

proof fn dot_is_no_help(design: Design, loops: [Loop], places: [Spot], place: Spot, first: Spot) {
  require identical(loops, trace_loops(design)) and has_every_joining_place(design, loops, places)
  require every tried in places { trace_loops(design.painted(tried, :dot)).size >= loops.size }
  require design.is_on_grid(place)
    and are_twins(design.symmetry, place, first)
    and is_first_twin(design.symmetry, first)
  claim joins_nothing(design, place, :dot)

  spec after = design.painted(place, :dot)
  is_orderly(design)
  if not design.is_dot_place(place) or design.has_dot(place) {
    prove every spot: Spot { design.mark(spot) == after.mark(spot) }
    barriers_join_nothing(design, loops, after, trace_loops(after))
  } else if places.has(first) {
    // Painting either twin gives the same design, and the first has been tried.
    twin_can_hold(design, place, first, :dot)
    spec tried = design.painted(first, :dot)
    prove every spot: Spot { tried.mark(spot) == after.mark(spot) }
    barriers_join_nothing(tried, trace_loops(tried), after, trace_loops(after))
  } else {
    prove adds_aloof_dots(design, loops, after, first)
    prove every step: Step {
      if after.has_dot(step.dot) { keeps_number(design, loops, after, step) }
    } by {
      new_dot_keeps_number(design, loops, after, first, step)
    }

    has_no_fewer_loops(design, loops, after, trace_loops(after))
  }
}
