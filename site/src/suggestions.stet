// Finds single changes that join loops. A change is repeated at its twins, where it may part the
// loops that it has just joined, so each one is tried out before it's offered.
import ./design { Design, Mark, have_same_dots, is_orderly, mark_after, twin_can_hold }
import ./grid { Side, Spot }
import ./islands { stepping_stones }
import ./line { Segment, Step, moves_like_light, next_step, retraces, segment_count }
import ./loops {
  Loop, is_closed, is_tracing, line_keeps_owner, owner, place_in, segment_is_owned, step_is_owned,
  times_in, times_traced, trace_loops,
}
import ./symmetry { are_twins, is_first_twin }

part proofs/new_dots
part proofs/suggestions

pub const max_suggestions = 3

// The search stops once it has this many to choose from, which keeps a large design quick.
const enough_to_rank = 12

// `loop_count` is how many loops there will be once the mark is painted on the spot. A last resort
// is a dot that's only offered since nothing else helps.
pub data Suggestion { spot: Spot, mark: Mark, loop_count: Int, is_last_resort: Bool = false }

// It does what it says, and leaves the symmetry and the dots that are there alone.
spec fn is_honest(design: Design, suggestion: Suggestion) -> Bool {
  after = design.painted(suggestion.spot, suggestion.mark)
  trace_loops(after).size == suggestion.loop_count
    and suggestion.loop_count < trace_loops(design).size
    and after.symmetry == design.symmetry
    and not design.has_dot(suggestion.spot)
}

// Painting this mark here, with its twins, leaves at least as many loops as there are.
spec fn joins_nothing(design: Design, spot: Spot, mark: Mark) -> Bool {
  if trace_loops(design.painted(spot, mark)) returns traced {
    traced.size >= trace_loops(design).size
  }
}

// That covers adding, changing and removing one.
spec fn no_barrier_helps(design: Design) -> Bool {
  every gap in design.gaps() {
    every mark: Mark { joins_nothing(design, gap, mark) }
  }
}

spec fn no_dot_helps(design: Design) -> Bool {
  every place in design.spots() { joins_nothing(design, place, :dot) }
}

// The changes that leave the fewest loops come first.
pub fn suggest(design: Design) -> List<Suggestion> {
  claim every suggestion in result { is_honest(design, suggestion) }

  // Something is suggested whenever one barrier could help, or one new dot.
  claim if result.is_empty() { no_barrier_helps(design) }
  claim if result.is_empty() { no_dot_helps(design) }

  var found = helpful_changes(design)
  if found.is_empty() { found = helpful_dots(design) }
  found.sort_by(suggestion => suggestion.loop_count)
  found.truncate(max_suggestions)
  found
}

// Changes that leave fewer loops, at the gaps where loops meet and the places between islands.
fn helpful_changes(design: Design) -> List<Suggestion> {
  claim every suggestion in result { is_honest(design, suggestion) }
  claim if result.is_empty() { no_barrier_helps(design) }

  loops = trace_loops(design)
  var found = List<Suggestion>()
  meetings = meeting_places(design, loops)
  spec places = meetings
  spots = meetings + design.symmetry.one_of_each(stepping_stones(design))
  for at, spot in spots {
    invariant if found.is_empty() {
      every i in 0..at { is_no_help(design, spots[i], loops.size) }
    }

    if found.size == enough_to_rank { break }
    if best_change(design, spot) is some(change) and change.loop_count < loops.size {
      found.push(change)
    }
  }

  // If no place where loops meet has helped, no other gap can.
  prove is_tracing(design, loops)
  prove if found.is_empty() { no_barrier_helps(design) } by {
    no_other_gap_helps(design, loops, places)
  }

  found
}

// Every new dot that leaves fewer loops, with one for each set of twins.
fn helpful_dots(design: Design) -> List<Suggestion> {
  claim every suggestion in result { is_honest(design, suggestion) }
  claim if result.is_empty() { no_dot_helps(design) }

  loops = trace_loops(design)
  places = joining_places(design, loops)
  var found = List<Suggestion>()
  for spot in places {
    loop_count = trace_loops(design.painted(spot, :dot)).size
    if loop_count < loops.size {
      found.push(Suggestion { spot, mark: :dot, loop_count, is_last_resort: true })
    }
  }

  prove if found.is_empty() { no_dot_helps(design) } by {
    no_other_dot_helps(design, loops, places)
  }

  found
}

// The unused places where a dot is worth trying. Leaving the others out keeps a large grid quick.
fn joining_places(design: Design, loops: [Loop]) -> List<Spot> {
  proved require is_tracing(design, loops)
  claim has_every_joining_place(design, loops, result)

  owners = number_segments(design, loops)
  unused = design.spots().filter(spot => design.is_dot_place(spot) and not design.has_dot(spot))
  places = design.symmetry.one_of_each(unused)
    .filter(place => design.symmetry.twins(place).any(twin => could_join(design, owners, twin)))
  prove every first: Spot {
    every place: Spot {
      if design.is_dot_place(first)
          and not design.has_dot(first)
          and is_first_twin(design.symmetry, first)
          and are_twins(design.symmetry, first, place)
          and not places.has(first) {
        is_aloof(design, loops, place)
      }
    }
  } by {
    twin_can_hold(design, first, place, :dot)
    prove design.symmetry.twins(first).has(place)
    could_not_join(design, loops, owners, place)
  }

  places
}

// A new dot can only join loops if it touches two of them, or touches one of its own twins.
fn could_join(design: Design, owners: [Int], place: Spot) -> Bool {
  var touched: Int? = none
  for side in [Side.top, :right, :bottom, :left] {
    dot = place.moved(side, moves: -2)
    if design.symmetry.twins(place).has(dot) { return true }
    if not design.has_dot(dot) { continue }
    number = owners[Segment { dot, side }.index()]
    if touched is some(other) and other != number { return true }
    touched = number
  }

  false
}

// No other mark on this spot leaves fewer loops than this.
spec fn is_no_help(design: Design, spot: Spot, count: Int) -> Bool {
  every mark: Mark {
    if mark != design.mark(spot) and design.can_hold(spot, mark) {
      trace_loops(design.painted(spot, mark)).size >= count
    }
  }
}

// Of two marks that do equally well, the plainer is chosen.
fn best_change(design: Design, spot: Spot) -> Suggestion? {
  claim if result is some(best) {
    best.spot == spot
      and best.loop_count == trace_loops(design.painted(best.spot, best.mark)).size
      and is_no_help(design, spot, best.loop_count)
  } else {
    every mark: Mark { mark == design.mark(spot) or not design.can_hold(spot, mark) }
  }

  var best: Suggestion? = none
  for mark in [Mark.empty, :wall, :bridge, :dot] {
    if mark == design.mark(spot) or not design.can_hold(spot, mark) { continue }
    loop_count = trace_loops(design.painted(spot, mark)).size
    if best is some(rival) and rival.loop_count <= loop_count { continue }
    best = Suggestion { spot, mark, loop_count }
  }

  best
}

// The gaps where two different loops meet, from the middle outward. A barrier anywhere else only
// rearranges one loop, so it can't join anything.
pub fn meeting_places(design: Design, loops: [Loop]) -> List<Spot> {
  proved require is_tracing(design, loops)
  claim every spot in result { design.is_gap(spot) }
  claim has_every_meeting(design, loops, result)

  owners = number_segments(design, loops)
  meetings = design.symmetry.one_of_each(design.gaps())
    .filter(gap => design.symmetry.twins(gap).any(twin => is_meeting(design, owners, twin)))
  places = meetings.sorted_by(gap => gap.x * gap.x + gap.y * gap.y)
  prove every first: Spot {
    every gap: Spot {
      if design.is_gap(first)
          and is_first_twin(design.symmetry, first)
          and are_twins(design.symmetry, first, gap)
          and not places.has(first) {
        has_one_loop(design, loops, gap)
      }
    }
  } by {
    twin_can_hold(design, first, gap, :wall)
    prove design.symmetry.twins(first).has(gap)
    prove not is_meeting(design, owners, gap)
    is_no_meeting(design, loops, owners, gap)
  }

  places
}

// The number of each segment's loop, by the segment's index.
fn number_segments(design: Design, loops: [Loop]) -> List<Int> {
  proved require is_tracing(design, loops)
  claim are_owners(design, loops, result)

  var owners = List.filled(segment_count, 0)
  for number, found in loops {
    invariant is_numbered_up_to(design, loops, owners, number, 0)

    for at, step in found.steps {
      invariant is_numbered_up_to(design, loops, owners, number, at)

      proof step_is_owned(design, loops, number, at)
      owners[step.segment().index()] = number
    }
  }

  owners
}

fn is_meeting(design: Design, owners: [Int], gap: Spot) -> Bool {
  claim if design.is_gap(gap) and not result {
    every step: Step {
      if design.has_dot(step.dot) and step.end() == gap {
        owners[step.segment().index()] == owners[segments_at(design, gap)[0].index()]
      }
    }
  }

  around = segments_at(design, gap).map(segment => owners[segment.index()])
  around.any(number => number != around[0])
}

// The four segments that end in a gap.
fn segments_at(design: Design, gap: Spot) -> List<Segment> {
  claim if design.is_gap(gap) {
    every step: Step {
      if design.has_dot(step.dot) and step.end() == gap { result.has(step.segment()) }
    }
  }

  (first, second) = design.beside(gap)
  sides = if first.y == second.y {
    [Side.right, :bottom, :left, :top]
  } else {
    [Side.bottom, :left, :top, :right]
  }

  List.filled_by(4, i => Segment { dot: if i < 2 { first } else { second }, side: sides[i] })
}
