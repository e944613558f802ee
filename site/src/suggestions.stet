// Finds single changes that join loops. A change is repeated at its twins, where it may part the
// loops that it has just joined, so each one is tried out before it's offered.
import ./design { Design, Mark }
import ./grid { Side, Spot }
import ./islands { stepping_stones }
import ./line { Segment, segment_count }
import ./loops { Loop, trace_loops }

pub const max_suggestions = 3

// The search stops once it has this many to choose from, which keeps a large design quick.
const enough_to_rank = 12

// `loop_count` is how many loops there will be once the mark is painted on the spot.
pub data Suggestion { spot: Spot, mark: Mark, loop_count: Int }

spec fn is_honest(design: Design, suggestion: Suggestion) -> Bool {
  after = design.painted(suggestion.spot, suggestion.mark)
  trace_loops(after).size == suggestion.loop_count
    and suggestion.loop_count < trace_loops(design).size
    and after.symmetry == design.symmetry
}

// The changes that leave the fewest loops come first.
pub fn suggest(design: Design) -> List<Suggestion> {
  claim every suggestion in result { is_honest(design, suggestion) }

  loops = trace_loops(design)
  var found = List<Suggestion>()
  for spot in meeting_places(design, loops) + one_of_each(design, stepping_stones(design)) {
    invariant every suggestion in found { is_honest(design, suggestion) }

    if found.size == enough_to_rank { break }
    if best_change(design, spot) is some(change) and change.loop_count < loops.size {
      found.push(change)
    }
  }

  found.sort_by(suggestion => suggestion.loop_count)
  found.truncate(max_suggestions)
  found
}

// Of two marks that do equally well, the plainer is chosen.
fn best_change(design: Design, spot: Spot) -> Suggestion? {
  claim if result is some(best) {
    best.loop_count == trace_loops(design.painted(best.spot, best.mark)).size
  }

  var best: Suggestion? = none
  for mark in [Mark.empty, :wall, :bridge, :dot] {
    if mark == design.mark(spot) or not design.can_hold(spot, mark) { continue }
    loop_count = trace_loops(design.painted(spot, mark)).size
    if best is some(rival) and rival.loop_count <= loop_count { continue }
    best = Suggestion { spot, mark, loop_count }
  }

  best
}

// The gaps where two different loops meet, from the middle outward. A barrier anywhere else only
// rearranges one loop, so it can't join anything.
pub fn meeting_places(design: Design, loops: [Loop]) -> List<Spot> {
  claim every spot in result { design.is_gap(spot) }

  var owners = List.filled(segment_count, 0)
  for number, found in loops {
    for step in found.steps { owners[step.segment().index()] = number }
  }

  meetings = design.gaps().filter(gap => {
    around = segments_at(design, gap).map(segment => owners[segment.index()])
    around.any(owner => owner != around[0])
  })

  one_of_each(design, meetings).sorted_by(gap => gap.x * gap.x + gap.y * gap.y)
}

// The four segments that end in a gap.
fn segments_at(design: Design, gap: Spot) -> List<Segment> {
  (first, second) = design.beside(gap)
  sides = if first.y == second.y {
    [Side.right, :bottom, :left, :top]
  } else {
    [Side.bottom, :left, :top, :right]
  }

  List.filled_by(4, i => Segment { dot: if i < 2 { first } else { second }, side: sides[i] })
}

// Keeps the first of each set of twins, since painting one paints them all.
pub fn one_of_each(design: Design, spots: [Spot]) -> List<Spot> {
  spots.filter(spot => {
    design.symmetry.twins(spot).all(twin => (spot.y, spot.x) <= (twin.y, twin.x))
  })
}
