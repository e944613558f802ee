// Makes many changes at once: joining all the loops that it can, or weaving new barriers.
import random { Rng }
import ./design { Design, Mark, have_same_dots, have_same_gaps }
import ./islands { count_islands }
import ./loops { trace_loops }
import ./suggestions { meeting_places }

// How many changes in a row may fail to join anything before the search gives up, and before it
// starts to try bridges.
const patience = 150
const patience_with_walls = 40

// How many times the same barriers may be woven before it's said that no others were found.
const max_repeats = 6

// The same dots with fewer loops, or none if the search finds no way to that.
pub fn join_loops(design: Design, edit rng: Rng) -> Design? {
  claim if result is some(joined) {
    trace_loops(joined).size < trace_loops(design).size and have_same_dots(joined, design)
  }

  joined = tidied(search(design, edit rng), design)
  if trace_loops(joined).size < trace_loops(design).size { joined } else { none }
}

// Tries changes at random where loops meet. Under a symmetry, some loops can only be joined by two
// changes together, so one that leaves the count as it was is kept too.
fn search(design: Design, edit rng: Rng) -> Design {
  claim have_same_dots(result, design)

  var current = copy design, loops = trace_loops(design), failures = 0
  var places = meeting_places(current, loops)
  while failures < patience and rng.choice(places) is some(gap) {
    trial = current.painted(gap, other_mark(current.mark(gap), failures, edit rng))
    trial_loops = trace_loops(trial)
    failures = if trial_loops.size < loops.size { 0 } else { failures + 1 }
    if trial_loops.size <= loops.size {
      places = meeting_places(trial, trial_loops)
      (current, loops) = (trial, trial_loops)
    }
  }

  current
}

// Walls and crossings make the classic look, so bridges wait until those have been tried.
fn other_mark(mark: Mark, failures: Int, edit rng: Rng) -> Mark {
  if mark == :bridge {
    return if rng.chance(0.5) { :wall } else { :empty }
  }

  if failures > patience_with_walls and rng.chance(0.5) { return :bridge }
  if mark == :wall { :empty } else { :wall }
}

// Takes back each change that turned out not to be needed.
fn tidied(changed: Design, original: Design) -> Design {
  proved require have_same_dots(changed, original)
  claim have_same_dots(result, original)

  var tidy = copy changed
  count = trace_loops(changed).size
  for gap in original.symmetry.one_of_each(original.gaps()) {
    proof have_same_gaps(tidy, original)
    if tidy.mark(gap) == original.mark(gap) { continue }
    trial = tidy.painted(gap, original.mark(gap))
    if trace_loops(trial).size <= count { tidy = trial }
  }

  tidy
}

// Surprise me gives these: other barriers for the same dots, or none if weaving keeps coming back
// to these.
pub fn different_weave(design: Design, edit rng: Rng) -> Design? {
  claim if result is some(woven) { woven != design and have_same_dots(woven, design) }

  for repeats in 0..max_repeats {
    woven = best_weave(design, edit rng)

    // Trying again mustn't give more loops than the weave that was passed over.
    is_worse = repeats > 0 and trace_loops(woven).size > trace_loops(design).size
    if woven != design and not is_worse { return woven }
  }

  none
}

// Barriers for the same dots, woven afresh, with as few loops as a few tries can find.
pub fn best_weave(design: Design, edit rng: Rng) -> Design {
  claim have_same_dots(result, design)

  fewest_possible = count_islands(design)
  var best = scatter_and_join(design, edit rng)
  for _ in 0..3 {
    if trace_loops(best).size == fewest_possible and best != design { break }
    rival = scatter_and_join(design, edit rng)
    if trace_loops(rival).size <= trace_loops(best).size { best = rival }
  }

  best
}

// One try at a weave. It clears the barriers, scatters walls, and joins the loops that they leave.
fn scatter_and_join(design: Design, edit rng: Rng) -> Design {
  claim have_same_dots(result, design)

  var woven = design.without_barriers()
  density = 0.15 + 0.25 * rng.float()
  for gap in design.symmetry.one_of_each(design.gaps()) {
    invariant have_same_dots(woven, design)

    if rng.chance(density) { woven.paint(gap, :wall) }
  }

  join_loops(woven, edit rng) else woven
}

// Fill weaves by this. It adds walls at random, up to a third of the gaps, leaving out each that
// would make more loops. On a large grid, that gives one loop without bridges far sooner than
// joining random walls does.
pub fn add_walls(design: Design, edit rng: Rng) -> Design {
  claim have_same_dots(result, design)

  var woven = copy design, count = trace_loops(design).size
  var gaps = design.symmetry.one_of_each(design.gaps()), walls = 0
  rng.shuffle(edit gaps)
  for gap in gaps {
    trial = woven.painted(gap, :wall)
    trial_count = trace_loops(trial).size
    if trial_count < count or (trial_count == count and 3 * walls < gaps.size) {
      (woven, count, walls) = (trial, trial_count, walls + 1)
    }
  }

  woven
}
