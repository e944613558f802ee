// Lemmas for design.stet.
part of design

proof fn marks_are_stored(design: Design) {
  claim every spot: Spot { design.mark(spot) == stored(design.marks, spot) }
}

proof fn twin_matches(design: Design, spot: Spot, twin: Spot) {
  claim if are_twins(design.symmetry, spot, twin) { design.mark(spot) == design.mark(twin) }
}

pub proof fn twin_can_hold(design: Design, spot: Spot, twin: Spot, mark: Mark) {
  require are_twins(design.symmetry, spot, twin) and design.can_hold(spot, mark)
  claim design.can_hold(twin, mark)

  is_orderly(design)
  if mark is :wall | :bridge {
    spec ends = design.beside(spot)
    spec twin_ends = design.beside(twin)
    prove are_twins(design.symmetry, ends.0, twin_ends.1)
      or are_twins(design.symmetry, ends.1, twin_ends.1)
  }
}

proof fn painting_is_in_place(design: Design, spot: Spot, mark: Mark, marks: [Mark]) {
  require design.can_hold(spot, mark)
  require every other: Spot {
    stored(marks, other) == mark_after(design, spot, mark, other)
  }

  claim are_in_place(marks, design.grid)

  prove every other: Spot { is_in_place(marks, design.grid, other) } by {
    stays_in_place(design, spot, mark, marks, other)
  }
}

proof fn stays_in_place(design: Design, spot: Spot, mark: Mark, marks: [Mark], here: Spot) {
  require design.can_hold(spot, mark)
  require every other: Spot {
    stored(marks, other) == mark_after(design, spot, mark, other)
  }

  claim is_in_place(marks, design.grid, here)

  marks_are_stored(design)
  prove is_in_place(design.marks, design.grid, spot)
  if are_twins(design.symmetry, spot, here) { twin_can_hold(design, spot, here, mark) }
}

proof fn turn_reads(design: Design, spot: Spot) {
  claim design.rotated().mark(spot) == mark_when_rotated(design, spot)
}

proof fn turn_carries(design: Design, spot: Spot) {
  require design.is_on_grid(spot)
  claim design.rotated().mark(spot.rotated()) == design.mark(spot)

  turn_reads(design, spot.rotated())
}

proof fn half_turn_is_opposite(design: Design, spot: Spot) {
  claim if design.is_on_grid(spot) {
    design.rotated().rotated().mark(Spot { x: -spot.x, y: -spot.y }) == design.mark(spot)
  }

  if design.is_on_grid(spot) {
    // Each of the two turns carries the mark a quarter of the way round.
    turn_carries(design, spot)
    turn_carries(design.rotated(), spot.rotated())
  }
}

// Nothing is stored but what can be read off the floor.
proof fn is_known_by_marks(a: Design, b: Design) {
  require a.grid == b.grid and a.symmetry == b.symmetry
  require every spot: Spot { a.mark(spot) == b.mark(spot) }
  claim a == b

  marks_are_stored(a)
  marks_are_stored(b)
  prove every i in 0..spot_count { a.marks[i] == b.marks[i] } by {
    spec spot = Spot { x: i % width - reach, y: i / width - reach }
    prove stored(a.marks, spot) == a.marks[i] and stored(b.marks, spot) == b.marks[i]
  }
}
