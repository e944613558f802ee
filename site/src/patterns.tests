import ./loops { trace_loops }

test "each pattern is one loop, with the dots that its rows give" {
  for pattern in Pattern.all {
    design = pattern.design()
    expect trace_loops(design).size == 1
    rows = List.filled_by(
      design.size,
      row => design.dots().count(dot => dot.y == 2 * row + 1 - design.size),
    )
    expect rows.map(count => "{count}").join(" ") == pattern.rows
  }
}

test "a ready-made design is someone's work once its barriers, dots, grid or symmetry change" {
  for design in Pattern.all.map(pattern => pattern.design()) + [first_design()] {
    expect is_ready_made(design)
    for changed in [
      design.painted(design.barriers()[0], :empty),
      design.painted(design.dots()[0], :empty),
      design.resized(1) else design.resized(-1) else panic("there's no other grid"),
      design.with_symmetry(:free),
    ] {
      expect not is_ready_made(changed)
    }
  }
}
