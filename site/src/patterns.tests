import ./loops { trace_loops }

test "each pattern is one loop, with the dots that its rows give" {
  for pattern in Pattern.all {
    design = pattern.design()
    expect trace_loops(design).size == 1
    rows = List.filled_by(
      design.size,
      row => design.dots().count(dot => dot.y == 2 * row + 1 - design.size),
    )
    expect rows.map(count => "{count}").join(" ") == pattern.rows
  }
}
