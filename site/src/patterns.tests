import ./design_code { encode }
import ./loops { trace_loops }

test "each pattern is one loop, with the dots that its rows give" {
  for pattern in Pattern.all {
    design = pattern.design()
    expect trace_loops(design).size == 1
    rows = List.filled_by(
      design.grid.rows,
      row => design.dots().count(dot => dot.y == 2 * row + 1 - design.grid.rows),
    )
    expect rows.map(count => "{count}").join(" ") == pattern.rows
  }
}

test "a ready-made design is someone's work once its barriers, dots, grid or symmetry change" {
  for design in Pattern.all.map(pattern => pattern.design()) + [first_design()] {
    expect is_ready_made(design)
    for changed in [
      design.painted(design.barriers()[0], :empty),
      design.painted(design.dots()[0], :empty),
      design.resized(columns: 1, rows: 1)
        else design.resized(columns: -1, rows: -1)
        else panic("there's no other grid"),
      design.with_symmetry(:free),
    ] {
      expect not is_ready_made(changed)
    }
  }
}

// An unchanged pattern is known by its weave, so a saved one would turn into someone's work if the
// search took another path.
test "the patterns keep the weaves that were chosen for them" {
  expect Pattern.all.map(pattern => encode(pattern.design())) == [
    "5.two_mirrors.AAEAAACZAQAAEREBAACZAQAAAAEA",
    "9.quarter_turn.AAABAAAAAAAAAJEBAAAIAAAAEZEBAIgAAAARmZkBCAgIABEREREBgICAAJmZEQEAAIgAABkRAQAAgAAAABkBAAAAAAAAAAEAAA",
    "7.two_mirrors.EZkRCQgIGJEZEYCAAJkRmYEIiBARERGIgAiZEZkBCAgQkRmRgICAEZkRAQ",
    "11.mirror.AAAQAAAAAAAAAAAAEBEAAAAAAAAAAAAQAAAAAAAAAAARERERAYAIAIgAABEREQEAAAAAAAAAkBkAAAAAAAAAAAAQAAAAAAAAAAAAAAEAAAAAAAAAAAARAQAAAAAAAAAAkRkBAAAIAAgAABGZEQEA",
    "10.mirror.AAARAAAAAAAAAACQAQAAAAAAAACQkQEAAAAAAAAAEREAAIAACAAAERERAICACAgAkBGRAQAAAAAAkBERkQEAAAAAAJGZmREAAAAAABmZkRkZCAAAgBARkRERAQ",
    "11.quarter_turn.AAAQAAAAAAAAAAAAkBEAAAAAgAAAAAARAQAAAIgAAAAAEZEBAACICAAAkBGRmREAAAgAgBCRGZEZEQgAgAAAEJkZERkAAICIAAAAGREBAAAAiAAAAAARAQAAAAgAAAAAEBkAAAAAAAAAAAAQAAAA",
    "13.quarter_turn.AAAAAQAAAAAAAAAAAAAAEQEAAAAAAAgAAAAZGRERAQAACAgICAAQkZEZEQAAgIAIAAAAGRERmQEAgACAgAgAGZmREREBAAgIAAAAEZkREZkRAQAAgIAAABERGZmRAYAICAAIAACZERGRAQAAgAgIAAAQkRkZEQCAgICAAAAAERGRkQEAAIAAAAAAAAARAQAAAAAAAAAAAAAAAQAAAA",
    "15.two_mirrors.AAAAEAAAAAAAAAAAAAAAAAAQEQAAAAAAgIAAAAAAAJCZGQAAAAAAAAAAAAAAEBmREQAAAACAgAAAAAAQEREREQAAAIgAgAgAABARkRkREQCACAgACIgAEJEZEZEZEYAAiACACIAQEREREREREQiACACIAAgQkRkRkRkRAIiAAICACAAQEZEZEREAAIAIAIgAAAAQEREREQAAAAAICAAAAAAQGZERAAAAAAAAAAAAAACQmRkAAAAAAAgIAAAAAAAQEQAAAAAAAAAAAAAAAAAQAAAAAA",
  ]
}
