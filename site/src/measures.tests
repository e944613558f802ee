import ./courtyard { Courtyard, Lengths }
import ./design { Grid, square }
import ./layout { Extent, extent_of, lay_out, place_dots }
import ./sketch { Recipe, every_grid, sketch }

expect [0.1, 5.0, 5.1, 95.1, 100.1].map(flour_weight)
  == ["50 g", "50 g", "100 g", "1.0 kg", "1.1 kg"]

test "rows with holes, in a design that's off the grid's middle" {
  design = sketch("""
    . . . . .

    . o o . o

    . . . . .

    . . o o o

    . . . . .
    """)
  layout = lay_out(
    Courtyard(Lengths { width: 5, depth: 5, border: 0.5 }),
    extent_of(design) else panic("no dots"),
  )
  expect dot_rows(design, :meters, layout) == [
    DotRow { row: 2, count: 3, columns: "B–C, E", from_top: "150 cm", from_left: "100 cm" },
    DotRow { row: 4, count: 3, columns: "C–E", from_top: "350 cm", from_left: "200 cm" },
  ]
}

test "the rows add up to all the dots" (recipe: Recipe) {
  design = recipe.design()
  expect dot_rows(design, :feet, none).sum(row => row.count) == design.dots().size
}

// The dots that someone would set from a row of the table, on this grid.
fn dots_named(row: DotRow, grid: Grid) -> List<Spot> {
  row.columns.split_text(", ").list().flat_map(run => {
    (first, last) = (Int(run[0] - 'A'), Int(run[run.size - 1] - 'A'))
    List.filled_by(last - first + 1, i => Spot {
      x: 2 * (first + i) + 1 - grid.columns,
      y: 2 * row.row - 1 - grid.rows,
    })
  })
}

test "the table alone is enough to set every dot, on every grid" {
  for design in every_grid() {
    rows = dot_rows(design, :meters, none)
    expect rows.flat_map(row => dots_named(row, design.grid)) == design.dots()
    expect rows.all(row => row.count == dots_named(row, design.grid).size)
  }
}

// Under 4 ticks, the line isn't proved to stay off the border, so the warning has to cover those.
test "dots are cramped at every spacing under five centimeters" {
  extent = Extent { left: 0, top: 0, columns: 1, rows: 1 }
  for spacing in 1..20 {
    layout = Layout { extent, spacing, from_left: 0, from_top: 0 }
    expect is_cramped(:meters, layout) == (spacing < 10)
    expect is_cramped(:feet, layout) == (spacing < 8)
  }
}

test "the far corner of the largest grid is measured from the courtyard's edges" {
  design = Design(square(25), :free)
    .painted(Spot { x: -24, y: -24 }, :dot)
    .painted(Spot { x: 24, y: 24 }, :dot)
  layout = place_dots(design, Courtyard(Lengths { width: 30, depth: 27, border: 1 }))
  expect dot_rows(design, :meters, layout) == [
    DotRow { row: 1, count: 1, columns: "A", from_top: "150 cm", from_left: "300 cm" },
    DotRow { row: 25, count: 1, columns: "Y", from_top: "2550 cm", from_left: "2700 cm" },
  ]
}
