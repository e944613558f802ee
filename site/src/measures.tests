import ./courtyard { Courtyard, extent_of, lay_out }
import ./sketch { Recipe, sketch }

expect [0.1, 5.0, 5.1, 95.1, 100.1].map(flour_weight)
  == ["50 g", "50 g", "100 g", "1.0 kg", "1.1 kg"]

test "rows with holes, in a design that's off the grid's middle" {
  design = sketch("""
    . . . . .

    . o o . o

    . . . . .

    . . o o o

    . . . . .
    """)
  layout =
    lay_out(Courtyard { width: 5, depth: 5, border: 0.5 }, extent_of(design) else panic("no dots"))
  expect dot_rows(design, :meters, layout) == [
    DotRow { row: 2, count: 3, columns: "B–C, E", from_top: "150 cm", from_left: "100 cm" },
    DotRow { row: 4, count: 3, columns: "C–E", from_top: "350 cm", from_left: "200 cm" },
  ]
}

test "the rows add up to all the dots" (recipe: Recipe) {
  design = recipe.design()
  expect dot_rows(design, :feet, none).sum(row => row.count) == design.dots().size
}
