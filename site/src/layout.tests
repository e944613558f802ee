import ./courtyard { Lengths }
import ./design { square }
import ./sketch { Recipe, rectangle, sketch }

expect extent_of(Design(square(5), :free)) is none
expect extent_of(rectangle(5, 2)) == Extent { left: -4, top: -4, columns: 5, rows: 2 }

test "the tighter side sets the spacing, and the dots are centered" {
  extent = Extent { left: -4, top: -2, columns: 5, rows: 3 }
  wide = Courtyard(Lengths { width: 6, depth: 2, border: 0.25 })
  expect lay_out(wide, extent) == Layout { extent, spacing: 100, from_left: 400, from_top: 100 }
  deep = Courtyard(Lengths { width: 7, depth: 10, border: 1 }, unit: :feet)
  expect lay_out(deep, extent) == Layout { extent, spacing: 48, from_left: 72, from_top: 192 }
}

test "a border that takes the whole courtyard leaves no layout" {
  extent = Extent { left: 0, top: 0, columns: 1, rows: 1 }
  expect lay_out(Courtyard(Lengths { width: 4, depth: 1, border: 0.5 }), extent) is none
  expect lay_out(Courtyard(Lengths { width: 1, depth: 1, border: 9 }), extent) is none
}

test "no dot is put on the border or outside the courtyard" (recipe: Recipe, courtyard: Courtyard) {
  design = recipe.design()
  layout = lay_out(courtyard, extent_of(design) else return) else return
  ticks = courtyard.unit.ticks
  border = courtyard.lengths().border.units * ticks
  for dot in design.dots() {
    expect border
      <= 100 * layout.column_at(dot.x)
      <= courtyard.lengths().width.units * ticks - border
    expect border <= 100 * layout.row_at(dot.y) <= courtyard.lengths().depth.units * ticks - border
  }
}

test "a chosen spacing is used up to the widest that fits, and the dots stay centered" {
  design = rectangle(5, 3)
  for (chosen, spacing, from_left, from_top) in [
    (60, 60, 480, 140), (100, 100, 400, 100), (101, 100, 400, 100),
  ] {
    courtyard = Courtyard(Lengths { width: 6, depth: 2, border: 0.25, spacing: Spacing(chosen) })
    extent = Extent { left: -4, top: -4, columns: 5, rows: 3 }
    expect place_dots(design, courtyard) == Layout { extent, spacing, from_left, from_top }
    expect spacing_passed_over(design, courtyard) == if chosen == 101 { 101 } else { none }
  }
}
