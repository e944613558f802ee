// The figures that someone needs on the day: the dots in each row, where they go, and how much
// flour the line takes.
import fields
import ./curve { curve_length }
import ./design { Design }
import ./grid { Spot }
import ./layout { Layout }
import ./loops { trace_loops }
import ./units { Unit }
import ./wording { column_name, row_number }

// A guess for a line about as wide as a finger. Hands differ.
pub const grams_per_meter = 10

// `from_top` and `from_left` place the row's first dot. They're blank if the design doesn't fit.
pub data DotRow { row: Int, count: Int, columns: Text, from_top: Text, from_left: Text }
pub DotRow is fields.Fields

// The rows that have dots, from the top down.
pub fn dot_rows(design: Design, unit: Unit, layout: Layout?) -> List<DotRow> {
  var rows = List<DotRow>()
  all_dots = design.dots()
  for y in 1 - design.grid.rows..design.grid.rows by 2 {
    dots = all_dots.filter(dot => dot.y == y)
    first = dots.first() else continue
    rows.push(DotRow {
      row: row_number(design, y),
      count: dots.size,
      columns: column_runs(design, dots),
      from_top: layout.map(placed => unit.show(placed.row_at(y))) else "",
      from_left: layout.map(placed => unit.show(placed.column_at(first.x))) else "",
    })
  }

  rows
}

// The columns of one row's dots, as in "A–C, E, G–I".
fn column_runs(design: Design, dots: [Spot]) -> Text {
  var runs = ""
  for dot in dots {
    if not design.has_dot(dot.moved(:left, moves: 2)) {
      runs += (if runs.is_empty() { "" } else { ", " }) + column_name(design, dot.x)
    } else if not design.has_dot(dot.moved(:right, moves: 2)) {
      runs += "–{column_name(design, dot.x)}"
    }
  }

  runs
}

pub data Figure { key label: Text, value: Text }

pub fn figures(design: Design, unit: Unit, layout: Layout) -> List<Figure> {
  in_spacings = curve_length(design, trace_loops(design).flat_map(found => found.steps))
  length = in_spacings * F64(layout.spacing) / F64(unit.ticks)
  across = unit.show(layout.spacing * (layout.extent.columns - 1))
  down = unit.show(layout.spacing * (layout.extent.rows - 1))
  [
    Figure { label: "Dot spacing", value: unit.show(layout.spacing) },
    Figure { label: "Dots span", value: "{across} × {down}" },
    Figure { label: "Length of line", value: "{length.to_fixed(1)} {unit.symbol}" },
    Figure { label: "Rice flour", value: "about {flour_weight(length * unit.in_meters())}" },
  ]
}

// It's rounded up, since running out is worse than having some left.
fn flour_weight(meters: F64) -> Text {
  grams = (meters * F64(grams_per_meter) / 50.0).ceil() * 50.0
  if grams < 1000.0 {
    "{grams.to_fixed(0)} g"
  } else {
    "{((grams / 100.0).ceil() / 10.0).to_fixed(1)} kg"
  }
}

// Fingers can't pour a line between dots that are closer than about five centimeters.
pub fn is_cramped(unit: Unit, layout: Layout) -> Bool {
  F64(layout.spacing) / F64(unit.ticks) * unit.in_meters() < 0.05
}
