import ./courtyard { Lengths }
import ./design_code { encode }
import ./units { Hundredths }

fn size_at(centimeters: F64, width: Length = 4, depth: Length = 3.5) -> Text {
  spacing = Spacing((2.0 * centimeters).to_int() else panic("it's no number"))
  Filling { design, has_room_left } = fill(Courtyard(Lengths { width, depth, spacing }))
  "{design.grid.columns} × {design.grid.rows}{if has_room_left { ", with room left" } else { "" }}"
}

expect [size_at(20.0), size_at(20.5), size_at(96.5)] == ["17 × 13", "15 × 13", "3 × 3"]
expect size_at(97.0) fails Refusal.too_little_room
expect size_at(5.0, width: 0.1) fails Refusal.too_little_room
expect fill(Courtyard {}) fails Refusal.no_spacing

// Room for 26 isn't room for more, since the number has to be odd.
expect size_at(20.0, width: 5.99) == "25 × 13"
expect size_at(20.0, width: 6) == "25 × 13, with room left"
expect size_at(20.0, depth: 6) == "17 × 25, with room left"
expect size_at(5.0, width: 500, depth: 500) == "25 × 25, with room left"

test "every size is one loop, woven of crossings and walls, and the same in any courtyard" {
  set_time_limit(120s)
  for columns in 3..=25 by 2 {
    for rows in 3..=25 by 2 {
      (width, depth) =
        (Length(Hundredths.units(100 * columns)), Length(Hundredths.units(100 * rows)))
      design = fill(Courtyard(Lengths { width, depth, border: 0, spacing: 200 })).design
      expect design
        == fill(Courtyard(Lengths { width, depth, border: 0, spacing: 47 }, unit: :feet)).design
      expect design.dots().size == columns * rows and trace_loops(design).size == 1
      walls = design.barriers().count(gap => design.mark(gap) == :wall)
      expect walls == design.barriers().size and 2 * walls <= design.gaps().size <= 5 * walls
    }
  }
}

// Someone who fills the same courtyard again next year should get the kolam that they know.
expect encode(woven_rectangle(Grid { columns: 7, rows: 5 }))
  == "7x5.two_mirrors.EZkRgQiIEJEZkQAAgBEREQkAABiRGRGIgAgRmREB"
