import ./loops { trace_loops }
import ./measures { dot_rows }

// The grid, the symmetry, the loops, and each row's number and columns.
fn summary(text: Str) -> Text {
  design = design_from_rows(read_counts(text))
  rows = dot_rows(design, :meters, none).map(row => "{row.row}:{row.columns}").join(" ")
  "{design.grid.columns}x{design.grid.rows} {design.symmetry.name} {trace_loops(design).size} {rows}"
}

expect summary("2, 4, 6") == "6x3 mirror 3 1:C–D 2:B–E 3:A–F"
expect summary("1 · 3 · 5 · 3 · 1") == "5x5 two_mirrors 3 1:C 2:B–D 3:A–E 4:B–D 5:C"
expect summary("5") == "5x3 two_mirrors 1 2:A–E"
expect summary("1") == "3x3 two_mirrors 1 2:B"
expect summary("2·2") == "4x4 two_mirrors 2 2:B–C 3:B–C"
expect summary(" 1,25, ") == "25x4 mirror 1 2:M 3:A–Y"

expect read_counts("25 ".repeat(25)) == List.filled(25, Count(25))
expect read_counts("1 ".repeat(26)) fails Refusal.too_many(26)
expect read_counts("1 2 3") fails Refusal.odd_and_even
expect read_counts(" , · ") fails Refusal.blank

test "a word that's no count is refused, by name" {
  for word in ["0", "26", "27", "x", "-3", "+3", "3.0", "3;3", "1-3-1", "99999999999999999999999"] {
    expect read_counts("3 {word} 3") fails Refusal.not_a_count(named) and named == word
  }
}

test "the counts that are typed are the ones that the sheet gives back" (numbers: List<Count>) {
  counts = numbers[..min(numbers.size, 25)].filter(count => count % 2 == numbers[0] % 2)
  if counts.is_empty() { return }
  text = counts.map(count => "{count}").join(each(" ", ",", " · "))
  rows = dot_rows(design_from_rows(read_counts(text)), :meters, none)
  expect rows.map(row => row.count) == counts.map(count => Int(count))
}
