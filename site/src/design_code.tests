import ./design { square }
import ./grid { Spot }
import ./sketch { Recipe, every_grid }

// Links that people have kept depend on this.
expect encode(Design(square(3), :mirror).painted(Spot { x: 0, y: 0 }, :dot))
  == "3.mirror.AAAAAQAAAA"

expect encode(Design(square(3), :level_mirror).painted(Spot { x: 0, y: 0 }, :dot))
  == "3.level_mirror.AAAAAQAAAA"

test "a design reads back, but not if its code is cut short" (recipe: Recipe) {
  code = encode(recipe.design())
  expect decode(code) == recipe.design()
  expect decode(code[..code.size - 1]) is none
}

// Every change is saved as its code and read back from that, so a slip here would lose work.
test "a design reads back on every grid" {
  for design in every_grid() { expect decode(encode(design)) == design }
}

test "a code that breaks its own symmetry, or is no design at all, is refused" {
  expect decode("3.free.AQAAAAAAAA") is not none
  for code in ["3.mirror.AQAAAAAAAA", "3.free.AgAAAAAAAA", "99.free.AA", "3.round.AA", "", ".."] {
    expect decode(code) is none
  }
}

test "an oblong grid's code has its columns and rows, and no symmetry that needs a square" {
  design = Design(Grid { columns: 5, rows: 3 }, :free).painted(Spot { x: -4, y: 0 }, :dot)
  expect encode(design) == "5x3.free.AAAAABAAAAAAAAAA" and decode(encode(design)) == design
  for size in ["5x3.quarter_turn", "5x3.four_mirrors", "5x.free", "x3.free", "5x3x3.free"] {
    expect decode("{size}.AAAAAAAAAAAAAAAA") is none
  }

  // A design has just one code, since the guide's place and the kept designs go by that.
  expect decode("3x3.mirror.AAAAAQAAAA") is none
}
