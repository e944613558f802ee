import ./grid { Spot }
import ./sketch { Recipe, every_grid }

// Links that people have kept depend on this.
expect encode(Design(3, :mirror).painted(Spot { x: 0, y: 0 }, :dot)) == "3.mirror.AAAAAQAAAA"

test "a design reads back, but not if its code is cut short" (recipe: Recipe) {
  code = encode(recipe.design())
  expect decode(code) == recipe.design()
  expect decode(code[..code.size - 1]) is none
}

// Every change is saved as its code and read back from that, so a slip here would lose work.
test "a design reads back on every grid" {
  for design in every_grid() { expect decode(encode(design)) == design }
}

test "a code that breaks its own symmetry, or is no design at all, is refused" {
  expect decode("3.free.AQAAAAAAAA") is not none
  for code in ["3.mirror.AQAAAAAAAA", "3.free.AgAAAAAAAA", "99.free.AA", "3.round.AA", "", ".."] {
    expect decode(code) is none
  }
}
