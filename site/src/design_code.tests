import ./grid { Spot }
import ./sketch { Recipe }

// Links that people have kept depend on this.
expect encode(Design(3, :mirror).painted(Spot { x: 0, y: 0 }, :dot)) == "3.mirror.AAAAAQAAAA"

test "a design reads back, but not if its code is cut short" (recipe: Recipe) {
  code = encode(recipe.design())
  expect decode(code) == recipe.design()
  expect decode(code[..code.size - 1]) is none
}

test "a code that breaks its own symmetry, or is no design at all, is refused" {
  expect decode("3.free.AQAAAAAAAA") is not none
  for code in ["3.mirror.AQAAAAAAAA", "3.free.AgAAAAAAAA", "99.free.AA", "3.round.AA", "", ".."] {
    expect decode(code) is none
  }
}
