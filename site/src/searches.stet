// The searches that trace a design hundreds of times. The page runs this module as Wasm, which
// keeps them quick on the largest grid. A design can only go in or out as its code.
import random
import ./design { Design }
import ./design_code { decode, encode }
import ./suggestions { Suggestion, suggest }
import ./weave { different_weave, join_loops }

export fn suggestions_for(code: Str) -> List<Suggestion> { suggest(design_of(code)) }

export fn joined(code: Str, seed: Int) -> Text? {
  var rng = random.new(seed)
  encode(try join_loops(design_of(code), edit rng))
}

export fn surprise_for(code: Str, seed: Int) -> Text? {
  var rng = random.new(seed)
  encode(try different_weave(design_of(code), edit rng))
}

pub fn design_of(code: Str) -> Design { decode(code) else panic("a design didn't read back") }

pub fn fresh_seed() -> Int { Random.below(1 << 40) }
