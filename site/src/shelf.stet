// The last few designs that were replaced, as their codes, newest first.
import json { Json }

const max_kept = 8

pub type Shelf { pub readonly codes: List<Text> }
  claim @codes.size <= max_kept
  // allow(slow-guard): there are only eight.
  claim every later in 0..@codes.size {
    every earlier in 0..later { @codes[earlier] != @codes[later] }
  }

pub Shelf is Json

pub fn Shelf.new() -> Shelf { Shelf { codes: [] } }

// Puts a design at the front, or moves it there.
pub fn Shelf.keep(edit self, code: Text) {
  spec before = old @codes
  claim @codes.first() == code
  claim every kept in @codes { kept == code or before.has(kept) }

  // A design only moves back when another passes it, and by one place, so it stays until eight
  // others have been kept since.
  claim every at in 0..before.size {
    if before[..at].has(code) {
      @codes.get(at) == before[at]
    } else if before[at] != code and at + 1 < 8 {
      @codes.get(at + 1) == before[at]
    }
  }

  if @codes.find(code) is some(at) { _ = @codes.remove(at) }
  @codes.insert(0, code)
  @codes.truncate(max_kept)
}
