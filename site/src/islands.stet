// Dots that touch side to side make an island. No barrier can join the lines of two islands.
import ./design { Design }
import ./grid { Side, Spot }

// Gives each dot its island's number, counting from 0.
fn number_islands(design: Design) -> Map<Spot, Int> {
  var numbers = Map<Spot, Int>(), count = 0
  for first in design.dots() {
    if numbers.has(first) { continue }
    var waiting: List<Spot> = [first]
    while waiting.pop() is some(dot) {
      if numbers.has(dot) or not design.has_dot(dot) { continue }
      numbers[dot] = count
      for side in Side.all { waiting.push(dot.moved(side, moves: 2)) }
    }

    count += 1
  }

  numbers
}

pub fn count_islands(design: Design) -> Int { Set.of(number_islands(design).values()).size }

// The unused places where a dot would touch two islands.
pub fn stepping_stones(design: Design) -> List<Spot> {
  claim every spot in result { not design.has_dot(spot) }

  numbers = number_islands(design)
  design.spots().filter(spot => {
    if not design.is_dot_place(spot) or design.has_dot(spot) { return false }
    Set.of(Side.all.filter_map(side => numbers.get(spot.moved(side, moves: 2)))).size > 1
  })
}
