// Designs to start from.
import ./design { Design }
import ./grid { Spot }

pub fn first_design() -> Design {
  var design = Design(9, :quarter_turn)
  for spot in design.spots() {
    if spot.x.abs() + spot.y.abs() < design.size { design.paint(spot, :dot) }
  }

  for (x, y) in [(1, -2), (3, -2)] { design.paint(Spot { x, y }, :wall) }
  design
}
