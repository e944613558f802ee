// Places on the floor.

// A spot is measured from the middle of the grid, with x to the right and y down. The unit is half
// the distance between two dots, so the gap between two neighbors has a spot of its own.
pub data Spot { x: Int, y: Int }

pub table Side | dx: Int | dy: Int {
  top          | 0       | -1
  right        | 1       | 0
  bottom       | 0       | 1
  left         | -1      | 0
}

// The next side round a dot.
pub table turned(side: Side, is_clockwise: Bool) -> Side {
  :top    | true  => :right
  :right  | true  => :bottom
  :bottom | true  => :left
  :left   | true  => :top
  :top    | false => :left
  :right  | false => :top
  :bottom | false => :right
  :left   | false => :bottom
}

// From a dot, one move reaches the gap on that side, and two reach the neighbor.
pub fn Spot.moved(self, side: Side, moves: Int = 1) -> Spot {
  Spot { x: @x + side.dx * moves, y: @y + side.dy * moves }
}

// Where a quarter turn clockwise about the middle carries this spot.
pub fn Spot.rotated(self) -> Spot { Spot { x: -@y, y: @x } }

// A place on the floor in a Spot's units, which needn't be whole.
pub data Position { x: F64, y: F64 }

pub fn Spot.position(self) -> Position { Position { x: F64(@x), y: F64(@y) } }

pub fn Position.distance_to(self, spot: Spot) -> F64 { (@x - F64(spot.x)).hypot(@y - F64(spot.y)) }

pub spec fn is_read_before(a: Spot, b: Spot) -> Bool { a.y < b.y or (a.y == b.y and a.x < b.x) }
