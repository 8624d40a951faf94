// Torches, and the heat that rises from them. Heat is in whole numbers, so that it adds up exactly.
import ./vector { Vector }

// A torch heats a column of air, this far to each side of it and this far up.
pub const heat_radius = 62
pub const heat_height = 280

pub type Power = Int where 0 <= it <= 200
pub type Coordinate = Int where -100_000 <= it <= 100_000

// x and y are the torch's mouth, where the heat is `power`.
pub data Torch { x: Coordinate, y: Coordinate, power: Power }

pub fn Torch.heat_at(self, x: Coordinate, y: Coordinate) -> Int {
  claim 0 <= result <= @power
  claim if x == @x and y == @y { result == @power }
  claim if (x - @x).abs() >= heat_radius or y > @y or y <= @y - heat_height { result == 0 }

  aside = (x - @x).abs()
  above = @y - y
  if aside >= heat_radius or not (0 <= above < heat_height) { return 0 }

  widest = heat_radius * heat_radius
  at_this_height = @power * (heat_height - above) / heat_height
  at_this_height * (widest - aside * aside) / widest
}

// The heat that all the torches together give to one point.
pub fn heat_at(torches: [Torch], point: Vector) -> Int {
  claim result >= 0

  x = coordinate(point.x)
  y = coordinate(point.y)
  torches.sum(torch => torch.heat_at(x, y))
}

pub fn coordinate(value: F64) -> Coordinate { value.round().to_int_clamped(-100_000, 100_000) }
