// Torches, and the heat that rises from them. Heat is in whole numbers, so that it adds up exactly.
import ./vector { Vector }

// A torch heats a column of air, this far to each side of it and this far up.
pub const heat_radius = 62
pub const heat_height = 280

pub type Power = Int where 0 <= it <= 200
pub type Coordinate = Int where -100_000 <= it <= 100_000

// x and y are the torch's mouth, where the heat is `power`.
pub data Torch { x: Coordinate, y: Coordinate, power: Power }

pub fn Torch.heat_at(self, x: Coordinate, y: Coordinate) -> Int {
  claim 0 <= result <= @power
  claim if x == @x and y == @y { result == @power }
  claim if (x - @x).abs() >= heat_radius or y > @y or y <= @y - heat_height { result == 0 }

  aside = (x - @x).abs()
  above = @y - y
  if aside >= heat_radius or not (0 <= above < heat_height) { return 0 }

  widest = heat_radius * heat_radius
  at_this_height = @power * (heat_height - above) / heat_height
  at_this_height * (widest - aside * aside) / widest
}

// The heat that all the torches together give to one point.
pub fn heat_at(torches: [Torch], point: Vector) -> Int {
  claim result >= 0
  claim result == torches.sum(torch => torch.heat_at(coordinate(point.x), coordinate(point.y)))

  x = coordinate(point.x)
  y = coordinate(point.y)
  torches.sum(torch => torch.heat_at(x, y))
}

pub fn coordinate(value: F64) -> Coordinate {
  claim if value.abs() <= 100_000.0 { (F64(result) - value).abs() <= 0.501 }

  value.round().to_int_clamped(-100_000, 100_000)
}

// Within its column, a torch is hottest low down and in the middle.
pub proof fn heat_fades_with_distance(
  torch: Torch,
  x: Coordinate,
  y: Coordinate,
  far_x: Coordinate,
  far_y: Coordinate,
) {
  claim if (x - torch.x).abs() <= (far_x - torch.x).abs() and far_y <= y <= torch.y {
    torch.heat_at(far_x, far_y) <= torch.heat_at(x, y)
  }

  // The heat is a factor for height times one for the distance aside, and neither grows.
  (aside, far_aside) = ((x - torch.x).abs(), (far_x - torch.x).abs())
  if aside <= far_aside < heat_radius and torch.y - heat_height < far_y <= y <= torch.y {
    near = torch.power * (heat_height - (torch.y - y)) / heat_height
    far = torch.power * (heat_height - (torch.y - far_y)) / heat_height
    widest = heat_radius * heat_radius
    prove aside * aside <= far_aside * far_aside <= widest
    prove far * (widest - far_aside * far_aside) <= near * (widest - far_aside * far_aside)
  }
}
