// A course: one wire, what stands along it, and the order to cook on the way.
import ./dish { Item }
import ./tick { tick_seconds }
import ./torch { Power, Torch, coordinate }

// A torch on a pole, whose mouth is `depth` below the wire's ends and sways this far each way.
pub data Post { x: F64, depth: F64, power: Power = 100, sway: F64 = 0.0 }

// - `knots` are the places where the wheel bumps the rope.
// - `tippiness` is how fast the rider's lean feeds on itself.
// - `gusts` is the wind at its strongest.
// - `patience` is how many seconds the guest will wait without minding.
pub data Course {
  order: List<Item>,
  length: F64,
  posts: List<Post> = [],
  knots: List<F64> = [],
  tippiness: F64 = 1.0,
  gusts: F64 = 0.0,
  patience: Int = 60,
}

pub fn Post.torch_at(self, ticks: Int) -> Torch {
  claim result.y == coordinate(@depth) and result.power == @power

  swing = (1.1 * F64(ticks) * tick_seconds + @x).sin()
  Torch { x: coordinate(@x + @sway * swing), y: coordinate(@depth), power: @power }
}

pub fn Course.torches_at(self, ticks: Int) -> List<Torch> {
  claim result.size == @posts.size
  claim every i, post in @posts { result[i] == post.torch_at(ticks) }

  @posts.map(post => post.torch_at(ticks))
}

// Two slow waves make gusts that come from either side, with lulls between them.
pub fn Course.wind_at(self, ticks: Int) -> F64 {
  seconds = F64(ticks) * tick_seconds
  @gusts * (0.7 * seconds).sin() * (0.23 * seconds + 0.6).sin()
}

// Whether a wheel that rolls from one place to the other goes over a knot.
pub fn Course.has_knot_between(self, from: F64, to: F64) -> Bool {
  @knots.any(knot => (from < knot) != (to < knot))
}
