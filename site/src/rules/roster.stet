// The ten guests of a shift, with their orders and wires. All of it follows from the shift's
// number. Friends compare their takings on a number, so a change to what's drawn here, or to the
// order of the draws, spoils that.
import random { Rng }
import ./act { Act }
import ./course { Course, Post }
import ./dish { Dish, Item, Wish }
import ./guests { Guest }
import ./motion { pan_radius }

pub const guest_count = 10

pub type ShiftNumber = Int where 1 <= it <= 9999
pub type GuestNumber = Int where 1 <= it <= guest_count

pub fn parse_shift_number(typed: Str) -> ShiftNumber? {
  ShiftNumber.of(try typed.trim().parse_digits(10))
}

// One guest's turn in a shift.
pub data Turn { shift: ShiftNumber, number: GuestNumber }

// How hard a turn is. Its torches sway up to `sway`.
data Billing {
  items: Int,
  sway: Int = 0,
  knots: Int = 0,
  gusts: F64 = 0.0,
  tippiness: F64,
  patience: Int,
}

table billing(number: GuestNumber) -> Billing {
  1  => Billing { items: 1, tippiness: 0.8, patience: 60 }
  2  => Billing { items: 1, tippiness: 0.9, patience: 60 }
  3  => Billing { items: 1, tippiness: 1.0, patience: 60 }
  4  => Billing { items: 2, sway: 30, tippiness: 1.1, patience: 70 }
  5  => Billing { items: 2, sway: 60, tippiness: 1.2, patience: 70 }
  6  => Billing { items: 2, sway: 45, knots: 1, tippiness: 1.3, patience: 75 }
  7  => Billing { items: 2, sway: 45, knots: 1, gusts: 0.2, tippiness: 1.3, patience: 75 }
  8  => Billing { items: 3, sway: 30, knots: 1, gusts: 0.15, tippiness: 1.4, patience: 90 }
  9  => Billing { items: 3, sway: 40, knots: 2, gusts: 0.2, tippiness: 1.5, patience: 90 }
  10 => Billing { items: 3, sway: 40, knots: 2, gusts: 0.25, tippiness: 1.6, patience: 90 }
}

pub fn Turn.guest(self) -> Guest {
  var rng = random.stream(@shift, 0)
  rng.sample(Guest.all, guest_count)[@number - 1]
}

// The act whose sky this turn has.
pub fn Turn.sky(self) -> Act { Act.all[(@number - 1) / 2] }

pub fn Turn.course(self) -> Course {
  claim result.order.size == if @number <= 3 { 1 } else if @number <= 7 { 2 } else { 3 }
  claim result.order.sum(item => item.dish.width) < 2.0 * pan_radius

  var rng = random.stream(@shift, @number)
  Billing { items, sway, knots, gusts, tippiness, patience } = billing(@number)
  order = draw_order(edit rng, items)
  length = 1600 + 200 * (items - 1) + 40 * rng.below(11)
  posts = draw_posts(edit rng, length, sway)

  // The rider stands about 200 short of a torch to cook, so a knot at its foot is out of the way.
  places = rng.sample(posts, knots).map(post => post.x - 10.0)
  Course { order, length: F64(length), posts, knots: places, tippiness, gusts, patience }
}

fn draw_order(edit rng: Rng, size: Int) -> List<Item> {
  for _ in 0..100 {
    order = List.filled_by(size, _ => {
      dish = Dish.all[rng.below(Dish.all.size)]
      Item { dish, wish: Wish.all[rng.below(Wish.all.size)] }
    })

    if order.sum(item => item.dish.width) < 2.0 * pan_radius { return order }
  }

  panic("five draws in six fit, and a test tries every shift")
}

fn draw_posts(edit rng: Rng, length: Int, most_sway: Int) -> List<Post> {
  var posts = List<Post>(), x = 460 + rng.below(80)
  while x <= length - 190 {
    depth = 100 + rng.below(101)
    power = 100 + rng.below(41)
    sway = most_sway / 2 + rng.below(most_sway / 2 + 1)
    posts.push(Post { x: F64(x), depth: F64(depth), power, sway: F64(sway) })
    x += 290 + rng.below(140)
  }

  posts
}
