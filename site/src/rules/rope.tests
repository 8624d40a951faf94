// The strength of each toss in the two seconds after a push.
fn tosses(strength: F64, x: F64 = 500.0) -> List<F64> {
  var rope = Rope(1000.0), found = List<F64>()
  rope.push(strength)
  for _ in 0..2 * ticks_per_second {
    if rope.swing(x) is some(toss) { found.push(toss) }
  }

  found
}

test "a full push tosses the food once, at full strength" {
  expect tosses(1.0).size == 1
  expect tosses(1.0)[0].is_near(1.0, 0.02)
}

test "a gentle push doesn't toss the food, and nor does one on a platform" {
  expect tosses(0.4).is_empty()
  expect tosses(1.0, x: each(-20.0, 1020.0)).is_empty()
}

test "pushing on every tick tosses no harder than a little over one push" {
  var rope = Rope(1000.0)
  for _ in 0..20 * ticks_per_second {
    rope.push(1.0)
    if rope.swing(500.0) is some(toss) { expect 0.85 < toss < 1.15 }
  }
}

test "a gentle knot still dips the rope, as far as a push of its strength" {
  var bumped = Rope(1000.0), pushed = Rope(1000.0)
  bumped.bump(0.4, 500.0)
  pushed.push(0.4)
  for _ in 0..25 { _ = (bumped.swing(500.0), pushed.swing(500.0)) }
  expect bumped.dip() == pushed.dip() and bumped.dip() > 12.0
}

type Percent = Int where 0 <= it <= 100

// A wait, and then a knot that's taken at this percentage of full speed, or else a bounce.
type Jolt { wait: u8, knot: Percent? }

test "whatever knots and bounces came before, a bounce on a rope that's ready is a full one" (
  jolts: List<Jolt>,
) {
  var rope = Rope(1000.0)
  for Jolt { wait, knot } in jolts {
    var throws = List<F64>()
    for _ in 0..wait { expect rope.swing(500.0) is none }
    if knot is some(percent) { rope.bump(F64(percent) / 100.0, 500.0) } else { rope.push(1.0) }

    // Only a jolt that throws is given time to settle.
    var settled = copy rope
    for _ in 0..108 {
      if settled.swing(500.0) is some(strength) { throws.push(strength) }
    }

    expect knot is not none or (throws.size == 1 and throws[0] >= 0.85)
    if not throws.is_empty() { rope = copy settled }
  }
}

test "the rope stays tied to both platforms" {
  var rope = Rope(1000.0)
  rope.push(1.0)
  for _ in 0..25 { _ = rope.swing(200.0) }
  expect rope.height(200.0, 200.0) > rope.sag(200.0) + 30.0
  expect rope.height(0.0, 200.0) == 0.0 and rope.height(1000.0, 200.0) == 0.0
}
