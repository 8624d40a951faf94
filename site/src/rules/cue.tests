import ./act { Act }
import ./crossing { Input, holding }
import ./dish { Wish }
import ./food { browned }
import ./understudy

fn heard(choose: fn(Crossing) -> Input) -> List<Cue> {
  var trip = Crossing(Act.first_light.course()), all = List<Cue>()
  while not trip.is_over() {
    before = copy trip
    trip.step(choose(trip))
    all.append(cues(before, trip).keys())
  }

  all
}

expect heard(understudy.choose) == [:done, :toss, :landing, :done, :service]
expect heard(_ => Input { pedal: :forward }) == [:fall, :toss, :drop]

fn chimes(before: [Int], after: [Int], wish: Wish = :golden) -> Bool {
  (was, now) = (browned(:pancake, before, wish: wish), browned(:pancake, after, wish: wish))
  cues(holding([was]), holding([now])).has(:done)
}

test "the chime waits until a side has no pale part" {
  expect not chimes([0, 0, 0, 19, 70, 117, 157, 189, 212], [0, 0, 0, 19, 70, 117, 157, 189, 215])
  expect chimes(
    [49, 65, 80, 95, 105, 110, 112, 112, 110],
    [50, 65, 80, 95, 105, 110, 112, 112, 110],
  )
}

test "the chime comes once, 15 short of the wish" {
  (wish, due) = each((Wish.light, 60), (Wish.golden, 85), (Wish.well_done, 115))
  for doneness in 1..200 {
    expect chimes([doneness - 1; 9], [doneness; 9], wish: wish) == (doneness == due)
  }
}
