import ./crossing { Crossing, Input }
import ./motion { pan_radius }
import ./tick
import ./understudy
import ./vector { Vector }
import ./verdict { Verdict, stars }

// Plays to the end, or for three minutes. As with a person, each choice takes a while to reach the
// hands.
pub fn play(take trip: Crossing, reaction_ticks: Int) -> Crossing {
  var pending = Deque<Input>()
  for _ in 0..reaction_ticks { pending.push_back(Input {}) }
  for _ in 0..180 * tick.ticks_per_second {
    if trip.is_over() { break }
    pending.push_back(understudy.choose(trip))
    trip.step(pending.pop_front() else panic("one was just added"))
  }

  trip
}

test "every order fits in the pan" {
  expect each(Act.all).course().order.sum(item => item.dish.width) < 2.0 * pan_radius
}

test "every act can be won with three stars, with instant reactions or with a person's" {
  trip = play(Crossing(each(Act.all).course()), each(0, 24))
  expect trip.ending == :arrived and stars(Verdict.of(trip).score()) == 3
}

test "no act gives a star for racing across with the pan held low" {
  var trip = Crossing(each(Act.all).course())
  while not trip.is_over() {
    aim = Vector { x: trip.rider.steadying_reach(trip.forces()), y: 50.0 }
    trip.step(Input { pedal: :forward, aim })
  }

  expect stars(Verdict.of(trip).score()) == 0
}
