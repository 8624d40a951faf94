import ../helpers/crossings { play }
import ./crossing { Crossing, Input }
import ./motion { pan_radius }
import ./vector { Vector }
import ./verdict { Verdict, stars }

test "every order fits in the pan" {
  expect each(Act.all).course().order.sum(item => item.dish.width) < 2.0 * pan_radius
}

test "every act can be won with three stars, with instant reactions or with a person's" {
  trip = play(Crossing(each(Act.all).course()), each(0, 24))
  expect trip.ending == :arrived and stars(Verdict.of(trip).score()) == 3
}

test "no act gives a star for racing across with the pan held low" {
  var trip = Crossing(each(Act.all).course())
  while not trip.is_over() {
    aim = Vector { x: trip.rider.steadying_reach(trip.forces()), y: 50.0 }
    trip.step(Input { pedal: :forward, aim })
  }

  expect stars(Verdict.of(trip).score()) == 0
}
