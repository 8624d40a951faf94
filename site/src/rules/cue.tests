import ./act { Act }
import ./crossing { Input }
import ./understudy

fn heard(choose: fn(Crossing) -> Input) -> List<Cue> {
  var trip = Crossing(Act.first_light.course()), all = List<Cue>()
  while not trip.is_over() {
    before = copy trip
    trip.step(choose(trip))
    all.append(cues(before, trip).keys())
  }

  all
}

expect heard(understudy.choose) == [:done, :toss, :landing, :done, :service]
expect heard(_ => Input { pedal: :forward }) == [:fall, :toss, :drop]
