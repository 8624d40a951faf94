// Crossings that are played to their end by the rules alone.
import ../rules/arm
import ../rules/course { Course }
import ../rules/crossing { Crossing, Input, arrived }
import ../rules/tick
import ../rules/understudy
import ../rules/verdict { Score, Verdict }

// A crossing that serves the whole order for just this score. Lateness makes up the last point.
pub fn scoring(course: Course, score: Score) -> Crossing {
  for miss in reverse 15..=75 {
    cooking = Verdict.of(arrived(course, miss, miss)).cooking
    if cooking >= score {
      return arrived(course, miss, miss, seconds: course.patience + 2 * (cooking - score))
    }
  }

  panic("a miss of 15 scores 100")
}

pub fn given_up(course: Course) -> Crossing {
  var trip = Crossing(course)
  trip.give_up()
  trip
}

pub fn fallen(course: Course) -> Crossing {
  var trip = Crossing(course)
  while not trip.is_over() { trip.step(Input { pedal: :forward, aim: arm.farthest }) }
  expect trip.ending == :fell
  trip
}

// Plays to the end, or for three minutes. As with a person, each choice takes a while to reach the
// hands.
pub fn play(take trip: Crossing, reaction_ticks: Int) -> Crossing {
  var pending = Deque<Input>()
  for _ in 0..reaction_ticks { pending.push_back(Input {}) }
  for _ in 0..180 * tick.ticks_per_second {
    if trip.is_over() { break }
    pending.push_back(understudy.choose(trip))
    trip.step(pending.pop_front() else panic("one was just added"))
  }

  trip
}
