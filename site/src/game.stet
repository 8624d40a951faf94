// The game's state, and the loop that moves it.
import ./camera { Camera }
import ./rules/act { Act }
import ./rules/crossing { Crossing }
import ./rules/tick { tick_seconds }
import ./rules/understudy
import ./rules/vector { Vector }

// A frame that comes later than this counts as this long, so that a stall can't topple the rider.
const longest_frame_seconds = 0.1

pub var act = Act.first_light
pub var trip = Crossing(Act.first_light.course())

var window = window_size()

pub live camera = Camera.following(@trip, @window, 0.5)

fn window_size() -> Vector {
  (width, height) = Window.size()
  Vector { x: F64(max(width, 1)), y: F64(max(height, 1)) }
}

task follow_window {
  loop {
    await Window.wait_for(["resize"])
    @window = window_size()
  }
}

task play {
  var last_frame = await Window.next_frame(), seconds_owed = 0.0
  loop {
    now = await Window.next_frame()
    seconds_owed += min((now - last_frame) / 1000.0, longest_frame_seconds)
    last_frame = now

    // Rounding to the nearest tick keeps the count steady when frames come a little unevenly.
    ticks = (seconds_owed / tick_seconds).round()
    seconds_owed -= ticks * tick_seconds
    rehearse(ticks.to_int_clamped())
  }
}

// The understudy performs the chosen act, over and over.
fn rehearse(ticks: Int) {
  if @trip.is_over() { @trip = Crossing(@act.course()) }
  input = understudy.choose(@trip)
  for _ in 0..ticks { @trip.step(input) }
}
