// The game's state, and the loop that moves it.
import storage
import ./camera { Camera }
import ./controls { Interruption }
import ./layout { Shape }
import ./rules/act { Act }
import ./rules/cooking { heat_under }
import ./rules/crossing { Crossing }
import ./rules/cue { cues }
import ./rules/logbook { Logbook }
import ./rules/roster { ShiftNumber, Turn }
import ./rules/shift { Docket, Outcome }
import ./rules/tick { tick_seconds, ticks_per_second }
import ./rules/understudy
import ./rules/vector { Vector }
import ./sound

// A frame that comes later than this counts as this long, so that a stall can't topple the rider.
const longest_frame_seconds = 0.1

// After a pause, the player gets three beats of this length to put the pointer back on the pan.
const beat_ticks = ticks_per_second / 2

// The last moment of a crossing stays on the stage this long.
const curtain_ticks = ticks_per_second * 3 / 4

// `card` comes before a shift's crossing. `resuming` and `ending` hold the ticks that are left of
// them.
pub type Phase =
  | choosing
  | card
  | playing
  | paused
  | resuming(Int)
  | ending(Int)
  | verdict
  | receipt

// What the crossing on the stage is for: the chosen act, or a turn of a shift. A turn is `offered`
// on its card, `taken` until its crossing is over, and then `settled`, with no outcome if the shift
// has gone on without it. The receipt opens over whichever job came last.
pub type Job = act | offered(Turn) | taken(Docket) | settled(Turn, Outcome?)

fn Job.turn(self) -> Turn? {
  match self {
    :act => none
    :offered(turn) | :settled(turn, _) => turn
    :taken(docket) => docket.turn
  }
}

pub var phase = Phase.choosing
pub var job = Job.act
pub var trip = Crossing(Act.first_light.course())

// The act that's chosen on the menu. It stays chosen through a shift.
pub var act = Act.first_light

pub live is_in_shift = @job is not :act
pub live guest = @job.turn()?.guest() else @act.guest
pub live sky = @job.turn()?.sky() else @act

var window = window_size()
var prefers_stillness = Window.matches_media("(prefers-reduced-motion: reduce)")

live saved = storage.slot("logbook", Logbook(), from_text: Logbook.read)
pub live book = @saved.value

pub live shape = Shape.of(@window)

pub live camera = if @phase == :choosing {
  Camera.behind_menu(@trip, @window)
} else {
  Camera.for_crossing(@trip, @window)
}

// Whether the keys and the pointer belong to the rider.
pub live is_riding = @phase is :playing | :resuming(_)

// Only an act can be started again, since a shift's guest gets no second try.
pub live can_start_again = not @is_in_shift and @phase is not (:choosing | :receipt)

pub live countdown: Int? = if @phase is :resuming(left) { left.ceil_div(beat_ticks) } else { none }

pub fn choose(chosen: Act) {
  @act = chosen
  @job = :act
  @trip = Crossing(chosen.course())
  @phase = :choosing
}

pub fn back_to_menu() { choose(@act) }

pub fn start_act() { take_act_order(:new_order) }

// An order that's left unfinished stays dropped in the logbook, as it does after giving up.
pub fn start_again() {
  if @can_start_again { take_act_order(:starting_again) }
}

fn take_act_order(cause: Interruption) {
  choose(@act)
  begin_crossing(cause)
  started = copy @trip
  @saved.change(it => it.note_order(started))
}

fn begin_crossing(cause: Interruption) {
  sound.wake()
  controls.interrupt(cause)
  @phase = :playing
}

// A tab that has been asleep may not have heard of another's shift, so this looks again.
pub fn has_unfinished_shift() -> Bool {
  @saved.read_again()
  @book.has_unfinished_shift()
}

pub fn start_shift(number: ShiftNumber) {
  @saved.change(it => it.start_shift(number))
  go_on()
}

// Shows the card of the kept shift's next guest, or its receipt if it's over.
pub fn go_on() {
  kept = @book.shift else return back_to_menu()
  next = kept.next_turn() else {
    @phase = :receipt
    return
  }

  @job = :offered(next)
  @trip = Crossing(next.course())
  @phase = :card
}

// Another tab may take an order, or start a shift.
task follow_shift {
  restart on @book.shift

  if @phase is :card | :receipt { go_on() }
}

pub fn take_order() {
  :offered(turn) = copy @job else return

  // The order is refused if another tab has got ahead.
  docket = @saved.change(it => it.take_order(turn)) else return go_on()
  @job = :taken(docket)
  begin_crossing(:new_order)
}

pub fn pause() {
  if not @is_riding { return }
  controls.interrupt(:pause)
  @phase = :paused
}

pub fn resume() {
  if @phase == :paused { @phase = :resuming(3 * beat_ticks) }
}

pub fn give_up() {
  if @phase != :paused { return }
  @trip.give_up()
  if @job is :taken(docket) { settle(docket) }
  @phase = :verdict
}

task pause_when_away {
  loop {
    await Window.wait_for(["blur", "visibilitychange"])
    pause()
  }
}

fn window_size() -> Vector {
  (width, height) = Window.size()
  Vector { x: F64(max(width, 1)), y: F64(max(height, 1)) }
}

task follow_window {
  loop {
    await Window.wait_for(["resize"])
    @window = window_size()
  }
}

live heat = if @phase == :playing { @trip.foods.sum(item => heat_under(@trip, item)) } else { 0 }

task sizzle {
  restart on @heat, sound.is_muted

  sound.sizzle(@heat)
}

task play {
  run while @phase is not (:card | :paused | :verdict | :receipt)

  var last_frame = await Window.next_frame(), seconds_owed = 0.0
  loop {
    now = await Window.next_frame()
    seconds_owed += min((now - last_frame) / 1000.0, longest_frame_seconds)
    last_frame = now

    // Rounding to the nearest tick keeps the count steady when frames come a little unevenly.
    ticks = (seconds_owed / tick_seconds).round()
    seconds_owed -= ticks * tick_seconds
    for _ in 0..ticks.to_int_clamped() { tick() }
  }
}

fn tick() {
  match @phase {
    :choosing => rehearse()
    :playing => perform()
    :resuming(left) => {
      // A bounce that's asked for during the count is thrown away.
      _ = controls.take_input(@camera, @trip.arm.reach)
      @phase = if left > 1 { :resuming(left - 1) } else { :playing }
    }
    :ending(left) => @phase = if left > 1 { :ending(left - 1) } else { :verdict }
    :card | :paused | :verdict | :receipt => return
  }
}

// The understudy performs the chosen act, over and over, unless the player prefers less motion.
fn rehearse() {
  if @prefers_stillness { return }
  if @trip.is_over() { @trip = Crossing(@act.course()) }
  @trip.step(understudy.choose(@trip))
}

fn perform() {
  before = copy @trip
  @trip.step(controls.take_input(@camera, @trip.arm.reach))
  for cue in cues(before, @trip) { sound.play(cue) }
  if @trip.is_over() { finish() }
}

fn finish() {
  @phase = :ending(curtain_ticks)
  if @job is :taken(docket) { return settle(docket) }
  (played, ended) = (@act, copy @trip)
  @saved.change(it => it.note_serving(played, ended))
}

fn settle(docket: Docket) {
  ended = copy @trip
  @job = :settled(docket.turn, @saved.change(it => it.settle(docket, ended)))
}
