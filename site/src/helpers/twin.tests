// Playing one crossing twice over: in the page, and by the rules alone. A test can then ask whether
// the page shows just what the rules hold.
import test_tabs { BrowserTab, css, wait }
import ../rules/act { Act }
import ../rules/crossing { Crossing, Input }
import ../rules/dish { Side }
import ../rules/food { Food, strip_count }
import ../rules/rider { Pedal }
import ../rules/roster { Turn }
import ../rules/tick { ticks_per_second }
import ../rules/vector { Vector }
import ../scene/face { outline }
import ../scene/shade { Shade, shade }
import ./keys_and_mouse { aim }
import ./opening { open_act }
import ./reading { colors, place }

pub type Twin { pub readonly tab: BrowserTab, pub readonly trip: Crossing, pedal: Pedal = :rest }

pub fn Twin.new(act: Act) -> Twin { Twin { tab: open_act(act), trip: Crossing(act.course()) } }

// Joins a page that should be at the very start of this act.
pub fn Twin.joining(tab: BrowserTab, act: Act) -> Twin {
  Twin { tab, trip: Crossing(act.course()) }
}

// Takes the order on the card that's showing, which has to be this turn's.
pub fn Twin.taking(tab: BrowserTab, turn: Turn) -> Twin {
  tab.click("Take the order")
  Twin { tab, trip: Crossing(turn.course()) }
}

// Plays for half a second, with the pan on the dotted line, and low unless a height is given.
pub fn Twin.play(edit self, pedal: Pedal, bounces: Bool = false, height: F64 = 32.0) {
  // The pointer lands on a whole pixel, which is 7/8 of the picture's unit.
  pixel = ((360.0 + @trip.rider.steadying_reach(@trip.forces())) / 0.875).round()
  target = Vector { x: pixel * 0.875 - 360.0, y: height }
  aim(@tab, target.x, target.y)
  if pedal != @pedal {
    if @pedal != :rest { @tab.key_up(key_for(@pedal)) }
    if pedal != :rest { @tab.key_down(key_for(pedal)) }
    @pedal = pedal
  }

  if bounces { @tab.press("space") }
  wait(500ms)
  for tick in 0..ticks_per_second / 2 {
    @trip.step(Input { pedal, aim: target, bounces: bounces and tick == 0 })
  }

  expect is_drawn_at(@tab, ".rider", @trip.wheel())
}

fn key_for(pedal: Pedal) -> Str {
  if pedal == :forward { "d" } else { "a" }
}

// Places are drawn to a tenth of a unit.
pub fn is_drawn_at(tab: BrowserTab, selector: Str, point: Vector) -> Bool {
  (place(tab, selector) - point).length() < 0.1
}

// The color that each strip of one side has cooked to.
pub fn cooked_colors(item: Food, side: Side) -> List<Shade> {
  browning = if side == :first { item.first } else { item.second }
  List.filled_by(
    strip_count,
    strip => shade(item.dish, 100 * browning[strip] / item.dish.heat_needed),
  )
}

pub fn full_breakfast(stop_at: Int, bounce_at: Int) -> Twin {
  carry_full_breakfast(Twin(:full_breakfast), stop_at, bounce_at)
}

// Carries the full breakfast across, with one stop of two seconds and one bounce. Their times are
// in half seconds.
pub fn carry_full_breakfast(take twin: Twin, stop_at: Int, bounce_at: Int) -> Twin {
  var time = 0
  while not twin.trip.is_over() {
    twin.play(
      if stop_at <= time < stop_at + 4 { :rest } else { :forward },
      bounces: time == bounce_at,
    )
    time += 1
  }

  wait(1s)
  twin
}

// Each served item has to be on its own plate, with its own outline and each strip's own color.
pub fn expect_plates_as_cooked(twin: Twin) {
  for i, item in twin.trip.foods {
    plate = ".plate:nth-child({i + 1})"
    expect twin.tab.count(css("{plate} .face")) == if item.is_served() { 2 } else { 0 }
    if not item.is_served() { continue }

    for side in Side.all {
      figure = "{plate} figure:nth-child({Int(side) + 1})"
      expect colors(twin.tab, figure, side.name) == cooked_colors(item, side)
      expect twin.tab.attribute(css("{figure} .surface"), "d") == outline(item.dish)
      expect twin.tab.count(css("{figure} [transform]")) == 0
    }
  }
}
