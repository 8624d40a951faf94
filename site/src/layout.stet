// Where the clock, the ticket, the hint and the pads go in a window, and how much of it they cover.
// hud.css and pads.css draw them, so a change to a size there needs the same change here.
// tests/window.tests checks that these sizes are enough.
import ./rules/vector { Vector }

// Each part's size in pixels, with the gap beside it, when text is of its usual size.
// - The bar is the row of the map, the clock and the buttons.
// - The ticket is at its largest, and the hint has two lines, below the ticket or at the bottom.
// - The pads are measured from the window's bottom left corner.
const bar_height = 48.0
const ticket_height = 112.0
const top_hint_height = 65.0
const bottom_hint_height = 64.0
const pads_width = 160.0
const pads_height = 145.0

// The padding, the ticket's faces and the hint's words grow with the window. These allow for that,
// as shares of its shorter side.
const bar_growth = 0.02
const notes_growth = 0.08
const bottom_hint_share = 0.14

// A window that's this much wider than it's high has about half of that to spare on each side of
// the picture, which holds the pads on the left, and the clock and the buttons on the right.
const width_to_spare = 450.0

// One that's this much higher than it's wide has room for both the ticket and the hint above the
// pan.
const height_to_spare = 260.0

// A window's shape settles where hud.css puts things.
// - `wide` has the ticket beside the bar and the hint at the bottom, all clear of the picture.
// - `narrow` is laid out in the same way, without that room.
// - `squat` has the ticket below the bar, and the hint beside the pads.
// - `tall` has the ticket below the bar, and the hint below the ticket.
pub type Shape = wide | narrow | squat | tall

pub fn Shape.of(window: Vector) -> Shape {
  if window.x > window.y {
    if window.x - window.y >= width_to_spare { :wide } else { :narrow }
  } else {
    if window.y - window.x >= height_to_spare { :tall } else { :squat }
  }
}

// How many pixels in from the window's edges the picture may be covered. `bar` is the row of the
// clock and the buttons. `notes` reaches past the ticket and the hint, which make way for food.
pub data Margins { left: F64 = 0.0, bar: F64 = 0.0, notes: F64 = 0.0, bottom: F64 = 0.0 }

pub fn Margins.of(window: Vector) -> Margins {
  shorter = min(window.x, window.y)
  bar = bar_height + bar_growth * shorter
  growth = notes_growth * shorter
  match Shape.of(window) {
    :wide => Margins {}
    :narrow => Margins {
      left: pads_width,
      bar,
      bottom: max(bottom_hint_height, bottom_hint_share * shorter),
    }
    :squat => Margins { bar, notes: bar_height + ticket_height + growth, bottom: pads_height }
    :tall => Margins {
      bar,
      notes: bar_height + ticket_height + top_hint_height + growth,
      bottom: pads_height,
    }
  }
}
