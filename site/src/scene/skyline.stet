// Makes up a row of rooftops, which can be repeated side by side.
import random

pub const width = 1500

// Walls go this far down, which is past the bottom of the tallest window.
const depth = 1600

// Each of these is a path's data. The eaves are at y = 0 or above.
pub data Skyline { walls: Text = "", windows: Text = "" }

pub fn Skyline.new(seed: u64, tallest: Int) -> Skyline {
  var rng = random.new(seed), skyline = Skyline {}, left = 0
  while left < width {
    size = if width - left < 150 { width - left } else { 56 + 4 * rng.below(12) }
    top = -rng.below(tallest)
    skyline.walls += "M {left} {depth} V {top} {roof(rng.below(7), size)} h 1 V {depth} Z "
    for y in top + 18..420 by 30 {
      for x in left + 12..left + size - 16 by 18 {
        if rng.below(6) == 0 { skyline.windows += "M {x} {y} v -8 q 4 -6 8 0 v 8 Z " }
      }
    }

    left += size
  }

  skyline
}

// The outline from one eave to the other.
fn roof(style: Int, size: Int) -> Text {
  half = size / 2
  match style {
    0 | 1 => "l {half} -{half * 3 / 4} l {half} {half * 3 / 4}"
    2 => "l 10 -24 h 8 v -16 h 9 v 16 h {size - 37} l 10 24"
    3 => "h 6 q 0 -{half} {half - 8} -{half} l 2 -22 l 2 22 q {half - 8} 0 {half - 8} {half} h 6"
    4 => "h {half - 16} v -34 l 16 -62 l 16 62 v 34 h {half - 16}"
    5 => "h 10 v -12 h 10 v -12 h {size - 40} v 12 h 10 v 12 h 10"
    else => "h {size - 34} v -22 h 8 v 22 h 4 v -28 h 8 v 28 h 14"
  }
}
