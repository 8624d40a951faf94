// The sizes of window that tests try.

pub const sizes = [(1280, 800), (390, 800), (844, 390)]

// Supported windows, from the smallest either way up to the largest, in steps that are closest
// where there's least room.
pub fn supported_windows() -> List<(Int, Int)> {
  widths = [360, 390, 480, 551, 568, 640, 700, 770, 844, 960, 1079, 1280, 1530, 1920]
  heights = [320, 390, 480, 550, 620, 700, 800, 960, 1080]
  widths
    .flat_map(width => heights.map(height => (width, height)))
    .filter(((width, height)) => width >= 568 or height >= 550)
}
