// The sizes of window that tests try.

// A width and a height, in pixels.
pub type WindowSize = (Int, Int)

// What a tab has until it's resized.
pub const usual_window = (1280, 800)

// That, and a phone's either way up.
pub const sizes = [usual_window, (390, 800), (844, 390)]

// Supported windows, from the smallest either way up to the largest, in steps that are closest
// where there's least room.
pub fn supported_windows() -> List<WindowSize> {
  widths = [360, 390, 480, 551, 568, 640, 700, 770, 844, 960, 1079, 1280, 1530, 1920]
  heights = [320, 390, 480, 550, 620, 700, 800, 960, 1080]
  widths
    .flat_map(width => heights.map(height => (width, height)))
    .filter(((width, height)) => width >= 568 or height >= 550)
}
