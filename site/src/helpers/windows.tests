// The sizes of window that tests try, and whether things fit them.
import test_tabs { BoundingBox, BrowserTab, css }

// A width and a height, in pixels.
pub type WindowSize = (Int, Int)

// What a tab has until it's resized.
pub const usual_window = (1280, 800)

// That, and a phone's either way up.
pub const sizes = [usual_window, (390, 800), (844, 390)]

// Supported windows, from the smallest either way up to the largest, in steps that are closest
// where there's least room.
pub fn supported_windows() -> List<WindowSize> {
  widths = [360, 390, 480, 551, 568, 640, 700, 770, 844, 960, 1079, 1280, 1530, 1920]
  heights = [320, 390, 480, 550, 620, 700, 800, 960, 1080]
  widths
    .flat_map(width => heights.map(height => (width, height)))
    .filter(((width, height)) => width >= 568 or height >= 550)
}

pub fn grown(box: BoundingBox, by: F64) -> BoundingBox {
  BoundingBox { x, y, width, height } = box
  BoundingBox { x: x - by, y: y - by, width: width + 2.0 * by, height: height + 2.0 * by }
}

pub fn expect_uncovered(box: BoundingBox, covers: [BoundingBox]) {
  expect covers.filter(cover => cover.overlaps(box)) == []
}

// "In the open" is all in the window, and uncovered.
pub fn expect_in_the_open(box: BoundingBox, covers: [BoundingBox], window: WindowSize) {
  expect 0.0 <= box.x and box.x + box.width <= F64(window.0)
  expect 0.0 <= box.y and box.y + box.height <= F64(window.1)
  expect_uncovered(box, covers)
}

// Each match has to be in the open, clear of the others, and no wider inside than out.
pub fn expect_whole(tab: BrowserTab, selector: Str, window: WindowSize) {
  boxes = tab.bounding_boxes(css(selector))
  for i, box in boxes { expect_in_the_open(box, boxes[..i], window) }
  expect not tab.overflows_horizontally(css(selector))
}
