// Reading the pixels that the browser painted, after every style sheet has had its say. A test
// can't read a file, so pixels.mjs decodes its screenshots. Starting that takes `--scripts`, so a
// plain run leaves such tests out, and the scripts in test/ run them.
import test_tabs { BoundingBox, BrowserTab }
import ../scene/shade { Shade }

pub port Pixels {
  open(screenshot: Str)
  column(x: Int, top: Int, bottom: Int) -> List<Shade>
}

// Takes the picture that `column` then reads. Tests run side by side, so each needs its own name.
pub fn photograph(tab: BrowserTab, name: Str) {
  tab.screenshot(name)
  Pixels.open(name)
}

// The pixels down a box, at this share of its width.
pub fn column(box: BoundingBox, share: F64) -> List<Shade> {
  (top, bottom) = (box.y.to_int_clamped(), (box.y + box.height).to_int_clamped())
  Pixels.column((box.x + share * box.width).to_int_clamped(), top, bottom)
}

pub fn are_alike(a: Shade, b: Shade) -> Bool {
  [a.red - b.red, a.green - b.green, a.blue - b.blue].all(gap => gap.abs() <= 2)
}
