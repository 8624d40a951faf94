// How cooked food is painted. test/food_pixels.sh runs these.
import test_tabs { BoundingBox, browser_only, css }
import ../helpers/logbooks { after_scores }
import ../helpers/opening { open_menu }
import ../helpers/pixels { Pixels, are_alike, column, photograph }
import ../helpers/reading { side_in_receipt }
import ../helpers/shifts { carry }
import ../helpers/twin { cooked_colors, full_breakfast }
import ../rules/dish { Side }

with test_tabs, Pixels = process("../helpers/pixels.mjs")

test "each strip on the plates is painted its own color, in its own place" {
  browser_only()
  set_time_limit(3m)

  // One breakfast goes straight across, and the other has a stop and a bounce.
  (name, stop_at, bounce_at) = each(("plates-straight", 99, 99), ("plates-bounced", 3, 5))
  twin = full_breakfast(stop_at, bounce_at)
  photograph(twin.tab, name)

  var has_uneven_side = false
  for i, item in twin.trip.foods {
    for side in Side.all {
      figure = ".plate:nth-child({i + 1}) figure:nth-child({Int(side) + 1})"
      box = twin.tab.bounding_box(css("{figure} svg"))
      cooked = cooked_colors(item, side)
      if (cooked[0].blue - cooked[8].blue).abs() > 20 { has_uneven_side = true }
      for strip, color in cooked {
        // The face takes up 100 of the box's 112. Its markings hide some of each column.
        painted = column(box, 0.5 + 100.0 / 112.0 * (F64(strip) - 4.0) / 9.0)
        expect painted.count(pixel => are_alike(pixel, color)) >= 15
      }
    }
  }

  // Otherwise a face that was mirrored wouldn't show.
  expect has_uneven_side
}

test "each strip on the receipt is painted its own color, in its own place" {
  browser_only()
  set_time_limit(3m)

  // Guest 5's complaint is the third.
  tab = open_menu(book: after_scores(42, [0, 0, 70, 70]))
  tab.click("Go on with shift 42")
  trip = carry(tab, 42, 5).trip
  tab.click("See the receipt")
  tab.resize(1280, 1000, pixel_ratio: 3.0)
  photograph(tab, "receipt")
  for i, item in trip.foods {
    for side in Side.all {
      BoundingBox { x, y, width, height } =
        tab.bounding_box(css("{side_in_receipt(5, i + 1, side)} svg"))
      box = BoundingBox { x: 3.0 * x, y: 3.0 * y, width: 3.0 * width, height: 3.0 * height }
      for strip, color in cooked_colors(item, side) {
        // The toast's crust covers its outer strips.
        if item.dish == :toast and strip is 0 | 8 { continue }
        painted = column(box, 0.5 + 100.0 / 112.0 * (F64(strip) - 4.0) / 9.0)
        expect painted.count(pixel => are_alike(pixel, color)) >= 15
      }
    }
  }

  // Otherwise a face that was mirrored wouldn't show.
  ends = cooked_colors(trip.foods[1], :first)
  expect not are_alike(ends[0], ends[8])
}
