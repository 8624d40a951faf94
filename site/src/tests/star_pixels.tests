// How the stars are painted. test/star_pixels.sh runs these.
import test_tabs { BoundingBox, browser_only, css }
import ../helpers/logbooks { after_scores }
import ../helpers/opening { open_menu }
import ../helpers/pixels { Pixels, column, photograph }
import ../helpers/shifts { carry }
import ../rules/act { Act }
import ../scene/shade { Shade }

with test_tabs, Pixels = process("../helpers/pixels.mjs")

// How each star of a row looks. A hollow one's middle is the color of what's behind the row, and a
// filled one's is far from that.
fn star_looks(row: BoundingBox) -> List<Text> {
  behind = column(row, 1.0 / 3.0)[1]
  List.filled_by(3, i => {
    painted = column(row, (F64(i) + 0.5) / 3.0)
    Shade { red, green, blue } = painted[painted.size / 2]
    gap = (red - behind.red).abs() + (green - behind.green).abs() + (blue - behind.blue).abs()
    if gap <= 6 { "hollow" } else if gap >= 150 { "filled" } else { "unclear" }
  })
}

fn filled(count: Int) -> List<Text> {
  List.filled_by(3, i => if i < count { "filled" } else { "hollow" })
}

test "whichever act is chosen, just the stars that were earned look filled" {
  browser_only()
  set_time_limit(3m)
  tab = open_menu(
    saved: `{"best": {"first_light": 99, "full_breakfast": 53}, "ordered": 4, "served": 4}`
  )
  for act in Act.all {
    tab.click("Act {act.number()}: {act.title}")
    photograph(tab, "stars-{act.name}")
    expect tab.bounding_boxes(css(".star-row")).map(star_looks) == [3, 0, 0, 0, 1].map(filled)
  }
}

test "a verdict of 58 shows one filled star and two hollow" {
  browser_only()
  set_time_limit(3m)
  tab = open_menu(book: after_scores(29, []))
  tab.click("Go on with shift 29")
  _ = carry(tab, 29, 1, height: -120.25)
  expect tab.texts(css(".total dd")) == ["58"]
  photograph(tab, "stars-verdict")
  expect star_looks(tab.bounding_box(css(".star-row"))) == filled(1)
}
