// How the lean gauge is painted. test/gauge_pixels.sh runs this.
import test_tabs { browser_only, css }
import ../helpers/opening { open_act, touch_screen }
import ../helpers/pixels { Pixels, are_alike, column, photograph }
import ../rules/act { Act }
import ../scene/shade { Shade }

with test_tabs, Pixels = process("../helpers/pixels.mjs")

test "the lean gauge is solid, with a dark edge, against every act's sky and town" {
  browser_only()
  set_time_limit(3m)
  act = each(Act.all)
  tab = open_act(act, device: touch_screen((844, 390)))
  photograph(tab, "gauge-{act.name}")

  box = tab.bounding_box(css(".lean-gauge"))
  ink = Shade { red: 0x2a, green: 0x1b, blue: 0x2e }
  safe = Shade { red: 0xff, green: 0xf4, blue: 0xdc }
  danger = Shade { red: 0xff, green: 0x5a, blue: 0x4a }
  for (share, color) in [(0.08, danger), (0.3, safe), (0.7, safe), (0.92, danger)] {
    painted = column(box, share)
    expect [color, ink].all(wanted => painted.any(pixel => are_alike(pixel, wanted)))
  }
}
