// The steps that README.md gives a new player.
import test_tabs { BrowserTab, css, role, wait }
import ../helpers/keys_and_mouse { balance, ride, ride_to_the_end }
import ../helpers/opening { open_menu }
import ../helpers/reading { place }

with test_tabs

const high = -200.0
const low = 30.0

// Taps A or D until the pancake is right over the first torch.
fn line_up(tab: BrowserTab) {
  loop {
    balance(tab, 1500ms, height: high)
    gap = place(tab, ".torch:first-child").x - place(tab, ".morsel").x
    if gap.abs() <= 10.0 { return }
    key = if gap > 0.0 { "d" } else { "a" }
    tab.key_down(key)
    wait(100ms)
    tab.key_up(key)
  }
}

fn cook_until(tab: BrowserTab, hint: Str) {
  for _ in 0..20 {
    if tab.texts(role(:status))[0] == hint { break }
    balance(tab, 500ms, height: low)
  }

  expect tab.texts(role(:status))[0] == hint
}

test "a first pancake, cooked as README.md says, gets three stars" {
  set_time_limit(3m)
  tab = open_menu()
  tab.click("Take the order")
  ride(tab, 2s, height: high)
  line_up(tab)
  cook_until(tab, "That side's done. Bounce to flip it.")

  balance(tab, 1s, height: high)
  tab.press("space")
  balance(tab, 2s, height: high)
  line_up(tab)
  cook_until(tab, "Done! Lift the pan, and ride to the far platform.")

  ride_to_the_end(tab, high)
  expect tab.texts(css("h2")) == ["Breakfast is served"]
  expect tab.is_visible(role(:img, "3 of 3 stars"))
}
