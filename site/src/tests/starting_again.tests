// Starting an act again, which a shift never allows.
import test_tabs { BrowserTab, css, role, wait }
import ../helpers/keys_and_mouse { balance, ride }
import ../helpers/logbooks { after_scores }
import ../helpers/opening { open_act, open_menu }
import ../helpers/reading { expect_at_the_start, place, tally }
import ../helpers/twin { Twin, carry_full_breakfast, expect_plates_as_cooked }
import ../rules/dish { Side }
import ../rules/verdict { look_words, mean_doneness }

with test_tabs

test "R swaps a burnt pancake for a raw one, and the clock waits" {
  set_time_limit(2m)
  var twin = Twin(:first_light)
  for time in 0..14 {
    twin.play(if time < 4 { :forward } else { :rest })
  }

  expect mean_doneness(twin.trip.foods[0], :first) > 150

  tab = twin.tab
  expect tab.texts(css(".clock")) == ["Due in 54 s"]
  tab.press("r")
  expect_at_the_start(tab)
  expect ["first", "last"].map(which => tab.name_of(css(".ticket svg:{which}-of-type")))
    == ["First side: 0% done", "Second side: 0% done"]
  wait(5s)
  expect tab.texts(css(".clock")) == ["Due in 60 s"]
}

test "after R in a fall, or just after one, no verdict comes" {
  set_time_limit(2m)
  tab = open_act(:short_stack)
  tab.key_down("d")

  // The dotted line goes when the rider tips. The fall lasts 1.5 seconds, and the curtain 0.75.
  while tab.count(css(".balance-line")) == 1 { wait(200ms) }
  wait(each(300ms, 1700ms))
  tab.press("r")
  expect_at_the_start(tab)
  wait(5s)
  expect_at_the_start(tab)
  tab.reload()
  expect tally(tab) == ["4 ordered, 0 served, 4 dropped"]
}

test "R works in the pause dialog, in the count and at a verdict, and once if it's held" {
  set_time_limit(2m)
  tab = open_act(:short_stack)
  ride(tab, 1500ms)
  tab.press("escape")
  for button in each([], ["Go on"], ["Give up"]) { tab.click(button) }
  wait(200ms)
  expect tab.count(css("dialog, .countdown")) == 1
  tab.key_down("r")
  expect_at_the_start(tab)

  tab.key_down("d")
  for _ in 0..4 {
    balance(tab, 500ms)
    tab.key_repeat("r")
  }

  expect place(tab, ".rider").x > 190.0
  tab.reload()
  expect tally(tab) == ["4 ordered, 0 served, 4 dropped"]
}

test "a pedal that's still held does nothing until it's pressed again, though its key repeats" {
  set_time_limit(2m)
  tab = open_act(:first_light)
  tab.key_down("d")
  balance(tab, 1s)
  buttons: List<Str> = each([], ["Pause", "Start again"], ["Pause", "Give up", "Try again"])
  if buttons.is_empty() { tab.press("r") }
  for button in buttons { tab.click(button) }

  // A pause doesn't count as letting go.
  for pauses in [false, true] {
    if pauses {
      tab.click("Pause")
      tab.click("Go on")
    }

    tab.key_repeat("d")
    wait(2s)
    expect_at_the_start(tab)
  }

  tab.key_up("d")
  ride(tab, 1s)
  expect place(tab, ".rider").x > 0.0
}

test "a pedal that's pressed in the pause dialog or on a card still works once it repeats" {
  set_time_limit(2m)
  tab = open_menu(book: after_scores(42, []))
  tab.click("Take the order")
  tab.press("r")
  tab.click("Pause")
  is_on_card = each(true, false)
  if is_on_card {
    for button in ["Give up", "All acts", "Go on with shift 42"] { tab.click(button) }
  }

  tab.key_down("d")
  tab.click(if is_on_card { "Take the order" } else { "Go on" })
  tab.key_repeat("d")
  wait(2s)
  expect place(tab, ".rider").x > -50.0
}

// Where the things that move are drawn.
fn scene(tab: BrowserTab) -> List<Text?> {
  var seen: List<Text?> = [tab.attribute(css(".wire"), "d"), tab.attribute(css(".wind"), "opacity")]
  for part in [".pan", ".body", ".torch:nth-child(2)", ".wind path:first-child"] {
    seen.push(tab.attribute(css(part), "transform"))
  }

  for dish in ["pancake", "bacon", "egg"] {
    seen.push(tab.attribute(css(".in-pan:has(.{dish})"), "transform"))
  }

  seen
}

test "after starting again with food in the air, the same play serves the same breakfast" {
  set_time_limit(4m)
  tab = open_act(:full_breakfast)
  at_first = scene(tab)
  ride(tab, 4s)
  tab.press("space")
  wait(600ms)
  expect tab.count(css(".in-air")) == 3

  // This bounce is asked for too late to happen.
  tab.press("space")
  is_paused = each(true, false)
  if is_paused { tab.press("escape") }
  tab.press("r")
  expect scene(tab) == at_first

  // Only one run waits here, so that the other would show a frame that a pause had cost.
  if not is_paused {
    wait(1s)
    expect scene(tab) == at_first
  }

  // verdict_dialog.tests gets these from the menu.
  expect_plates_as_cooked(carry_full_breakfast(Twin.joining(tab, :full_breakfast), 3, 5))
  expect tab.texts(css("dl div")) == ["Cooking 60", "Took 18 s On time", "Score 60"]
}

test "R works as a capital, and not with Ctrl, Alt or Meta" {
  set_time_limit(2m)
  tab = open_act(:first_light)
  ride(tab, 1s)
  if each(true, false) { tab.press("escape") }
  for chord in ["ctrl+r", "alt+r", "meta+r"] { tab.press(chord) }
  expect place(tab, ".rider").x > 0.0
  tab.press(each("R", "shift+r"))
  expect_at_the_start(tab)
}

test "R short of the far platform leaves the best score alone" {
  set_time_limit(3m)
  saved = `{"best": {"first_light": 60}, "ordered": 1, "served": 1}`
  tab = open_menu(saved: saved)
  tab.click("Take the order")
  var twin = Twin.joining(tab, :first_light)
  for time in 0..26 {
    twin.play(if time % 2 == 0 { :forward } else { :rest }, bounces: time == 18, height: 46.0)
  }

  expect Side.all.map(side => look_words(twin.trip.foods[0], side)) == ["Golden", "Golden"]
  tab.press("r")
  expect_at_the_start(tab)
  tab.reload()
  expect tally(tab) == ["3 ordered, 1 served, 2 dropped", "Best here: 60"]
}

test "R at a verdict of three stars starts the same act, and the score stands" {
  set_time_limit(3m)
  var twin = Twin(:sunny_side), time = 0

  // Resting now and then keeps the rider too slow for the knots.
  while not twin.trip.is_over() {
    time += 1
    twin.play(if time % 3 == 0 { :rest } else { :forward }, height: -24.0)
  }

  wait(1s)
  tab = twin.tab
  expect tab.is_visible(role(:img, "3 of 3 stars")) and tab.is_visible("Next act")
  tab.press("r")
  expect_at_the_start(tab)
  expect tab.texts(css(".ticket li, .clock")) == ["Egg", "Due in 40 s"]
  tab.reload()
  tab.click("Act 2: Sunny Side Up")
  expect tally(tab) == ["2 ordered, 1 served, 1 dropped", "Best here: 100"]
}

test "the menu lists R, where it starts nothing, and is a letter in the number's field" {
  tab = open_menu()
  expect tab.texts(css(".for-keys div")).has("R Start the act again")
  tab.press("r")
  tab.type("Number", "4")
  tab.press("r")
  expect tab.value("Number") == "4r" and tally(tab).is_empty()
}

fn all_there_is(tab: BrowserTab) -> (Text, F64, Text?) {
  (tab.screen(), place(tab, ".rider").x, tab.stored(:local, "logbook"))
}

test "nothing gives a shift's guest a second try, or leaves the shift for an act" {
  set_time_limit(2m)
  tab = open_menu(book: after_scores(42, [0, 0]))
  for button in [
    "Go on with shift 42", "Take the order", "Pause", "Go on", "Pause", "Give up",
    "See the receipt", "Menu", "See the receipt",
  ] {
    tab.click(button)
    if button == "Take the order" { ride(tab, 1s) }
    if button == "Pause" {
      expect tab.texts(css("dialog button")) == ["Go on", "Give up"]
    }

    before = all_there_is(tab)
    tab.press("r")
    expect all_there_is(tab) == before
  }
}
