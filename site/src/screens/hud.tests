import test_tabs { BrowserTab, css, role, wait }
import ../helpers/keys_and_mouse { aim, balance, ride, ride_to_the_end }
import ../helpers/opening { open_act, open_turn }
import ../helpers/reading { colors, number, numbers, place }
import ../rules/roster { Turn }

with test_tabs

fn side_names(tab: BrowserTab) -> List<Text> {
  ["first", "last"].map(which => tab.name_of(css(".ticket svg:{which}-of-type")))
}

test "the ticket lists the order, and the clock waits for the rider to set off" {
  tab = open_act(:stiff_breeze)
  wait(3s)
  expect tab.texts(css(".ticket li")) == ["Toast", "Bacon"]
  expect tab.texts(css(".clock")) == ["Due in 60 s"]
  expect tab.texts(role(:status)) == ["Hold the pan on the dotted line, and pedal forward."]
  tab.key_down("d")
  wait(3s)
  expect tab.texts(css(".clock")) == ["Due in 58 s"]

  // The wheel is 357 along a wire of 2,000.
  expect number(tab, ".progress .wheel", "cx").is_near(17.9, 0.8)
}

test "muting is remembered, and doesn't keep Space for itself" {
  tab = open_act(:first_light)
  expect tab.attribute("Mute", "aria-pressed") == "false"
  tab.click("Mute")
  tab.press("space")
  tab.reload()
  tab.click("Take the order")
  expect tab.attribute("Mute", "aria-pressed") == "true"
}

test "a torch under one end browns that end, and a flip turns the other side down" {
  set_time_limit(3m)
  tab = open_act(:first_light)

  // This stops the pancake about 30 short of the first torch.
  tab.key_down("d")
  balance(tab, 1500ms, height: -230.0)
  aim(tab, place(tab, ".balance-line").x, -230.0)
  wait(400ms)
  tab.key_up("d")
  balance(tab, 3s, height: -230.0)
  expect side_names(tab) == ["First side: 0% done", "Second side: 0% done"]

  balance(tab, 500ms, height: 30.0)
  expect tab.texts(role(:status)) == ["Sizzling. Cook it until its bar is in the green."]
  balance(tab, 1500ms, height: 30.0)
  expect tab.texts(role(:status)) == ["The pancake's left end is pale. Bring it over the flame."]
  expect tab.attribute(css(".ticket .down .face"), "data-side") == "first"
  browning = colors(tab, ".ticket", "first")
  expect browning[0].blue > browning[4].blue > browning[8].blue + 5

  // A bar's full width is 200%.
  percent = 2.0 * number(tab, ".in-pan .done", "width")
  bars = ["first", "last"].map(which => number(tab, ".ticket svg:{which}-of-type .done", "width"))
  expect bars == [percent / 2.0, 0.0]
  expect percent > 30.0 and side_names(tab)[0] == "First side: {percent}% done"
  expect number(tab, ".in-pan .wanted", "x") == 42.5
    and number(tab, ".in-pan .wanted", "width") == 15.0

  balance(tab, 1s, height: -200.0)
  tab.press("space")
  balance(tab, 1s, height: -200.0)
  expect tab.texts(role(:status)) == ["Get the pan underneath!"] and tab.count(css(".down")) == 0
  first = colors(tab, ".ticket", "first")
  balance(tab, 1s, height: -200.0)
  expect tab.attribute(css(".ticket .down .face"), "data-side") == "second"
  expect number(tab, ".in-pan .done", "width") < 5.0

  // In the pan, the first side is now on top, and mirrored.
  expect tab.attribute(css(".in-pan > g:nth-child(3) .face"), "data-side") == "first"
  expect numbers(tab, ".in-pan > g:nth-child(3)", "transform", "scale")[0] == -0.64

  // The first side stays as it was in the air, all the way to the plate.
  ride_to_the_end(tab, 20.0)
  expect colors(tab, ".plate", "first") == first
  expect colors(tab, ".plate", "second")[4].blue < 120

  // That's good enough to go on, and is remembered.
  score = tab.texts(css(".total dd"))[0]
  tab.click("Next act")
  expect tab.is_checked("Act 2: Sunny Side Up")
  tab.reload()
  expect tab.texts(css(".tally > *")) == ["1 ordered, 1 served, 0 dropped", "Best here: {score}"]
}

// Where a bar's span begins and ends, as doneness. A bar's full width is 200.
fn span(tab: BrowserTab, bar: Str) -> (F64, F64) {
  from = number(tab, "{bar} .span", "x")
  (2.0 * from, 2.0 * (from + number(tab, "{bar} .span", "width")))
}

test "a pancake that's held 50 short of a torch has a pale left end, before a flip or after" {
  set_time_limit(3m)
  tab = open_act(:first_light)
  ride(tab, 1s, height: -230.0)
  balance(tab, 3s, height: -230.0)
  side = each(Side.all)
  if side == :second {
    tab.press("space")
    balance(tab, 4s, height: -230.0)
  }

  // The torch is at 480, and the rider covers 15 in a frame.
  tab.key_down("d")
  wait(100ms * ((430.0 - place(tab, ".morsel").x) / 15.0).round().to_int_clamped())
  tab.key_up("d")
  balance(tab, 2s, height: -230.0)
  expect place(tab, ".morsel").x.is_near(430.0, 8.0)
  balance(tab, 5s, height: 50.0)
  expect tab.attribute(css(".ticket .down .face"), "data-side") == side.name
  expect tab.texts(role(:status)) == ["The pancake's left end is pale. Bring it over the flame."]
  bars = [".in-pan", ".ticket .down", ".ticket svg:not(.down)"].map(bar => span(tab, bar))
  expect bars == [(0.0, 200.0), (0.0, 200.0), (0.0, 0.0)]

  // The ticket shows the raw end on the left too.
  var shown = colors(tab, ".ticket", side.name)
  if tab.count(css(".ticket .down > [transform='scale(-1 1)'] .face")) == 1 { shown.reverse() }
  expect shown[0].blue == 217 and shown[8].blue == 18
}

// Where a bar's green begins and ends, as doneness.
fn green(tab: BrowserTab, bar: Str) -> (F64, F64) {
  from = number(tab, "{bar} .wanted", "x")
  (2.0 * from, 2.0 * (from + number(tab, "{bar} .wanted", "width")))
}

test "in a shift, the ticket names each wish, and each bar has its own green" {
  tab = open_turn(Turn { shift: 2225, number: 8 })
  expect tab.texts(css(".ticket li")) == ["Toast Light", "Toast Well done", "Egg Golden"]
  tops = [(60.0, 90.0), (115.0, 145.0), (0.0, 15.0)]
  for i, under in [(60.0, 90.0), (115.0, 145.0), (85.0, 115.0)] {
    row = ".ticket li:nth-child({i + 1})"
    expect green(tab, "{row} svg:first-of-type") == under
    expect green(tab, "{row} svg:last-of-type") == tops[i]
    expect green(tab, ".morsel:nth-last-child({3 - i})") == under
  }
}
