import test_tabs { becomes_true, css, role, wait }
import ../playing { colors, place, ride_to_the_end, start }
import ../scene/shade { Shade }

with test_tabs

test "a pancake that's never flipped is served with one side brown and the other raw" {
  set_time_limit(2m)
  tab = start()
  ride_to_the_end(tab, 0.0)
  expect tab.texts(css("h2")) == ["Breakfast is served"]
  expect tab.count(css(".on-table")) == 1 and tab.count(css(".morsel")) == 0

  // Passing a torch at full speed takes 99 ticks, at 2/3 of its peak heat. The four peaks are 59,
  // 52, 72 and 61, which comes to 16,100 of the 18,000 that a pancake needs, less some rounding.
  expect tab.texts(css("figcaption")) == ["First side Golden, 86%", "Second side Raw, 0%"]
  expect colors(tab, ".plate", "first") == List.filled(9, Shade { red: 226, green: 164, blue: 79 })
  expect colors(tab, ".plate", "second")
    == List.filled(9, Shade { red: 252, green: 243, blue: 217 })
  expect tab.attribute(css("figure:first-child .face"), "data-side") == "first"
  expect tab.texts(css("h3")) == ["Pancake 33 of 100"]
  expect tab.texts(css("dl div")) == ["Cooking 33", "Took 10 s On time", "Score 33"]
  expect tab.is_visible(role(:img, "0 of 3 stars")) and not tab.is_visible("Next act")
}

test "a late breakfast loses points" {
  set_time_limit(3m)
  tab = start()

  // The rider sets off, thinks better of it, and waits on the platform while the clock runs.
  for (key, time) in [("d", 700ms), ("a", 2s)] {
    tab.key_down(key)
    wait(time)
    tab.key_up(key)
  }

  tab.set_frame_rate(10)
  wait(61500ms)
  expect tab.texts(css(".clock")) == ["3 s late"]
  ride_to_the_end(tab, 0.0)
  expect tab.texts(css("dl div")) == ["Cooking 33", "Took 74 s −7", "Score 26"]
}

test "a rider who only pedals falls, and the order is dropped" {
  tab = start()
  tab.key_down("d")
  expect becomes_true(20s, () => tab.is_visible("Over you go"))
  expect tab.texts(css(".plate")) == ["Pancake Dropped"] and tab.count(css("dl")) == 0

  // The key is still down, but the new rider doesn't set off by themselves.
  tab.click("Try again")
  wait(1s)
  expect place(tab, ".rider").x == -50.0 and tab.count(css(".in-pan")) == 1
  tab.reload()
  expect tab.texts(css(".tally")) == ["2 ordered, 0 served, 2 dropped"]
}

test "giving up drops every item" {
  tab = start("Act 5: The Full Breakfast")
  tab.press("escape")
  tab.click("Give up")
  expect tab.texts(css(".plate")) == ["Pancake Dropped", "Bacon Dropped", "Egg Dropped"]
  expect tab.texts(css("cite")) == ["The ringmaster"]

  tab.press("space")
  expect tab.is_visible("The kitchen is closed")
  if each(true, false) { tab.click("All acts") } else { tab.press("escape") }
  expect tab.is_visible("Take the order") and tab.is_checked("Act 5: The Full Breakfast")
}
