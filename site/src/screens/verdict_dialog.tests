import test_tabs { becomes_true, css, role, wait }
import ../helpers/keys_and_mouse { balance, ride, ride_to_the_end }
import ../helpers/logbooks { after_scores }
import ../helpers/opening { open_act, open_menu }
import ../helpers/reading { colors, place }
import ../helpers/shifts { carry }
import ../helpers/twin { cooked_colors, expect_plates_as_cooked, full_breakfast }
import ../scene/shade { Shade }

with test_tabs

test "a pancake that's never flipped is served with one side brown and the other raw" {
  set_time_limit(2m)
  tab = open_act(:first_light)
  ride_to_the_end(tab, 0.0)
  expect tab.texts(css("h2")) == ["Breakfast is served"]
  expect tab.count(css(".on-table")) == 1 and tab.count(css(".morsel")) == 0

  // Passing a torch at full speed takes 99 ticks, at 2/3 of its peak heat. The four peaks are 59,
  // 52, 72 and 61, which comes to 16,100 of the 18,000 that a pancake needs, less some rounding.
  expect tab.texts(css("figcaption")) == ["First side Golden, 86%", "Second side Raw, 0%"]
  expect colors(tab, ".plate", "first") == List.filled(9, Shade { red: 226, green: 164, blue: 79 })
  expect colors(tab, ".plate", "second")
    == List.filled(9, Shade { red: 252, green: 243, blue: 217 })
  expect tab.attribute(css("figure:first-child .face"), "data-side") == "first"
  expect tab.texts(css("h3")) == ["Pancake 33 of 100"]
  expect tab.texts(css("dl div")) == ["Cooking 33", "Took 10 s On time", "Score 33"]
  expect tab.is_visible(role(:img, "0 of 3 stars")) and not tab.is_visible("Next act")
}

test "each item of a full breakfast is on its own plate, with both sides as they cooked" {
  set_time_limit(3m)
  twin = full_breakfast(3, 5)
  expect_plates_as_cooked(twin)

  // The ends differ, so a face that was drawn backward would show.
  ends = cooked_colors(twin.trip.foods[1], :second)
  expect ends[0].blue > ends[8].blue + 20

  tab = twin.tab
  expect tab.texts(css("h3")) == ["Pancake 52 of 100", "Bacon 30 of 100", "Egg 100 of 100"]
  expect tab.texts(css("figcaption")) == [
    "First side Golden, 102%",
    "Second side Pale, 42%",
    "First side Pale, 79%",
    "Second side Raw, 17%",
    "Underside Golden, 94%",
    "Top Runny, 0%",
  ]

  expect tab.count(css(".plate .yolk")) == 1
  expect tab.name_of(css(".plate svg:has(.yolk)")) == "Egg, Top"
  expect tab.texts(css("dl div")) == ["Cooking 60", "Took 18 s On time", "Score 60"]
  expect tab.is_visible(role(:img, "2 of 3 stars"))

  // There's no act after this one.
  expect tab.texts(css("dialog button")) == ["Try again", "All acts"]
  tab.click("All acts")
  expect tab.texts(css(".tally > *")) == ["3 ordered, 3 served, 0 dropped", "Best here: 60"]
}

test "an item that's dropped on the way has a bare plate, and is counted as dropped" {
  set_time_limit(3m)
  twin = full_breakfast(5, 9)
  expect_plates_as_cooked(twin)

  tab = twin.tab
  expect tab.texts(css("h2")) == ["Breakfast is served"]
  expect tab.texts(css("blockquote p")) == ["“I'm sure there was pancake in my order.”"]
  expect tab.texts(css(".plate")) == [
    "Pancake Dropped",
    "Bacon 99 of 100 First side Golden, 96% Second side Golden, 99%",
    "Egg 56 of 100 Underside Overdone, 157% Top Runny, 0%",
  ]

  on_table = ["pancake", "bacon", "egg"].map(dish => tab.count(css(".on-table:has(.{dish})")))
  expect on_table == [0, 1, 1]

  // The pancake's 0 counts in the mean.
  expect tab.texts(css("dl div")) == ["Cooking 51", "Took 18 s On time", "Score 51"]
  tab.click("All acts")
  expect tab.texts(css(".tally > *")) == ["3 ordered, 2 served, 1 dropped", "Best here: 51"]
}

test "a late breakfast loses points" {
  set_time_limit(3m)
  tab = open_act(:first_light)

  // The rider sets off, thinks better of it, and waits on the platform while the clock runs.
  for (key, time) in [("d", 700ms), ("a", 2s)] {
    tab.key_down(key)
    wait(time)
    tab.key_up(key)
  }

  tab.set_frame_rate(10)
  wait(61500ms)
  expect tab.texts(css(".clock")) == ["3 s late"]
  ride_to_the_end(tab, 0.0)
  expect tab.texts(css("dl div")) == ["Cooking 33", "Took 74 s −7", "Score 26"]
}

test "a rider who only pedals falls, and the order is dropped" {
  tab = open_act(:first_light)
  tab.key_down("d")
  expect becomes_true(20s, () => tab.is_visible("Over you go"))
  expect tab.texts(css(".plate")) == ["Pancake Dropped"] and tab.count(css("dl")) == 0
  expect tab.texts(css("blockquote p"))
    == ["“Thank goodness for the net. I'll just have the coffee.”"]

  // The key is still down, but the new rider doesn't set off by themselves.
  tab.click("Try again")
  wait(1s)
  expect place(tab, ".rider").x == -50.0 and tab.count(css(".in-pan")) == 1
  tab.reload()
  expect tab.texts(css(".tally")) == ["2 ordered, 0 served, 2 dropped"]
}

test "a rider who pedals back from under the pancake is left with an empty pan" {
  set_time_limit(2m)
  tab = open_act(:first_light)
  ride(tab, 3s)
  balance(tab, 1s)
  tab.press("space")
  balance(tab, 500ms)
  tab.key_down("a")
  while tab.count(css(".balance-line")) == 1 { balance(tab, 500ms) }
  wait(1s)
  expect tab.texts(css("h2, blockquote p"))
    == ["An empty pan", "“I see that the pigeons are eating well.”"]
}

test "giving up drops every item" {
  tab = open_act(:full_breakfast)
  tab.press("escape")
  tab.click("Give up")
  expect tab.texts(css(".plate")) == ["Pancake Dropped", "Bacon Dropped", "Egg Dropped"]
  expect tab.texts(css("cite")) == ["The ringmaster"]
  expect tab.texts(css("blockquote p")) == ["“I see that the pigeons are eating well.”"]

  tab.press("space")
  expect tab.is_visible("The kitchen is closed")
  if each(true, false) { tab.click("All acts") } else { tab.press("escape") }
  expect tab.is_visible("Take the order") and tab.is_checked("Act 5: The Full Breakfast")
}

test "in a shift, each plate names its wish, and is judged by it" {
  set_time_limit(2m)
  tab = open_menu(book: after_scores(42, [70, 70, 70, 70]))
  tab.click("Go on with shift 42")
  expect_plates_as_cooked(carry(tab, 42, 5))

  // The toast misses its wish by about 57, and the egg by 54.
  expect tab.texts(css(".plate")) == [
    "Toast 9 of 100 First side Burnt, 187% Second side Raw, 0% Wanted well done",
    "Egg 56 of 100 Underside Overdone, 129% Top Runny, 0% Wanted light",
  ]

  expect tab.texts(css(".total dd, .gratuity")) == ["32", "A complaint, and no tip"]
}
