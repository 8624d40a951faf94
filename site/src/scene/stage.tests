import math { pi }
import test_tabs { css, open_tab, wait }
import ../helpers/opening { open_menu }
import ../helpers/reading { colors, number, numbers, place }
import ../helpers/twin { Twin, cooked_colors, is_drawn_at }
import ../rules/dish { Side }
import ../rules/food { Food }
import ../rules/torch { heat_at }
import ../rules/vector { Vector }

with test_tabs

// The dishes of the last act all differ, so this finds one item.
fn morsel(item: Food) -> Text { ".morsel:has(.{item.dish.name})" }

// An item is drawn in three layers, of which the last is its upper side.
fn top(item: Food) -> Text { "{morsel(item)} > g:nth-child(3)" }

fn expect_all_in_place(twin: Twin) {
  (tab, trip) = (twin.tab, twin.trip)
  expect is_drawn_at(tab, ".pan", trip.pan())
  for i, post in trip.course.posts {
    torch = post.torch_at(trip.ticks)
    expect place(tab, ".torch:nth-child({i + 1})") == Vector { x: F64(torch.x), y: F64(torch.y) }
  }

  // The pan glows fully at a heat of 70.
  heat = heat_at(trip.course.torches_at(trip.ticks), trip.pan())
  glow = number(tab, "#glow stop:nth-child(7)", "stop-opacity")
  expect glow.is_near(min(F64(heat) / 70.0, 1.0), 0.001)

  for item in trip.foods {
    match item.place {
      :in_pan(slide) =>
        expect is_drawn_at(tab, morsel(item), trip.pan() + Vector { x: slide.offset })
      :in_air(flight) => {
        expect is_drawn_at(tab, morsel(item), flight.position)
        up = if (flight.turn() * pi).cos() < 0.0 { item.side_down } else { item.side_down.other() }
        expect tab.attribute(css("{top(item)} .face"), "data-side") == up.name
      }
      :served | :dropped => expect tab.count(css(morsel(item))) == 0
    }
  }
}

test "the pan, the torches and the food are drawn where the rules have them" {
  set_time_limit(3m)
  var twin = Twin(:full_breakfast)

  // The rider stops over a torch, and bounces while setting off again. The pan misses the pancake.
  for time in 0..14 {
    twin.play(if 5 <= time < 9 { :rest } else { :forward }, bounces: time == 9)
    expect_all_in_place(twin)
  }

  expect twin.trip.foods.map(item => item.is_in_pan()) == [false, true, true]
  expect twin.tab.texts(css(".ticket li")) == ["Pancake, dropped", "Bacon", "Egg"]
}

test "the ticket and the pan show each item as it has cooked, with the right side down" {
  set_time_limit(3m)
  var twin = Twin(:full_breakfast)
  for time in 0..10 {
    twin.play(if 3 <= time < 7 { :rest } else { :forward }, bounces: time == 5)
    expect_all_in_place(twin)
  }

  expect twin.trip.foods.map(item => item.side_down) == [:second, :second, :first]

  for i, item in twin.trip.foods {
    row = ".ticket li:nth-child({i + 1})"
    expect twin.tab.attribute(css("{row} .down .face"), "data-side") == item.side_down.name
    for side in Side.all {
      expect colors(twin.tab, row, side.name) == cooked_colors(item, side)
    }

    // A bar's full width is a doneness of 200.
    strips = List.filled_by(9, strip => F64(item.doneness(item.side_down, strip))).sorted()
    for bar in ["{row} .down .span", "{morsel(item)} .span"] {
      (from, length) = (number(twin.tab, bar, "x"), number(twin.tab, bar, "width"))
      expect (2.0 * from, 2.0 * (from + length)) == (strips[0], strips[8])
    }

    // In the pan, it's as wide as the food, and mirrored by a flip.
    up = item.side_down.other()
    expect colors(twin.tab, top(item), up.name) == cooked_colors(item, up)
    width = 100.0 * numbers(twin.tab, top(item), "transform", "scale")[0]
    expect width.is_near([-64.0, -44.0, 46.0][i], 0.001)
  }
}

test "a torch's glow and the pan's floor are as wide as the rules make them" {
  twin = Twin(:first_light)
  glow = ["x", "y", "width"].map(name => number(twin.tab, ".torch:first-child rect", name))
  expect glow == [-62.0, -280.0, 124.0]
  expect number(twin.tab, ".pan .floor", "rx") == 86.0
}

test "each act has its own torches, knots and food" {
  tab = open_tab("/")
  expect place(tab, ".torch:first-child").x == 480.0 and place(tab, ".torch:first-child").y == 130.0
  expect [".torch", ".knot", ".morsel"].map(part => tab.count(css(part))) == [4, 0, 1]
  tab.click("Act 5: The Full Breakfast")
  expect tab.texts(css(".pitch h2")) == ["The Full Breakfast"]
  expect [".torch", ".knot", ".morsel"].map(part => tab.count(css(part))) == [5, 2, 3]
}

test "a swaying torch is drawn where it is now" {
  tab = open_menu()
  tab.click("Act 3: Short Stack")

  // It's at 500 + 45 sin(500 + 1.1 t), and the clock starts after 0.6 seconds.
  expect place(tab, ".torch:first-child").x == 479.0
  wait(4s)
  expect place(tab, ".torch:first-child").x.is_near(540.0, 3.0)
}

test "the wind's streaks blow the way that it pushes" {
  tab = open_tab("/")
  expect tab.count(css(".wind")) == 0
  tab.set_frame_rate(10)
  tab.click("Act 4: A Stiff Breeze")

  // The first gust blows forward, and the second one back.
  (time, way) = each((3s, 1.0), (7s, -1.0))
  wait(time)
  before = place(tab, ".wind path:first-child").x
  wait(100ms)
  expect (place(tab, ".wind path:first-child").x - before) * way == 48.0
}
