import test_tabs { css, wait }
import ../helpers/opening { open_act, open_menu }
import ../helpers/reading { tally }

with test_tabs

test "the bill shows each act's stars, and the chosen act's best score" {
  tab = open_menu(
    saved: `{"best": {"first_light": 91, "short_stack": 40}, "ordered": 9, "served": 5}`
  )
  earned = [1, 2, 3].map(act => tab.count(css("label:nth-of-type({act}) .earned")))
  expect earned == [3, 0, 1]
  expect tally(tab) == ["9 ordered, 5 served, 4 dropped", "Best here: 91"]
  tab.click("Act 3: Short Stack")
  expect tally(tab)[1] == "Best here: 40"
}

test "an order is dropped by giving up, and by leaving the page halfway" {
  tab = open_act(:full_breakfast)
  tab.press("escape")
  tab.click("Give up")
  tab.click("Try again")
  tab.reload()
  expect tally(tab) == ["6 ordered, 0 served, 6 dropped"]
}

test "two tabs add to one logbook" {
  (first, second) = (open_act(:short_stack), open_act(:first_light))
  for tab in [first, second] {
    tab.reload()
    expect tally(tab) == ["3 ordered, 0 served, 3 dropped"]
  }
}

test "the understudy's breakfasts aren't counted" {
  tab = open_menu()
  wait(25s)
  expect tally(tab).is_empty() and tab.count(css(".earned")) == 0
}

test "a logbook that makes no sense is ignored" {
  tab = open_menu(
    saved: each("nonsense", `{"ordered": 1, "served": 5}`, `{"best": {"first_light": 900}}`)
  )
  expect tally(tab).is_empty() and tab.count(css(".earned")) == 0
  tab.click("Take the order")
  expect tab.is_visible("Pause")
}

test "a logbook with no room for another order doesn't stop the game" {
  tab = open_menu(saved: `{"ordered": 9223372036854775807, "served": 5}`)
  tab.click("Take the order")
  tab.reload()
  expect tally(tab) == ["1 ordered, 0 served, 1 dropped"]
}
