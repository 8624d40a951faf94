import test_tabs { BrowserTab, css, open_tab, wait }
import ../helpers/opening { start, with_logbook }

with test_tabs

fn tally(tab: BrowserTab) -> List<Text> { tab.texts(css(".tally > *")) }

test "the bill shows each act's stars, and the chosen act's best score" {
  tab = with_logbook(`{"best": {"first_light": 91, "short_stack": 40}, "ordered": 9, "served": 5}`)
  earned = [1, 2, 3].map(act => tab.count(css("label:nth-of-type({act}) .earned")))
  expect earned == [3, 0, 1]
  expect tally(tab) == ["9 ordered, 5 served, 4 dropped", "Best here: 91"]
  tab.click("Act 3: Short Stack")
  expect tally(tab)[1] == "Best here: 40"
}

test "an order is dropped by giving up, and by leaving the page halfway" {
  tab = start("Act 5: The Full Breakfast")
  tab.press("escape")
  tab.click("Give up")
  tab.click("Try again")
  tab.reload()
  expect tally(tab) == ["6 ordered, 0 served, 6 dropped"]
}

test "two tabs add to one logbook" {
  (first, second) = (start("Act 3: Short Stack"), start())
  for tab in [first, second] {
    tab.reload()
    expect tally(tab) == ["3 ordered, 0 served, 3 dropped"]
  }
}

test "the understudy's breakfasts aren't counted" {
  tab = open_tab("/")
  tab.set_frame_rate(10)
  wait(25s)
  expect tally(tab).is_empty() and tab.count(css(".earned")) == 0
}

test "a logbook that makes no sense is ignored" {
  tab = with_logbook(
    each("nonsense", `{"ordered": 1, "served": 5}`, `{"best": {"first_light": 900}}`)
  )
  expect tally(tab).is_empty() and tab.count(css(".earned")) == 0
  tab.click("Take the order")
  expect tab.is_visible("Pause")
}

test "a logbook with no room for another order doesn't stop the game" {
  tab = with_logbook(`{"ordered": 9223372036854775807, "served": 5}`)
  tab.click("Take the order")
  tab.reload()
  expect tally(tab) == ["1 ordered, 0 served, 1 dropped"]
}
