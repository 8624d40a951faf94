import test_tabs { css, open_blank_tab, open_tab, wait }
import ../helpers/opening { open_menu }
import ../helpers/reading { place, tally }

with test_tabs

test "the bill shows each act's stars, and the chosen act's best score" {
  tab = open_menu(
    saved: `{"best": {"first_light": 91, "short_stack": 40}, "ordered": 9, "served": 5}`
  )
  earned = [1, 2, 3].map(act => tab.count(css("label:nth-of-type({act}) .earned")))
  expect earned == [3, 0, 1]
  expect tally(tab) == ["9 ordered, 5 served, 4 dropped", "Best here: 91"]
  tab.click("Act 3: Short Stack")
  expect tally(tab)[1] == "Best here: 40"
}

test "the understudy's breakfasts aren't counted" {
  tab = open_menu()
  wait(25s)
  expect tally(tab).is_empty() and tab.count(css(".earned")) == 0
}

test "the understudy performs behind the menu, until the player takes the order" {
  tab = open_tab("/")
  wait(2s)
  expect place(tab, ".rider").x > 100.0
  tab.press("enter")
  wait(1s)
  expect place(tab, ".rider").x == -50.0 and not tab.is_visible("Take the order")
}

test "the understudy keeps still for someone who prefers less motion" {
  tab = open_blank_tab()
  tab.set_reduced_motion(true)
  tab.visit("/")
  wait(2s)
  expect place(tab, ".rider").x == -50.0
}
