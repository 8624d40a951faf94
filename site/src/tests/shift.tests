// Working a shift, from one guest to the next.
import test_tabs { css }
import ../helpers/crossings { given_up, scoring }
import ../helpers/logbooks { after_scores, cross }
import ../helpers/opening { open_menu }
import ../helpers/reading { place, standing, tally }
import ../helpers/shifts { carry, start_shift, take_and_give_up }
import ../rules/logbook { Logbook }
import ../rules/verdict { Score }

with test_tabs

test "a guest tips the score, with no second try, and the next card follows" {
  set_time_limit(2m)
  tab = open_menu()
  start_shift(tab, "81")
  guest = tab.texts(css("h2"))
  _ = carry(tab, 81, 1)
  expect tab.texts(css(".total dd, .gratuity")) == ["70", "A tip of 70"]
  expect tab.texts(css("cite")) == guest and tab.texts(css("button")) == ["Next guest", "Menu"]
  tab.click("Next guest")
  expect standing(tab) == ["Guest 2 of 10", "Takings 70", "Complaints 0 of 3"]
  tab.click("Menu")
  expect tally(tab) == ["Highest takings: 70, on shift 81", "1 ordered, 1 served, 0 dropped"]
}

test "the verdict shows the bonus for three stars twice running" {
  set_time_limit(2m)
  tab = open_menu(book: after_scores(95, [80]))
  tab.click("Go on with shift 95")
  _ = carry(tab, 95, 2)
  expect tab.texts(css(".total dd, .gratuity"))
    == ["92", "A tip of 112 with 20 for three stars twice running"]
}

test "giving up is a complaint, with no second try" {
  tab = open_menu(book: after_scores(42, []))
  tab.click("Go on with shift 42")
  take_and_give_up(tab)
  expect tab.texts(css(".gratuity")) == ["A complaint, and no tip"]
  expect tab.texts(css("button")) == ["Next guest", "Menu"]
  tab.click("Next guest")
  expect standing(tab) == ["Guest 2 of 10", "Takings 0", "Complaints 1 of 3"]
}

test "an act that's played between guests, with no reload, isn't part of the shift" {
  tab = open_menu(book: after_scores(42, [70]))
  tab.click("Go on with shift 42")
  take_and_give_up(tab)
  tab.click("Menu")
  take_and_give_up(tab)
  expect tab.texts(css("cite, .plate, .gratuity")) == ["The lamplighter", "Pancake Dropped"]
  tab.click("All acts")
  tab.click("Go on with shift 42")
  expect standing(tab) == ["Guest 3 of 10", "Takings 70", "Complaints 1 of 3"]
}

test "the chosen act outlasts a shift's crossing, and each has its own pause dialog" {
  tab = open_menu()
  tab.click("Act 3: Short Stack")
  start_shift(tab, "42")
  for button in ["Take the order", "Pause"] { tab.click(button) }
  expect tab.texts(css("dialog small")) == ["Giving up drops the order, and is a complaint."]
  tab.click("Give up")
  tab.press("escape")
  expect tab.is_checked("Act 3: Short Stack") and tab.is_visible("Go on with shift 42")

  for button in ["Take the order", "Pause"] { tab.click(button) }
  expect tab.is_visible("Start again")
  expect tab.texts(css("dialog small")) == ["Giving up drops the order."]
}

// The guest, the order and the wire, as they're drawn on the card and behind it.
fn next_guest(book: Logbook) -> List<Text> {
  tab = open_menu(book: book)
  tab.click(css(".shift .primary"))
  var seen = tab.texts(css("hgroup, .guest-card li"))
  seen.push(tab.attribute(css(".wire"), "d") else panic("there's a wire"))
  for i in 0..tab.count(css(".torch")) { seen.push("{place(tab, ".torch:nth-child({i + 1})")}") }
  seen.push("{tab.count(css(".knot"))} knots, {tab.count(css(".wind"))} winds")
  tab.close()
  seen
}

test "guests 3 to 10 of a shift are the same, whether the first two were served or given up" {
  set_time_limit(2m)
  served: List<Score> = List.filled(each(0..8), 90)
  usual = next_guest(after_scores(42, [90, 90] + served))
  var book = after_scores(42, [])
  for _ in 0..2 { cross(edit book, course => given_up(course)) }
  for score in served { cross(edit book, course => scoring(course, score)) }
  expect next_guest(book) == usual
  expect next_guest(after_scores(43, [90, 90] + served)) != usual
}
