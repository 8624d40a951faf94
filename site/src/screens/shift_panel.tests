import test_tabs { css, role }
import ../helpers/logbooks { after_bad_morning, after_scores, old_book, ten_scores }
import ../helpers/opening { open_menu }
import ../helpers/reading { standing, tally }
import ../helpers/shifts { start_shift }
import ../rules/logbook { Logbook }

with test_tabs

test "the menu offers a random number, which starts a shift and orders nothing" {
  tab = open_menu()
  offered = tab.value("Number")
  expect parse_shift_number(offered) is not none
  tab.click("Start the shift")
  expect tab.texts(css(".guest-card dd")) == [offered, "0", "0 of 3"]
  tab.click("Menu")
  expect tab.value("Number") != offered and tally(tab).is_empty()
}

test "shifts 1 and 9999 start, from the button or from Enter" {
  tab = open_menu()
  typed = each("1", "9999")
  tab.type("Number", typed)
  if each(true, false) { tab.click("Start the shift") } else { tab.press("enter") }
  expect tab.texts(css(".guest-card dd"))[0] == typed and standing(tab)[0] == "Guest 1 of 10"
}

test "anything but a number from 1 to 9999 shows the message, and changes nothing" {
  tab = open_menu(book: after_scores(42, [70]))
  before = tab.stored(:local, "logbook")
  expect tab.count(role(:alert)) == 0
  start_shift(tab, each("0", "10000", "4.5", "abc", ""))
  expect tab.texts(role(:alert)) == ["A shift's number is from 1 to 9999."]
  expect tab.count(css("dialog[open]")) == 0 and tab.stored(:local, "logbook") == before
}

test "starting another shift asks first if the kept one is unfinished" {
  tab = open_menu(book: after_scores(42, [70]))
  before = tab.stored(:local, "logbook")
  start_shift(tab, "43")
  if each(true, false) { tab.click("Keep it") } else { tab.press("escape") }
  expect tab.stored(:local, "logbook") == before and tab.is_visible("Go on with shift 42")

  start_shift(tab, "43")
  tab.click("Replace it")
  expect tab.texts(css(".guest-card dd")) == ["43", "0", "0 of 3"]
  tab.click("Menu")
  expect tally(tab) == ["Highest takings: 70, on shift 42", "1 ordered, 1 served, 0 dropped"]
}

test "Enter, held in the number's field, answers no question and takes no order" {
  is_asked = each(true, false)
  tab = open_menu(book: if is_asked { after_scores(42, [70]) } else { Logbook() })
  tab.type("Number", "43")
  tab.key_down("enter")
  for _ in 0..3 {
    tab.key_repeat("enter")
    expect tab.is_visible(if is_asked { "Replace it" } else { "Guest 1 of 10" })
  }
}

test "a shift that's over is replaced without asking" {
  tab = open_menu(book: after_scores(42, [0, 0, 0]))
  start_shift(tab, "43")
  expect standing(tab) == ["Guest 1 of 10", "Takings 0", "Complaints 0 of 3"]
}

test "the menu shows what was saved before there were shifts, and the highest takings since" {
  tab = open_menu(saved: `{"best":{"first_light":94},"ordered":12,"served":9}`)
  expect tally(tab) == ["12 ordered, 9 served, 3 dropped", "Best here: 94"]

  later = open_menu(book: after_bad_morning(after_scores(42, ten_scores, book: old_book())))
  expect tally(later)
    == ["Highest takings: 671, on shift 42", "37 ordered, 32 served, 5 dropped", "Best here: 94"]
}
