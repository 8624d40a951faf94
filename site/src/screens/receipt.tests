import test_tabs { BrowserTab, becomes_true, css }
import ../helpers/crossings { given_up }
import ../helpers/logbooks { after_scores, cross, ten_breakfasts, ten_scores }
import ../helpers/opening { open_menu, open_turn }
import ../helpers/reading { colors, side_in_receipt, tally }
import ../helpers/shifts { carry, start_shift, take_and_give_up }
import ../helpers/twin { cooked_colors }
import ../rules/crossing { Crossing, arrived }
import ../rules/dish { Item, Wish }
import ../rules/verdict { look_words, mean_doneness }
import ../scene/shade { shade }

with test_tabs

fn column(tab: BrowserTab, number: Int) -> List<Text> {
  tab.texts(css("tbody tr > :nth-child({number})"))
}

fn expect_row_as_cooked(tab: BrowserTab, row: Int, trip: Crossing) {
  for i, item in trip.foods {
    for side in Side.all {
      expect colors(tab, side_in_receipt(row, i + 1, side), side.name) == cooked_colors(item, side)
    }
  }
}

test "a full shift's receipt has ten rows, with each score and each tip or complaint" {
  tab = open_menu(book: after_scores(42, ten_scores))
  tab.click("See the receipt")
  expect tab.texts(css("h2, footer p"))
    == ["Receipt for shift 42", "Takings: 671 10 guests, 2 complaints"]
  expect column(tab, 1)[0] == "1. The night nurse" and column(tab, 1)[9] == "10. The lamplighter"
  expect column(tab, 2) == ["80", "92", "79", "85", "34", "35", "100", "100", "0", "60"]
  expect column(tab, 3)
    == ["80", "112", "79", "85", "Complaint", "35", "100", "120", "Complaint", "60"]
  expect tab.count(css("tbody .face")) == 40
  if each(true, false) { tab.click("Menu") } else { tab.press("escape") }
  expect tab.is_visible("See the receipt")
}

test "every row down to the tenth shows its own plates" {
  set_time_limit(4m)
  (book, trips) = ten_breakfasts()
  tab = open_menu(book: book)
  tab.click("See the receipt")
  for i, trip in trips {
    expect tab.texts(css("tbody tr:nth-child({i + 1}) figcaption")) == trip.foods.flat_map(
      item => Side.all.map(side => "{look_words(item, side)}, {mean_doneness(item, side)}%")
    )
    expect_row_as_cooked(tab, i + 1, trip)
  }
}

test "the tenth guest's verdict leads to the receipt" {
  tab = open_menu(book: after_scores(42, List.filled(9, 70)))
  tab.click("Go on with shift 42")
  take_and_give_up(tab)
  tab.click("See the receipt")
  expect tab.texts(css("footer p")) == ["Takings: 630 10 guests, 1 complaint"]
}

test "the receipt opens over the last guest's sky, or from the menu over the chosen act's" {
  tab = open_turn(Turn { shift: 42, number: 10 })
  for button in ["Pause", "Give up", "See the receipt"] { tab.click(button) }
  expect tab.attribute(css("main"), "class") == "light act-full_breakfast"
  for button in ["Menu", "See the receipt"] { tab.click(button) }
  expect tab.attribute(css("main"), "class") == "light act-first_light"
}

test "a third complaint ends the shift, and its receipt shows the same sides after a reload" {
  set_time_limit(4m)
  tab = open_menu()
  start_shift(tab, "360")
  tab.click("Take the order")
  tab.key_down("d")
  expect becomes_true(20s, () => tab.is_visible("Over you go"))
  tab.key_up("d")
  tab.click("Next guest")
  second = carry(tab, 360, 2).trip
  tab.click("Next guest")
  take_and_give_up(tab)
  tab.click("Next guest")
  fourth = carry(tab, 360, 4, height: -59.0).trip
  expect tab.texts(css("button")) == ["See the receipt", "Menu"]

  for _ in 0..2 {
    tab.click("See the receipt")
    expect tab.texts(css("footer p")) == ["Takings: 70 4 guests, 3 complaints"]
    expect column(tab, 2) == ["0", "70", "0", "20"]
    expect column(tab, 3) == ["Complaint", "70", "Complaint", "Complaint"]
    orders = column(tab, 4)
    expect [orders[0], orders[2]] == ["Egg Wanted well done Dropped"; 2]
    expect tab.count(css("tbody .face")) == 6
    expect_row_as_cooked(tab, 2, second)
    expect_row_as_cooked(tab, 4, fourth)
    tab.reload()
    expect tally(tab) == ["Highest takings: 70, on shift 360", "5 ordered, 3 served, 2 dropped"]
  }
}

test "a pancake at 130 has the same colors and percentage whatever was wished, and its own word" {
  (wish, word) =
    each((Wish.well_done, "Well done"), (Wish.golden, "Overdone"), (Wish.light, "Overdone"))
  number = List
      .filled_by(99, i => i + 1)
      .first_where(
        shift => Turn { shift, number: 1 }.course().order[0] == Item { dish: :pancake, wish }
      )
    else panic("some shift starts with it")

  var book = after_scores(number, [])
  cross(edit book, course => arrived(course, 130 - wish.doneness, 130 - wish.doneness))
  while book.has_unfinished_shift() { cross(edit book, course => given_up(course)) }
  tab = open_menu(book: book)
  tab.click("See the receipt")
  expect tab.texts(css("figcaption")) == ["{word}, 130%"; 2]
  for side in Side.all {
    expect colors(tab, side_in_receipt(1, 1, side), side.name)
      == List.filled(9, shade(:pancake, 130))
  }
}
