import test_tabs { css, wait }
import ../helpers/logbooks { after_scores, ten_scores }
import ../helpers/opening { open_menu }
import ../helpers/reading { place, standing }

with test_tabs

test "the card shows the guest, the order, the takings and the complaints, and waits" {
  tab = open_menu(book: after_scores(42, ten_scores[..8]))
  before = tab.stored(:local, "logbook")
  tab.click("Go on with shift 42")
  wait(5s)
  expect standing(tab) == ["Guest 9 of 10", "Takings 611", "Complaints 1 of 3"]
  expect tab.texts(css("h2")) == ["The undertaker"] and tab.count(css(".portrait .stovepipe")) == 1
  expect tab.texts(css(".guest-card li"))
    == ["Egg Well done (130), runny top", "Pancake Well done (130)", "Bacon Light (75)"]
  expect tab.attribute(css("main"), "class") == "light act-full_breakfast"
  expect place(tab, ".rider").x == -50.0

  if each(true, false) { tab.click("Menu") } else { tab.press("escape") }
  expect tab.is_visible("Go on with shift 42") and tab.stored(:local, "logbook") == before
  expect tab.attribute(css("main"), "class") == "light act-first_light"
}
