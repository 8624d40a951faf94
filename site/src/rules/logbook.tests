test "what isn't served counts as dropped" {
  var book = Logbook()
  book.note_order(3)
  book.note_serving("first", 2, 50)
  book.note_order(1)
  expect (book.ordered, book.served, book.dropped()) == (4, 2, 2)
}

test "each act keeps its own best score" {
  var book = Logbook()
  for (act, score) in [("first", 70), ("first", 40), ("second", 20)] {
    book.note_serving(act, 1, score)
  }

  expect ["first", "second", "third"].map(act => book.best_for(act)) == [70, 20, 0]
}
