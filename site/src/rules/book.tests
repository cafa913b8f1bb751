test "a notes page moves a spread from a right page to the next left one" {
  var book = Book()
  book.add(:cover, is_spread: false)
  book.add(:week(4), is_spread: true)
  book.add(:day(4), is_spread: false)
  book.add(:week(11), is_spread: true)
  expect book.pages.map(it => it.subject)
    == [:cover, :week(4), :week(4), :day(4), :notes, :week(11), :week(11)]
  expect book.page_of(:week(4)) == 2 and book.page_of(:week(11)) == 6
  expect book.page_of(:day(5)) is none
}

test "a week that's added twice is printed once" {
  var book = Book()
  book.add(:week(4), is_spread: false)
  book.add(:week(4), is_spread: false)
  expect book.pages.size == 1
  book.fill_last_sheet()
  expect book.pages.map(it => it.subject) == [:week(4), :notes, :notes, :notes]
}
