import test_tabs { css, open_tab }

with test_tabs

test "the first weekday changes the calendar and the weeks" {
  tab = open_tab("/")
  tab.type("Weeks start on", "Sunday")
  tab.click(css("a", text: "p. 8"))
  expect tab.texts(css(".text-date")) == ["3", "4", "5", "6", "7", "8", "9"]
  expect tab.texts(css(".text-caption"))[0] == "SUNDAY"
}

test "a straddling week moves to the month that's chosen for it" {
  tab = open_tab("/")
  tab.click("April 2027")
  tab.type("A week in two months follows", "the month it starts in")
  expect tab.texts(css(".text-folio")) == ["38", "39"]
  expect tab.texts(css(".left a"))[..2] == ["p. 36", "p. 40"]
}

test "the book stays open at its month as the pages are numbered again" {
  tab = open_tab("/")
  tab.click("February 2027")
  tab.click("Daily pages")

  // After January's five pages come its five weeks, 31 days, and a notes page after each week.
  expect tab.texts(css(".text-folio")) == ["52", "53"]
  tab.click("Overview")
  expect tab.texts(css(".text-folio")) == ["50", "51"]
  tab.click("Cover")
  expect tab.texts(css(".text-folio")) == ["50", "51"]
  tab.type("Place in the book", "0")
  expect tab.texts(css(".text-caption")) == ["NOTES"]
}

test "the look reaches the pages" {
  tab = open_tab("/")
  tab.type("Page size", "Letter")
  expect tab.attribute(css(".left .sheet"), "viewBox") == "0 0 215.9 279.4"
  tab.click("Forest")
  tab.type("Lettering", "Modern")
  expect tab.count(css(".ink-forest.face-sans .text-tab")) == 6
  tab.click("Thumb tabs")
  expect tab.count(css(".text-tab")) == 0
}
