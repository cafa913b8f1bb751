import test_tabs { BrowserTab, css, open_tab, role, wait }

with test_tabs

// Prints the 40 pages of March to May 2027.
fn printed(choice: Str) -> BrowserTab {
  tab = open_tab("/")
  tab.click("3 months")
  tab.click("Print…")
  tab.click(role(:radio, choice))
  tab.click("Print or save as PDF")
  wait(1s)
  tab.set_printing(true)
  tab
}

test "the printout is the whole book, at its real size, and nothing else" {
  tab = printed("Pages in order")
  expect tab.texts(css(".printout .text-folio")) == List.filled_by(39, i => "{i + 2}")
  expect tab.count(css(".printed-side")) == 40 and not tab.is_visible(css(".top-bar"))

  // An A5 page is 148 millimeters wide, and an inch is 96 pixels.
  expect tab.bounding_box(css("#page-7 .sheet")).width.round() == 559.0
  expect tab.texts(css("#page-16 .text-date")) == ["29", "30", "31"]
  expect tab.attribute(css("#page-4 a", text: "p. 16"), "href") == "#page-16"
  expect tab.attribute(css("#page-14 a", text: "p. 16"), "href") == "#page-16"
}

test "booklets are printed in the order for folding" {
  numbers = printed("Folded booklets").texts(css(".printout .text-folio"))

  // The cover, which is beside page 16, has no number.
  expect numbers[..7].join(" ") == "16 2 15 14 3 4 13"
  expect numbers[31..].join(" ") == "40 33 34 39 38 35 36 37"
}

test "the dialog counts the paper that's needed" {
  tab = open_tab("/")
  tab.press("ctrl+p")
  expect tab.has_text(role(:dialog), "68 sheets of A5")
    and tab.has_text(role(:dialog), "34 sheets of A4")
  tab.click(role(:radio, "Folded booklets"))
  expect tab.has_text(role(:dialog), "That makes 9 booklets")
  tab.click("Cancel")
  expect tab.count(role(:dialog)) == 0
}

test "the dialog names the paper to load, and the edge to flip it on" {
  tab = open_tab("/")
  for (page, sheet) in [("Half Letter", "Letter"), ("A4", "A3"), ("Letter", "Tabloid")] {
    tab.type("Page size", page)
    tab.click("Print…")
    expect tab.has_text(role(:dialog), "68 sheets of {page}.")
    expect tab.has_text(role(:dialog), "34 sheets of {sheet},")
    tab.click("Cancel")
  }

  tab.click("Print…")
  expect tab.has_text(role(:dialog), "flip on the long edge")
  tab.click(role(:radio, "Folded booklets"))
  expect tab.has_text(role(:dialog), "flip on the short edge")
  expect tab.has_text(role(:dialog), "Take the sheets 4 at a time")
}
