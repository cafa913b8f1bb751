import test_tabs { BrowserTab, css, open_tab, role }
import ./print_steps { choosing, press_print }

with test_tabs

// Prints the 40 pages of March to May 2027.
fn printed(choice: Str) -> BrowserTab {
  tab = open_tab("/")
  tab.click("3 months")
  tab.click("Print…")
  tab.click(role(:radio, choice))
  press_print(tab)
  tab
}

test "the printout is the whole book, at its real size, and nothing else" {
  tab = printed("Pages in order")
  expect tab.texts(css(".printout .text-folio")) == List.filled_by(39, i => "{i + 2}")
  expect tab.count(css(".printed-side")) == 40 and not tab.is_visible(css(".top-bar"))

  // An A5 page is 148 millimeters wide, and an inch is 96 pixels.
  expect tab.bounding_box(css("#page-7 .sheet")).width.round() == 559.0
  expect tab.texts(css("#page-16 .text-date")) == ["29", "30", "31"]
  expect tab.attribute(css("#page-4 a", text: "p. 16"), "href") == "#page-16"
  expect tab.attribute(css("#page-14 a", text: "p. 16"), "href") == "#page-16"
}

test "booklets are printed in the order for folding" {
  numbers = printed("Folded booklets").texts(css(".printout .text-folio"))

  // The cover, which is beside page 16, has no number.
  expect numbers[..7].join(" ") == "16 2 15 14 3 4 13"
  expect numbers[31..].join(" ") == "40 33 34 39 38 35 36 37"
}

test "a reference is a link only if its page is printed, and is there either way" {
  tab = choosing("89", "100")
  press_print(tab)
  expect tab.texts(css("#page-90 a")) == ["p. 92", "p. 94", "p. 96", "p. 98", "p. 100"]
  expect tab.attribute(css("#page-90 a", text: "p. 100"), "href") == "#page-100"
  expect tab.texts(css("#page-90 .sheet > .text-reference")) == ["August p. 80", "October p. 102"]
}
