// Turning the pages of the book that a first visit has. The tests' clock says 1 March 2027.
import test_tabs { BrowserTab, css, open_tab, wait }

with test_tabs

test "the book opens at its first month" {
  tab = open_tab("/")
  expect tab.texts(css(".text-title")) == ["January"]
  expect tab.texts(css(".left .text-folio")) == ["4"]
    and tab.texts(css(".right .text-folio")) == ["5"]
  expect tab.texts(css(".place")) == ["4–5 of 136"]
}

test "March and April both lead to the week that they share, and it leads back to each" {
  tab = open_tab("/")
  tab.click("March 2027")
  tab.click(css("a", text: "p. 38"))
  expect tab.texts(css(".text-date")) == ["29", "30", "31", "1", "2", "3", "4"]
  expect tab.texts(css(".months [aria-current=true]")) == ["Mar", "Apr"]
  tab.click(css(".left a", text: "April p. 36"))
  expect tab.texts(css(".text-title")) == ["April"]
  tab.click(css("a", text: "p. 38"))
  expect tab.texts(css(".text-folio")) == ["38", "39"]
  tab.click(css(".right a", text: "March p. 26"))
  expect tab.texts(css(".text-title")) == ["March"]
}

test "the first page lies alone on the right, and the last on the left" {
  tab = open_tab("/")
  tab.click("Previous pages")
  tab.click("Previous pages")
  expect tab.texts(css(".place")) == ["1 of 136"] and tab.is_disabled("Previous pages")
  expect tab.count(css(".leaf.right")) == 1 and tab.count(css(".leaf.left")) == 0
  tab.type("Place in the book", "67")
  tab.click("Next pages")
  expect tab.texts(css(".left .text-folio")) == ["136"] and tab.is_disabled("Next pages")
}

test "a book that shrinks while it's open at the back opens at its new last page" {
  tab = open_tab("/")
  tab.click("December 2027")
  tab.click("3 months")
  expect tab.texts(css(".text-folio")) == ["40"]
  tab.click("All pages")
  expect tab.texts(css(".miniature[aria-current=true] .text-folio")) == ["40"]
}

test "all the pages can be seen at once, and choosing some opens the book there" {
  tab = open_tab("/")
  tab.click("April 2027")
  tab.click("All pages")
  expect tab.texts(css(".miniature[aria-current=true] .text-title")) == ["April"]
  tab.click("Open at 40–41")
  expect tab.texts(css(".text-date")) == ["5", "6", "7", "8", "9", "10", "11"]
}

test "each tool fits a phone's screen" {
  tab = open_tab("/")
  tab.resize(360, 740)
  for name in ["Book", "Layouts", "Entries"] {
    tab.click(name)
    expect not tab.overflows_horizontally(css("html"))
  }
}

fn covers(tab: BrowserTab, notices: Str, controls: Str) -> Bool {
  boxes = tab.bounding_boxes(css(controls))
  tab.bounding_boxes(css(notices)).any(notice => boxes.any(box => box.overlaps(notice)))
}

test "two notices cover no control for turning pages, and no page reference" {
  tab = open_tab("/")
  tab.resize(1400, 900)
  tab.click("Start over")
  tab.click("2028")
  tab.click("Start over")
  tab.click("Replace it")
  wait(1s)
  expect tab.count(css(".toast")) == 2 and tab.count(css(".months button")) == 12
  expect not covers(tab, ".toast", ".turning > *, .months button, .sheet a")
}

test "no kind of notice covers the page controls, in windows large and small" {
  set_time_limit(2m)
  (width, height) = each((1920, 1080), (1400, 900), (900, 600), (800, 700), (360, 480))
  tab = open_tab("/")
  tab.resize(width, height)
  tab.add_file("notes.json", "application/json", "notes".bytes)
  tab.click("Start over")
  tab.type("Open a copy", "notes.json")
  tab.set_storage_full(true)
  tab.type("Last day", "2029-12-31")

  // This takes a narrow window back to its top, where the page controls are near its foot.
  tab.focus("Print…")
  wait(1s)
  expect tab.count(css(".toast")) == 2 and tab.has_text(css("#notices"), "couldn't be saved")
  expect not covers(tab, ".toast, #notices > *", ".page-controls")
}

test "clicking and typing at random breaks nothing" {
  set_time_limit(3m)
  tab = open_tab("/")
  tab.click("3 months")
  tab.click(each("Book", "Layouts", "Entries"))
  tab.run_random_steps(40)
}
