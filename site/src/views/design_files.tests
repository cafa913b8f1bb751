import test_tabs { BrowserTab, css, open_tab }

with test_tabs

fn open_file(tab: BrowserTab, name: Str, text: Str) {
  tab.add_file(name, "application/json", text.bytes)
  tab.type("Open a copy", name)
}

test "a downloaded copy brings a design back after starting over" {
  tab = open_tab("/")
  tab.type("Cover title", "Allotment")
  tab.click("2028")
  tab.click("Download a copy")
  tab.click("Start over")
  tab.click("Replace it")
  expect tab.value("Cover title") == "My Planner" and tab.value("First day") == "2027-01-01"
  open_file(tab, "mine.json", tab.downloads()[0].text())
  expect tab.texts(css(".text-year, .text-title")) == ["2028", "Allotment"]
  tab.click("Undo")
  expect tab.value("Cover title") == "My Planner"
}

test "a file whose weeks would lose a day is refused" {
  tab = open_tab("/")
  tab.click("Download a copy")
  open_file(tab, "six.json", tab.downloads()[0].text().replace(`{"day":6}`, `"notes"`))
  expect tab.has_text(css(".toast"), "nothing has changed") and tab.is_disabled("Undo")
}
