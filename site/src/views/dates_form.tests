import test_tabs { BrowserTab, css, open_tab, wait }

with test_tabs

fn dates_in(tab: BrowserTab) -> Text { "{tab.value("First day")} {tab.value("Last day")}" }
fn days_in(tab: BrowserTab) -> Text { tab.texts(css(".totals dd"))[0] }

test "a date that's typed slowly is one change, though the book follows it" {
  tab = open_tab("/")
  for (on_the_way, days) in [("2027-06-30", "181"), ("2027-06-15", "166"), ("2028-06-15", "532")] {
    tab.type("Last day", on_the_way)
    wait(1100ms)
    expect days_in(tab) == days
  }

  tab.click("Undo")
  expect dates_in(tab) == "2027-01-01 2027-12-31" and tab.is_disabled("Undo")
  tab.click("Redo")
  expect dates_in(tab) == "2027-01-01 2028-06-15"
}

test "two visits to a date field are two changes" {
  tab = open_tab("/")
  for date in ["2027-10-31", "2027-08-31"] {
    tab.type("Last day", date)
    tab.focus("Cover title")
  }

  for date in ["2027-10-31", "2027-12-31"] {
    tab.click("Undo")
    expect tab.value("Last day") == date
  }
}
