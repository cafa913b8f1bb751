import test_tabs { css, open_tab }
import ../browsing { open_file }
import ../rules/samples {
  autumn_break, busy_day, once, piano, planner_with, template_named, thanksgiving,
}

with test_tabs

test "a downloaded copy brings a design back after starting over" {
  tab = open_tab("/")
  tab.type("Cover title", "Allotment")
  tab.click("2028")
  tab.click("Download a copy")
  tab.click("Start over")
  tab.click("Replace it")
  expect tab.value("Cover title") == "My Planner" and tab.value("First day") == "2027-01-01"
  open_file(tab, tab.downloads()[0].text(), name: "mine.json")
  expect tab.texts(css(".text-year, .text-title")) == ["2028", "Allotment"]
  tab.click("Undo")
  expect tab.value("Cover title") == "My Planner"
}

test "a file whose weeks would lose a day is refused" {
  tab = open_tab("/")
  tab.click("Download a copy")
  open_file(tab, tab.downloads()[0].text().replace(`{"day":6}`, `"notes"`), name: "six.json")
  expect tab.has_text(css(".toast"), "nothing has changed") and tab.is_disabled("Undo")
}

test "a file whose entry ends before it starts is refused, and nothing changes" {
  text = json.encode(planner_with([once("Dentist", "2027-03-03", at: "08:00-08:30")]))
  tab = open_tab("/")
  open_file(tab, text.replace(`"end":510`, `"end":450`), name: "bad.json")
  expect tab.has_text(css(".toast"), "nothing has changed") and tab.is_disabled("Undo")
  open_file(tab, text, name: "good.json")
  expect not tab.is_disabled("Undo")
}

test "times, dates and breaks come back whole after a reload, and from a downloaded copy" {
  design = planner_with(busy_day + [piano, autumn_break, thanksgiving])
  tab = open_tab("/")
  open_file(tab, json.encode(design), name: "school.json")
  tab.reload()
  tab.click("Download a copy")
  copied = tab.downloads()[0].text()
  expect json.decode<Plan>(copied) == design
  tab.click("Start over")
  tab.click("Replace it")
  open_file(tab, copied, name: "copy.json")
  tab.click("Entries")
  tab.click("Turn to Vet")
  expect tab.texts(css(".times"))[5..] == ["12 times", "12 times", "1 time"]
  expect tab.texts(css(".text-entry"))
    == ["Bins", "Rent", "Piano", "09:00 Vet", "09:00 Bank", "17:00 Piano"]
}

// The entries of a design, as they were saved before an entry could have times, dates or breaks.
const earlier_entries = [
  `{"id":1,"title":"Piano 17:00","repeat":{"weekly":"thursday"},"is_on_months":true}`,
  `{"id":2,"title":"Vet","repeat":{"once":20825},"is_on_months":false}`,
  `{"id":3,"title":"Bins","repeat":{"every_few_weeks":[2,20826]},"is_on_months":true}`,
  `{"id":4,"title":"Rent","repeat":{"monthly_date":4},"is_on_months":true}`,
  `{"id":5,"title":"Club","repeat":{"monthly_weekday":["first","tuesday"]},"is_on_months":true}`,
  `{"id":6,"title":"Ada","repeat":{"yearly_date":[1,9]},"is_on_months":true}`,
  `{"id":7,"title":"Fair","repeat":{"yearly_weekday":[1,"second","sunday"]},"is_on_months":true}`,
]

test "a design from before entries had times opens, and prints as it did" {
  columns = template_named(:weekly, "Columns")
  text = json.encode(Plan { ..planner_with([]), weekly: columns })
    .replace(`"entries":[]`, "\"entries\":[{earlier_entries.join(",")}]")
  tab = open_tab("/")
  if each(true, false) {
    tab.store(:unsent, "plan", text)
    tab.reload()
  } else {
    open_file(tab, text)
  }

  tab.click("Entries")
  tab.click("Turn to Piano 17:00")
  expect tab.count(css(".unread")) == 0
  expect tab.texts(css(".text-date, .text-entry")).join(", ")
    == "4, Rent, 5, Club, 6, 7, Piano 17:00, Vet, 8, Bins, 9, Ada, 10, Fair"
  seven = tab.bounding_boxes(css(".right .text-quiet", text: "07"))[0]
  expect tab.bounding_boxes(css(".text-entry")).all(it => it.y < seven.y)
}
