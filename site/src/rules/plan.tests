import ./samples { autumn_break, date, day, named, once, piano, planner_with, range, thanksgiving }

const starter = Plan.starter(Date { year: 2027, month: 9, day: 30 })

expect starter.range == range("2027-01-01", "2027-12-31")
expect Plan.starter(date("2027-10-01")).range == range("2028-01-01", "2028-12-31")
expect json.try_decode<Plan>(json.encode(starter)) == starter

test "2027 takes a cover, two overview pages, 12 months, 53 weeks and three notes pages" {
  expect starter.book().pages.size == 1 + 2 + 12 * 2 + 53 * 2 + 3
}

test "entries stay inside the range, and routines stay off the calendars" {
  expect starter.entries_on(day("2027-01-03")).map(it => it.title) == ["Water the plants"]
  expect starter.month_entries_on(day("2027-01-03")).is_empty()
  expect starter.entries_on(day("2028-01-01")).is_empty()
}

test "a saved plan whose entries share an id isn't read" {
  expect json.try_decode<Plan>(json.encode(starter).replace(`"id":2`, `"id":1`)) is none
}

test "editing an entry that has changed meanwhile keeps both versions" {
  var changing = starter
  payday = starter.entries[0]
  changing.put_entry(payday, Entry { ..payday, title: "Wages" })
  changing.put_entry(payday, Entry { ..payday, title: "Salary" })
  expect changing.entries.map(it => it.title)
    == ["Wages", "Book club", "New Year's Day", "Water the plants", "Salary"]
}

test "a saved plan that the controls couldn't have made isn't read" {
  (good, bad) = each(
    (`"last":21183`, `"last":20818`),
    (`"last":21183`, `"last":21915`),
    (`"is_spread":true`, `"is_spread":false`),
    (`"kind":"calendar"`, `"kind":"notes"`),
    (`"top":3,`, `"top":2,`),
    (`"section":"daily"`, `"section":"weekly"`),
    (`"from":7`, `"from":21`),
  )

  saved = json.encode(starter)
  expect saved.contains(good) and json.try_decode<Plan>(saved.replace(good, bad)) is none
}

// Whether a saved plan is read if its only entry has these fields, besides an id and a title.
fn reads_entry(fields: Str) -> Bool {
  saved = json.encode(Plan { ..starter, entries: [] })
  entries = `"entries":[{"id":1,"title":"A",` + fields + "}]"
  json.try_decode<Plan>(saved.replace(`"entries":[]`, entries)) is not none
}

test reads_entry {
  `"repeat":{"once":9},"times":{"start":0,"end":1439}`       => true
  `"repeat":{"once":9},"times":{"start":600}`                => true
  `"repeat":{"once":9},"times":{"end":600}`                  => false
  `"repeat":{"once":9},"times":{"start":600,"end":600}`      => false
  `"repeat":{"once":9},"times":{"start":600,"end":1440}`     => false
  `"repeat":{"once":9},"breaks":"is_break"`                  => true
  `"repeat":{"once":9},"breaks":["is_break","skips"]`        => false
  `"repeat":{"once":9},"breaks":"is_break","breaks":"skips"` => false
  `"repeat":"several_days","first_day":9,"last_day":9`       => true
  `"repeat":"several_days","first_day":9,"last_day":8`       => false
  `"repeat":"several_days","first_day":9`                    => false
  `"repeat":{"weekly_on":["monday","friday"]}`               => true
  `"repeat":{"weekly_on":[]}`                                => false
  `"repeat":{"weekly":"monday"},"first_day":9,"last_day":9`  => true
  `"repeat":{"weekly":"monday"},"first_day":9,"last_day":8`  => false
  `"repeat":{"weekly":"monday"},"last_day":376200`           => false
  `"repeat":{"every_few_weeks":[2,9]},"last_day":9`          => true
  `"repeat":{"every_few_weeks":[2,9]},"last_day":8`          => false
  `"repeat":{"every_few_weeks":[2,9]},"first_day":10`        => false
  `"repeat":{"once":9}`                                      => true
  `"repeat":{"once":9},"last_day":9`                         => false
}

// The dates of the first of these entries.
fn dates_among(entries: [Entry]) -> List<Text> {
  plan = planner_with(entries)
  plan.days_of(plan.entries[0]).map(it => "{Date.from_day_number(it)}")
}

test "an entry that skips breaks loses just their days, even if they're off the calendars" {
  expect dates_among([piano]).size == 15 and dates_among([piano, autumn_break]).size == 13
  left = dates_among([piano, autumn_break, thanksgiving])
  expect dates_among([piano]).filter(it => not left.has(it))
    == ["2027-10-28", "2027-11-04", "2027-11-25"]
  expect left.size == 12
  expect dates_among([Entry { ..piano, breaks: :ignores }, autumn_break, thanksgiving]).size == 15
}

test "every few weeks keeps its rhythm through a break" {
  choir = Entry {
    ..named("Choir", :every_few_weeks(2, day("2027-10-07"))),
    last_day: day("2027-12-02"),
    breaks: :skips,
  }

  expect dates_among([choir, autumn_break]).join(" ")
    == "2027-10-07 2027-10-21 2027-11-18 2027-12-02"
}

test "only a break takes days away, within its own dates, and never from another break" {
  expect dates_among([piano, Entry { ..autumn_break, breaks: :ignores }]).size == 15
  expect dates_among([piano, Entry { ..autumn_break, breaks: :skips }]).size == 15
  expect dates_among([piano, Entry { ..thanksgiving, last_day: day("2027-11-24") }]).size == 15
  expect dates_among([autumn_break, autumn_break]).size == 12
}

test "midnight comes after the untimed, and an end doesn't break a tie" {
  plan = planner_with([
    once("Long", "2027-03-03", at: "00:00-09:00"),
    once("Short", "2027-03-03", at: "00:00-00:01"),
    once("Untimed", "2027-03-03"),
  ])

  expect plan.entries_on(day("2027-03-03")).map(it => it.title) == ["Untimed", "Long", "Short"]
}
