import ./calendar { date_of }
import ./samples { day, named, range, trimmed }

fn dates_of(entry: Entry, from: Str, to: Str) -> Text {
  range(from, to).days().filter(it => entry.falls_on(it)).map(it => "{date_of(it)}").join(" ")
}

fn dates(repeat: Repeat, from: Str, to: Str) -> Text { dates_of(named("", repeat), from, to) }

test "the last Friday is the fifth one in a month that has five" {
  expect dates(:monthly_weekday(:last, :friday), "2027-01-01", "2027-04-30")
    == "2027-01-29 2027-02-26 2027-03-26 2027-04-30"
  expect dates(:monthly_weekday(:fourth, :friday), "2027-01-01", "2027-04-30")
    == "2027-01-22 2027-02-26 2027-03-26 2027-04-23"
}

test "a leap day can be the last of its weekday" {
  expect dates(:monthly_weekday(:last, :tuesday), "2028-02-01", "2028-03-01") == "2028-02-29"
}

test "a date that a month lacks moves to its last day" {
  expect dates(:monthly_date(31), "2028-01-01", "2028-04-30")
    == "2028-01-31 2028-02-29 2028-03-31 2028-04-30"
  expect dates(:yearly_date(2, 29), "2027-01-01", "2028-12-31") == "2027-02-28 2028-02-29"
}

test "a yearly weekday keeps to its month" {
  expect dates(:yearly_weekday(11, :fourth, :thursday), "2027-01-01", "2028-12-31")
    == "2027-11-25 2028-11-23"
}

test "every few weeks counts from its first day, inside the range or before it" {
  repeat = Repeat.every_few_weeks(2, day("2027-01-19"))
  expect dates(repeat, "2027-01-01", "2027-02-16") == "2027-01-19 2027-02-02 2027-02-16"
  expect dates(repeat, "2027-01-25", "2027-02-15") == "2027-02-02"
}

test "every few weeks keeps its own gap, from one week to 52" {
  from = day("2027-01-19")
  expect dates(:every_few_weeks(1, from), "2027-01-01", "2027-02-02")
    == "2027-01-19 2027-01-26 2027-02-02"
  expect dates(:every_few_weeks(3, from), "2026-12-01", "2027-03-22")
    == "2027-01-19 2027-02-09 2027-03-02"
  expect dates(:every_few_weeks(52, from), "2027-01-01", "2029-12-31")
    == "2027-01-19 2028-01-18 2029-01-16"
}

test "weekly and single entries" {
  expect dates(:weekly(:sunday), "2027-01-01", "2027-01-16") == "2027-01-03 2027-01-10"
  expect dates(:once(day("2027-06-05")), "2027-01-01", "2028-12-31") == "2027-06-05"
  expect dates(:once(day("2026-06-05")), "2027-01-01", "2027-12-31") == ""
}

expect Repeat.monthly_weekday(:last, :friday).description() == "The last Friday of each month"
expect Repeat.monthly_date(22).description() == "The 22nd of each month"
expect Repeat.monthly_date(12).description() == "The 12th of each month"

test "each repeat says what it is" {
  from = day("2027-01-19")
  expect Repeat.once(from).description() == "Once, on 19 Jan 2027"
  expect Repeat.weekly(:sunday).description() == "Every Sunday"
  expect Repeat.every_few_weeks(1, from).description() == "Every week from 19 Jan 2027"
  expect Repeat.every_few_weeks(3, from).description() == "Every 3 weeks from 19 Jan 2027"
  expect Repeat.yearly_date(2, 9).description() == "Every 9 February"
  expect Repeat.yearly_weekday(11, :fourth, :thursday).description()
    == "The fourth Thursday of November"
  expect [1, 2, 3, 4, 11, 13, 21, 23, 31].map(date => "{date}{suffix(date)}").join(" ")
    == "1st 2nd 3rd 4th 11th 13th 21st 23rd 31st"
}

test "a first and a last date are included, and move no day" {
  rent = trimmed(named("Rent", :monthly_date(31)), "2027-02-01", "2027-04-29")
  expect dates_of(rent, "2027-01-01", "2027-12-31") == "2027-02-28 2027-03-31"
  piano = trimmed(named("Piano", :weekly(:thursday)), "2027-09-09", "2027-09-16")
  expect dates_of(piano, "2027-01-01", "2027-12-31") == "2027-09-09 2027-09-16"
  expect dates_of(Entry { ..piano, first_day: none }, "2027-09-01", "2027-12-31")
    == "2027-09-02 2027-09-09 2027-09-16"
  expect dates_of(Entry { ..piano, last_day: none }, "2027-01-01", "2027-09-23")
    == "2027-09-09 2027-09-16 2027-09-23"
}

test "an entry says which dates it has" {
  piano = trimmed(named("Piano", :weekly(:thursday)), "2027-09-09", "2027-12-16")
  expect piano.description() == "Every Thursday, from 9 Sep 2027 to 16 Dec 2027"
  expect Entry { ..piano, first_day: none }.description() == "Every Thursday, until 16 Dec 2027"
  expect Entry { ..piano, last_day: none }.description() == "Every Thursday, from 9 Sep 2027"
  expect named("Piano", :weekly(:thursday)).description() == "Every Thursday"
}

test "an entry can be on several weekdays" {
  gym = named("Gym", :weekly_on([:friday, :monday, :wednesday]))
  expect gym.description() == "Every Monday, Wednesday and Friday"
  expect Repeat.weekly_on([:sunday, :sunday]).description() == "Every Sunday"
  expect dates_of(trimmed(gym, "2027-09-01", "2027-09-10"), "2027-01-01", "2027-12-31")
    == "2027-09-01 2027-09-03 2027-09-06 2027-09-08 2027-09-10"
}
