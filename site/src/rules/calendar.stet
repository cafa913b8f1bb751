// Days, weeks and months. A day is a count from 1 January 1970, so a leap day is a day like any
// other, and a week is known by the day that it starts on.
import json { Json }
import time { Date }

pub type Day = time.DayNumber

// A day that a planner can cover: one from 1 January 1900 to 31 December 2999.
pub type PlannerDay = Int where -25_567 <= it <= 376_199

// A day's place in its week, where 0 is the weekday that the person starts their weeks on.
pub type Place = Int where 0 <= it < 7

// Three years, one of which is a leap year.
pub const max_days = 1096

pub table Weekday | title: Str {
  monday          | "Monday"
  tuesday         | "Tuesday"
  wednesday       | "Wednesday"
  thursday        | "Thursday"
  friday          | "Friday"
  saturday        | "Saturday"
  sunday          | "Sunday"
}

pub fn Weekday.short(self) -> Text { @title.first_bytes(3) }
pub fn Weekday.initial(self) -> Text { @title.first_bytes(1) }
pub fn Weekday.is_weekend(self) -> Bool { self is :saturday | :sunday }

pub fn weekday_of(day: Day) -> Weekday {
  claim Int(result) + 1 == date_of(day).weekday()

  // Day 0 was a Thursday.
  Weekday.all[(day + 3).floor_mod(7)]
}

pub spec fn starts_week(day: Int, first_weekday: Weekday) -> Bool {
  (day + 3).floor_mod(7) == Int(first_weekday)
}

// Returns the first day of the week that `day` is in.
pub fn week_of(day: Day, first_weekday: Weekday) -> Int {
  claim result <= day < result + 7 and starts_week(result, first_weekday)

  day - (day + 3 - Int(first_weekday)).floor_mod(7)
}

// A week that doesn't start on Monday takes the number of the ISO week that has most of its days.
pub fn week_number(week: Day) -> Int { date_of(week + 3).iso_week().1 }

pub fn date_of(day: Day) -> Date { Date.from_day_number(day) }

// Such as "29 Feb 2028".
pub fn date_text(day: Day) -> Text {
  month = month_of(day)
  "{date_of(day).day} {month.short()} {month.year}"
}

pub data Month { year: time.Year, number: time.Month }

pub fn month_of(day: Day) -> Month {
  claim result.first_day() <= day <= result.last_day()

  date = date_of(day)
  Month { year: date.year, number: date.month }
}

pub fn month_name(number: time.Month) -> Text { time.month_names[number - 1] }

pub fn Month.name(self) -> Text { month_name(@number) }
pub fn Month.short(self) -> Text { @name().first_bytes(3) }
pub fn Month.title(self) -> Text { "{@name()} {@year}" }
pub fn Month.length(self) -> Int { time.days_in_month(@year, @number) }

pub fn Month.first_day(self) -> Day { Date { year: @year, month: @number, day: 1 }.day_number() }

pub fn Month.last_day(self) -> Day {
  Date { year: @year, month: @number, day: @length() }.day_number()
}

pub fn Month.has(self, day: Int) -> Bool { @first_day() <= day <= @last_day() }
pub fn Month.previous(self) -> Month { month_of(@first_day() - 1) }
pub fn Month.next(self) -> Month { month_of(@last_day() + 1) }

// Returns the first day of each week that has a day in this month: the rows of its calendar.
pub fn Month.weeks(self, first_weekday: Weekday) -> List<Int> {
  first = week_of(@first_day(), first_weekday)
  List.filled_by((@last_day() - first) / 7 + 1, row => first + 7 * row)
}

// The days that a planner covers, with both ends included.
pub data DateRange { first: PlannerDay, last: PlannerDay } where first <= last < first + max_days
pub DateRange is Json

pub table RangeProblem | message: Str {
  far_off              | "Choose dates in the years 1900 to 2999."
  backward             | "The last day can't come before the first."
  too_long             | "One book holds three years at most."
}

pub fn DateRange.between(from: Date, to: Date) -> DateRange {
  spec days = to.day_number() - from.day_number() + 1
  claim succeeds == (from.year >= 1900 and to.year <= 2999 and 1 <= days <= 1096)
  claim if succeeds { date_of(result.first) == from and date_of(result.last) == to }

  first = PlannerDay.of(from.day_number()) else fail RangeProblem.far_off
  last = PlannerDay.of(to.day_number()) else fail RangeProblem.far_off
  if last < first { fail RangeProblem.backward }
  if last - first >= max_days { fail RangeProblem.too_long }
  DateRange { first, last }
}

pub fn DateRange.has(self, day: Int) -> Bool { @first <= day <= @last }
pub fn DateRange.length(self) -> Size { @last - @first + 1 }

pub fn DateRange.days(self) -> List<Int> {
  claim result == range_list(@first, @last + 1)

  List.filled_by(@length(), offset => @first + offset)
}

pub fn DateRange.months(self) -> List<Month> {
  var months = List<Month>(), month = month_of(@first)
  while month.first_day() <= @last {
    months.push(month)
    month = month.next()
  }

  months
}

// Such as "2027", or "2027–2028" for a range that runs into another year.
pub fn DateRange.years(self) -> Text {
  (from, to) = (month_of(@first).year, month_of(@last).year)
  if from == to { "{from}" } else { "{from}–{to}" }
}

// The ranges that people most often want, with their names.
pub fn usual_ranges(today: Date) -> List<(Text, DateRange)> {
  year = today.year.clamp(1900, 2998)
  [
    ("{year}", DateRange.of_months(Month { year, number: 1 }, 12)),
    ("{year + 1}", DateRange.of_months(Month { year: year + 1, number: 1 }, 12)),
    ("School year", DateRange.of_months(Month { year, number: 9 }, 12)),
    ("3 months", DateRange.of_months(Month { year, number: today.month }, 3)),
  ]
}

pub fn DateRange.of_months(first: Month, count: Int) -> DateRange {
  var last = first
  for _ in 1..count { last = last.next() }
  DateRange { first: first.first_day(), last: last.last_day() }
}
