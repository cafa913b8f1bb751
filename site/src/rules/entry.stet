// Entries that are printed on the days they fall on, and the ways that they can repeat.
import time
import ./calendar {
  Day, Month, PlannerDay, Weekday, date_of, date_text, month_name, month_of, weekday_of,
}
import ./times { Times, clock_text }

pub type Ordinal = first | second | third | fourth | last
pub type Weeks = Int where 1 <= it <= 52, "Choose from 1 to 52 weeks."
pub type Weekdays = List<Weekday> where it.size > 0

// `weekly` is how a single weekday has always been saved, and `weekly_on` is for several.
// `several_days` is every day, between the two dates that its entry has.
pub type Repeat =
  | once(day: PlannerDay)
  | several_days
  | weekly(weekday: Weekday)
  | weekly_on(weekdays: Weekdays)
  | every_few_weeks(weeks: Weeks, from: PlannerDay)
  | monthly_date(date: time.Day)
  | monthly_weekday(ordinal: Ordinal, weekday: Weekday)
  | yearly_date(month: time.Month, date: time.Day)
  | yearly_weekday(month: time.Month, ordinal: Ordinal, weekday: Weekday)

// An entry has just one part in breaks, so no break can skip them.
pub table BreakPart | title: Str {
  ignores           | "Goes on through breaks"
  skips             | "Skips breaks"
  is_break          | "Is a break"
}

// `first_day` and `last_day` trim the days that its repeat gives it, and are both included.
pub data Entry {
  key id: Int,
  title: Text,
  repeat: Repeat,
  is_on_months: Bool = true,
  first_day: PlannerDay? = none,
  last_day: PlannerDay? = none,
  breaks: BreakPart = :ignores,
  times: Times? = none,
} where takes_dates(repeat, first_day, last_day)

// An entry has no date that its form wouldn't show, and doesn't end before it starts.
fn takes_dates(repeat: Repeat, first: PlannerDay?, last: PlannerDay?) -> Bool {
  match repeat {
    :once(_) => first is none and last is none
    :several_days => first is some(from) and last is some(to) and from <= to
    :every_few_weeks(_, from) => first is none and not are_backward(from, last)
    else => not are_backward(first, last)
  }
}

pub fn are_backward(first: PlannerDay?, last: PlannerDay?) -> Bool {
  first is some(from) and last is some(to) and to < from
}

// Finds a day such as the second Tuesday or the last Friday.
fn nth_weekday(month: Month, ordinal: Ordinal, weekday: Weekday) -> Int {
  claim month.has(result) and weekday_of(result) == weekday
  claim if ordinal == :last {
    result + 7 > month.last_day()
  } else {
    (result - month.first_day()) / 7 == Int(ordinal)
  }

  from = if ordinal == :last { month.last_day() - 6 } else { month.first_day() + 7 * Int(ordinal) }
  from + (Int(weekday) - Int(weekday_of(from))).floor_mod(7)
}

// A month that's too short uses its last day, so rent on the 31st is never skipped.
fn nth_day(month: Month, date: time.Day) -> Int {
  claim month.has(result)

  month.first_day() + min(date, month.length()) - 1
}

// What each repeat means, as someone would read it off a wall calendar.
pub spec fn Repeat.is_due(self, day: Day) -> Bool {
  opaque

  date = date_of(day)
  match self {
    :once(only) => day == only
    :several_days => true
    :weekly(weekday) => date.weekday() == Int(weekday) + 1
    :weekly_on(weekdays) => any weekday in weekdays { date.weekday() == Int(weekday) + 1 }
    :every_few_weeks(weeks, from) => any turns in 0..=day - from { day == from + 7 * weeks * turns }
    :monthly_date(wanted) => is_on_date(date, wanted)
    :monthly_weekday(ordinal, weekday) => is_on_weekday(date, ordinal, weekday)
    :yearly_date(month, wanted) => date.month == month and is_on_date(date, wanted)
    :yearly_weekday(month, ordinal, weekday) =>
      date.month == month and is_on_weekday(date, ordinal, weekday)
  }
}

spec fn is_on_date(date: time.Date, wanted: time.Day) -> Bool {
  date.day == wanted or date.day == time.days_in_month(date.year, date.month) and date.day < wanted
}

spec fn is_on_weekday(date: time.Date, ordinal: Ordinal, weekday: Weekday) -> Bool {
  date.weekday() == Int(weekday) + 1 and match ordinal {
    :first => 1 <= date.day <= 7
    :second => 8 <= date.day <= 14
    :third => 15 <= date.day <= 21
    :fourth => 22 <= date.day <= 28
    :last => date.day + 7 > time.days_in_month(date.year, date.month)
  }
}

pub fn Repeat.falls_on(self, day: Day) -> Bool {
  claim result == @is_due(day)

  month = month_of(day)
  match self {
    :once(only) => day == only
    :several_days => true
    :weekly(weekday) => weekday_of(day) == weekday
    :weekly_on(weekdays) => weekdays.has(weekday_of(day))
    :every_few_weeks(weeks, from) => day >= from and (day - from) % (7 * weeks) == 0
    :monthly_date(date) => day == nth_day(month, date)
    :monthly_weekday(ordinal, weekday) => day == nth_weekday(month, ordinal, weekday)
    :yearly_date(number, date) => month.number == number and day == nth_day(month, date)
    :yearly_weekday(number, ordinal, weekday) =>
      month.number == number and day == nth_weekday(month, ordinal, weekday)
  }
}

pub spec fn Entry.is_due(self, day: Day) -> Bool {
  @repeat.is_due(day)
    and (if @first_day is some(first) { first <= day })
    and (if @last_day is some(last) { day <= last })
}

pub fn Entry.falls_on(self, day: Day) -> Bool {
  claim result == @is_due(day)

  (@first_day else day) <= day <= (@last_day else day) and @repeat.falls_on(day)
}

// A day lists its entries by this, so the untimed ones come first.
pub fn Entry.rank(self) -> Int {
  // Nothing but its start decides, so two entries that start together tie.
  claim result == (@times?.start else -1)

  if @times is some(times) { times.start } else { -1 }
}

// As a weekly or a daily list prints it.
pub fn Entry.title_with_times(self) -> Text {
  if @times is some(times) { "{times.text()} {@title}" } else { @title }
}

// As a ruler or a monthly page prints it.
pub fn Entry.title_with_start(self) -> Text {
  if @times is some(times) { "{clock_text(times.start)} {@title}" } else { @title }
}

// Such as "Every Thursday, from 9 Sep 2027 to 16 Dec 2027".
pub fn Entry.description(self) -> Text {
  @repeat.description() + match (@first_day, @last_day) {
    (some(first), some(last)) => ", from {date_text(first)} to {date_text(last)}"
    (some(first), none) => ", from {date_text(first)}"
    (none, some(last)) => ", until {date_text(last)}"
    (none, none) => ""
  }
}

fn Repeat.description(self) -> Text {
  match self {
    :once(day) => "Once, on {date_text(day)}"
    :several_days => "Every day"
    :weekly(weekday) => "Every {weekday.title}"
    :weekly_on(weekdays) => "Every {listed(weekdays)}"
    :every_few_weeks(1, from) => "Every week from {date_text(from)}"
    :every_few_weeks(weeks, from) => "Every {weeks} weeks from {date_text(from)}"
    :monthly_date(date) => "The {date}{suffix(date)} of each month"
    :monthly_weekday(ordinal, weekday) => "The {ordinal.name} {weekday.title} of each month"
    :yearly_date(month, date) => "Every {date} {month_name(month)}"
    :yearly_weekday(month, ordinal, weekday) =>
      "The {ordinal.name} {weekday.title} of {month_name(month)}"
  }
}

// Such as "Monday, Wednesday and Friday".
fn listed(weekdays: Weekdays) -> Text {
  var names = Weekday.all.filter(it => weekdays.has(it)).map(it => Text(it.title))
  last = names.pop() else panic("there's a weekday")
  if names.is_empty() { last } else { "{names.join(", ")} and {last}" }
}

table suffix(date: time.Day) -> Str {
  1 or 21 or 31 => "st"
  2 or 22       => "nd"
  3 or 23       => "rd"
  else          => "th"
}
