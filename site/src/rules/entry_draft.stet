// An entry as its form holds it. The form has a field for each part of any repeat, so that trying
// another pattern loses nothing that was filled in.
import time { Date, TimeOfDay }
import ./calendar { Month, PlannerDay, Weekday, date_of }
import ./entry { BreakPart, Entry, Ordinal, Repeat, Weeks, are_backward }
import ./times { Minute, Times }

pub table Pattern | title: Str {
  once            | "Just once"
  several_days    | "Several days"
  weekly          | "Every week"
  every_few_weeks | "Every few weeks"
  monthly_date    | "Monthly, on a date"
  monthly_weekday | "Monthly, on a weekday"
  yearly_date     | "Yearly, on a date"
  yearly_weekday  | "Yearly, on a weekday"
}

// Whether the dates that trim an entry are offered. The other patterns have their own already.
pub fn Pattern.takes_last_day(self) -> Bool { self is not :once | :several_days }

pub fn Pattern.takes_first_day(self) -> Bool { @takes_last_day() and self != :every_few_weeks }

pub data EntryDraft {
  title: Text = "",
  pattern: Pattern = :monthly_weekday,
  start: Date?,
  finish: Date? = none,
  weeks: Weeks? = 2,
  ordinal: Ordinal = :first,
  weekday: Weekday = :monday,
  weekdays: List<Weekday> = [],
  month: time.Month = 1,
  date: time.Day? = 1,
  is_on_months: Bool = true,
  first_day: Date? = none,
  last_day: Date? = none,
  breaks: BreakPart = :ignores,
  start_time: TimeOfDay? = none,
  end_time: TimeOfDay? = none,
}

pub fn EntryDraft.of(original: Entry, usual_start: Date) -> EntryDraft {
  first_day = original.first_day.map(day => date_of(day))
  last_day = original.last_day.map(day => date_of(day))
  base = EntryDraft {
    title: original.title,
    start: first_day else usual_start,
    finish: last_day,
    is_on_months: original.is_on_months,
    first_day,
    last_day,
    breaks: original.breaks,
    start_time: original.times.map(it => time_at(it.start)),
    end_time: original.times?.end.map(minute => time_at(minute)),
  }

  match original.repeat {
    :once(day) => EntryDraft { ..base, pattern: :once, start: date_of(day) }
    :several_days => EntryDraft { ..base, pattern: :several_days, first_day: none, last_day: none }
    :weekly(weekday) => EntryDraft { ..base, pattern: :weekly, weekday, weekdays: [weekday] }
    :weekly_on(weekdays) => EntryDraft { ..base, pattern: :weekly, weekday: weekdays[0], weekdays }
    :every_few_weeks(weeks, from) => EntryDraft {
      ..base,
      pattern: :every_few_weeks,
      weeks,
      start: date_of(from),
    }
    :monthly_date(date) => EntryDraft { ..base, pattern: :monthly_date, date }
    :monthly_weekday(ordinal, weekday) => EntryDraft {
      ..base,
      pattern: :monthly_weekday,
      ordinal,
      weekday,
      weekdays: [weekday],
    }
    :yearly_date(month, date) => EntryDraft { ..base, pattern: :yearly_date, month, date }
    :yearly_weekday(month, ordinal, weekday) => EntryDraft {
      ..base,
      pattern: :yearly_weekday,
      month,
      ordinal,
      weekday,
      weekdays: [weekday],
    }
  }
}

pub fn EntryDraft.tick(edit self, weekday: Weekday, is_ticked: Bool) {
  @weekdays = Weekday.all.filter(it => if it == weekday { is_ticked } else { @weekdays.has(it) })
}

// Whether it uses a field that a plain birthday has no need of.
pub fn EntryDraft.has_extras(self) -> Bool {
  @start_time is not none or @first_day is not none or @last_day is not none or @breaks != :ignores
}

// Why a form can't be saved yet.
pub table Mistake | advice: Str {
  bad_date        | "Choose a date in the years 1900 to 2999."
  bad_weeks       | "Choose from 1 to 52 weeks."
  no_such_day     | "Choose a day that the month has."
  no_weekday      | "Choose at least one weekday."
  backward_dates  | "The last date can't come before the first."
  end_alone       | "An end time needs a start time."
  early_end       | "The end has to come after the start, on the same day."
}

// The entry gets its id when it's put in a plan.
pub fn EntryDraft.entry(self) -> Entry {
  repeat = @repeat()
  (first_day, last_day) = @dates()
  first = if repeat is :every_few_weeks(_, from) { some(from) } else { first_day }
  if are_backward(first, last_day) { fail Mistake.backward_dates }

  Entry {
    id: 0,
    title: @title.trim(),
    repeat,
    is_on_months: @is_on_months,
    first_day,
    last_day,
    breaks: @breaks,
    times: @times(),
  }
}

pub fn EntryDraft.mistake(self) -> Mistake? {
  _ = @entry() catch found { return found }
  none
}

// Fails while a field that the pattern needs is blank, or names a date such as 31 April.
fn EntryDraft.repeat(self) -> Repeat {
  match @pattern {
    :once => :once(planner_day(@start))
    :several_days => :several_days
    :weekly => match @weekdays {
      [] => fail Mistake.no_weekday
      [only] => :weekly(only)
      else => :weekly_on(@weekdays)
    }
    :every_few_weeks => :every_few_weeks(@weeks else fail Mistake.bad_weeks, planner_day(@start))
    :monthly_date => :monthly_date(@date else fail Mistake.no_such_day)
    :monthly_weekday => :monthly_weekday(@ordinal, @weekday)
    :yearly_date => {
      date = @date else fail Mistake.no_such_day
      in_leap_year = Month { year: 2000, number: @month }
      if date > in_leap_year.length() { fail Mistake.no_such_day }
      :yearly_date(@month, date)
    }
    :yearly_weekday => :yearly_weekday(@month, @ordinal, @weekday)
  }
}

fn EntryDraft.dates(self) -> (PlannerDay?, PlannerDay?) {
  if @pattern == :several_days { return (planner_day(@start), planner_day(@finish)) }
  first = if @pattern.takes_first_day() { day_if_given(@first_day) } else { none }
  last = if @pattern.takes_last_day() { day_if_given(@last_day) } else { none }
  (first, last)
}

fn EntryDraft.times(self) -> Times? {
  match (@start_time, @end_time) {
    (none, none) => none
    (none, some(_)) => fail Mistake.end_alone
    (some(start), none) => Times { start: minute_of(start) }
    (some(start), some(end)) => {
      if minute_of(end) <= minute_of(start) { fail Mistake.early_end }
      Times { start: minute_of(start), end: minute_of(end) }
    }
  }
}

fn minute_of(clock: TimeOfDay) -> Minute { 60 * clock.hour + clock.minute }

fn time_at(minute: Minute) -> TimeOfDay {
  TimeOfDay { hour: minute / 60, minute: minute % 60, second: 0, ms: 0 }
}

fn planner_day(field: Date?) -> PlannerDay {
  date = field else fail Mistake.bad_date
  PlannerDay.of(date.day_number()) else fail Mistake.bad_date
}

fn day_if_given(field: Date?) -> PlannerDay? {
  if field is none { none } else { planner_day(field) }
}
