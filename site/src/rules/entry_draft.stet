// An entry as its form holds it. The form has a field for each part of any repeat, so that trying
// another pattern loses nothing that was filled in.
import time { Date, TimeOfDay }
import ./calendar { Month, PlannerDay, Weekday, date_of }
import ./entry { BreakPart, Entry, Ordinal, Repeat, Weeks, are_backward }
import ./times { Minute, Times }

// What a pattern's first or last date is for. Its `own` date says when the entry happens, so it has
// to be filled in. A `limit` only trims a repeat that would go on without it, so it may be blank.
pub type DateUse = own | limit | unused

pub table Pattern | title: Str              | first_date: DateUse | last_date: DateUse {
  once            | "Just once"             | :own                | :unused
  several_days    | "Several days"          | :own                | :own
  weekly          | "Every week"            | :limit              | :limit
  every_few_weeks | "Every few weeks"       | :own                | :limit
  monthly_date    | "Monthly, on a date"    | :limit              | :limit
  monthly_weekday | "Monthly, on a weekday" | :limit              | :limit
  yearly_date     | "Yearly, on a date"     | :limit              | :limit
  yearly_weekday  | "Yearly, on a weekday"  | :limit              | :limit
}

pub data Dates { first: Date? = none, last: Date? = none }

// Every pattern that has dates of its own shares `own_dates`, and every one that takes limits
// shares `limits`. They're kept apart so that a date typed for "Just once" or "Several days"
// doesn't trim "Every week", whose limits may be out of sight.
pub data EntryDraft {
  title: Text = "",
  pattern: Pattern = :monthly_weekday,
  own_dates: Dates,
  limits: Dates = Dates {},
  weeks: Weeks? = 2,
  ordinal: Ordinal = :first,
  weekday: Weekday = :monday,
  weekdays: List<Weekday> = [],
  month: time.Month = 1,
  date: time.Day? = 1,
  is_on_months: Bool = true,
  breaks: BreakPart = :ignores,
  start_time: TimeOfDay? = none,
  end_time: TimeOfDay? = none,
}

// A saved entry's limits fill in `own_dates` too, as the likeliest ones for another pattern. If it
// has no first date of either kind, `usual_first` does.
pub fn EntryDraft.of(original: Entry, usual_first: Date) -> EntryDraft {
  saved = Dates {
    first: original.first_day.map(day => date_of(day)),
    last: original.last_day.map(day => date_of(day)),
  }

  own_first = day_in(original.repeat).map(day => date_of(day)) else saved.first else usual_first
  base = EntryDraft {
    title: original.title,
    own_dates: Dates { first: own_first, last: saved.last },
    limits: if original.repeat == :several_days { Dates {} } else { saved },
    is_on_months: original.is_on_months,
    breaks: original.breaks,
    start_time: original.times.map(it => time_at(it.start)),
    end_time: original.times?.end.map(minute => time_at(minute)),
  }

  match original.repeat {
    :once(_) => EntryDraft { ..base, pattern: :once }
    :several_days => EntryDraft { ..base, pattern: :several_days }
    :weekly(weekday) => EntryDraft { ..base, pattern: :weekly, weekday, weekdays: [weekday] }
    :weekly_on(weekdays) => EntryDraft { ..base, pattern: :weekly, weekday: weekdays[0], weekdays }
    :every_few_weeks(weeks, _) => EntryDraft { ..base, pattern: :every_few_weeks, weeks }
    :monthly_date(date) => EntryDraft { ..base, pattern: :monthly_date, date }
    :monthly_weekday(ordinal, weekday) => EntryDraft {
      ..base,
      pattern: :monthly_weekday,
      ordinal,
      weekday,
      weekdays: [weekday],
    }
    :yearly_date(month, date) => EntryDraft { ..base, pattern: :yearly_date, month, date }
    :yearly_weekday(month, ordinal, weekday) => EntryDraft {
      ..base,
      pattern: :yearly_weekday,
      month,
      ordinal,
      weekday,
      weekdays: [weekday],
    }
  }
}

// Two repeats hold their first date themselves, so their entries have no `first_day`.
fn day_in(repeat: Repeat) -> PlannerDay? {
  match repeat {
    :once(day) | :every_few_weeks(_, day) => day
    else => none
  }
}

pub fn EntryDraft.tick(edit self, weekday: Weekday, is_ticked: Bool) {
  @weekdays = Weekday.all.filter(it => if it == weekday { is_ticked } else { @weekdays.has(it) })
}

// Whether it uses a field that a plain birthday has no need of.
pub fn EntryDraft.has_extras(self) -> Bool {
  @start_time is not none or @limits != Dates {} or @breaks != :ignores
}

// Why a form can't be saved yet.
pub table Mistake | advice: Str {
  bad_date        | "Choose a date in the years 1900 to 2999."
  bad_weeks       | "Choose from 1 to 52 weeks."
  no_such_day     | "Choose a day that the month has."
  no_weekday      | "Choose at least one weekday."
  backward_dates  | "The last date can't come before the first."
  end_alone       | "An end time needs a start time."
  early_end       | "The end has to come after the start, on the same day."
}

// The entry gets its id when it's put in a plan.
pub fn EntryDraft.entry(self) -> Entry {
  repeat = @repeat()
  first = day_for(@pattern.first_date, @own_dates.first, @limits.first)
  last = day_for(@pattern.last_date, @own_dates.last, @limits.last)
  if are_backward(first, last) { fail Mistake.backward_dates }

  Entry {
    id: 0,
    title: @title.trim(),
    repeat,
    is_on_months: @is_on_months,
    first_day: if day_in(repeat) is none { first } else { none },
    last_day: last,
    breaks: @breaks,
    times: @times(),
  }
}

pub fn EntryDraft.mistake(self) -> Mistake? {
  _ = @entry() catch found { return found }
  none
}

// Fails while a field that the pattern needs is blank, or names a date such as 31 April.
fn EntryDraft.repeat(self) -> Repeat {
  match @pattern {
    :once => :once(planner_day(@own_dates.first))
    :several_days => :several_days
    :weekly => match @weekdays {
      [] => fail Mistake.no_weekday
      [only] => :weekly(only)
      else => :weekly_on(@weekdays)
    }
    :every_few_weeks =>
      :every_few_weeks(@weeks else fail Mistake.bad_weeks, planner_day(@own_dates.first))
    :monthly_date => :monthly_date(@date else fail Mistake.no_such_day)
    :monthly_weekday => :monthly_weekday(@ordinal, @weekday)
    :yearly_date => {
      date = @date else fail Mistake.no_such_day
      in_leap_year = Month { year: 2000, number: @month }
      if date > in_leap_year.length() { fail Mistake.no_such_day }
      :yearly_date(@month, date)
    }
    :yearly_weekday => :yearly_weekday(@month, @ordinal, @weekday)
  }
}

fn EntryDraft.times(self) -> Times? {
  match (@start_time, @end_time) {
    (none, none) => none
    (none, some(_)) => fail Mistake.end_alone
    (some(start), none) => Times { start: minute_of(start) }
    (some(start), some(end)) => {
      if minute_of(end) <= minute_of(start) { fail Mistake.early_end }
      Times { start: minute_of(start), end: minute_of(end) }
    }
  }
}

fn minute_of(clock: TimeOfDay) -> Minute { 60 * clock.hour + clock.minute }

fn time_at(minute: Minute) -> TimeOfDay {
  TimeOfDay { hour: minute / 60, minute: minute % 60, second: 0, ms: 0 }
}

// Reads whichever of the two fields the pattern uses for this date.
fn day_for(use: DateUse, own: Date?, limit: Date?) -> PlannerDay? {
  match use {
    :own => planner_day(own)
    :limit => if limit is none { none } else { planner_day(limit) }
    :unused => none
  }
}

fn planner_day(field: Date?) -> PlannerDay {
  date = field else fail Mistake.bad_date
  PlannerDay.of(date.day_number()) else fail Mistake.bad_date
}
