// An entry as its form holds it. The form has a field for each part of any repeat, so that trying
// another pattern loses nothing that was filled in.
import time { Date }
import ./calendar { Month, PlannerDay, Weekday, date_of }
import ./entry { Entry, Ordinal, Repeat, Weeks }

pub table Pattern | title: Str {
  once            | "Just once"
  weekly          | "Every week"
  every_few_weeks | "Every few weeks"
  monthly_date    | "Monthly, on a date"
  monthly_weekday | "Monthly, on a weekday"
  yearly_date     | "Yearly, on a date"
  yearly_weekday  | "Yearly, on a weekday"
}

pub data EntryDraft {
  title: Text = "",
  pattern: Pattern = :monthly_weekday,
  start: Date?,
  weeks: Weeks? = 2,
  ordinal: Ordinal = :first,
  weekday: Weekday = :monday,
  month: time.Month = 1,
  date: time.Day? = 1,
  is_on_months: Bool = true,
}

pub fn EntryDraft.of(original: Entry, usual_start: Date) -> EntryDraft {
  base = EntryDraft {
    title: original.title,
    start: usual_start,
    is_on_months: original.is_on_months,
  }

  match original.repeat {
    :once(day) => EntryDraft { ..base, pattern: :once, start: date_of(day) }
    :weekly(weekday) => EntryDraft { ..base, pattern: :weekly, weekday }
    :every_few_weeks(weeks, from) => EntryDraft {
      ..base,
      pattern: :every_few_weeks,
      weeks,
      start: date_of(from),
    }
    :monthly_date(date) => EntryDraft { ..base, pattern: :monthly_date, date }
    :monthly_weekday(ordinal, weekday) => EntryDraft {
      ..base,
      pattern: :monthly_weekday,
      ordinal,
      weekday,
    }
    :yearly_date(month, date) => EntryDraft { ..base, pattern: :yearly_date, month, date }
    :yearly_weekday(month, ordinal, weekday) => EntryDraft {
      ..base,
      pattern: :yearly_weekday,
      month,
      ordinal,
      weekday,
    }
  }
}

// Why a form can't be saved yet.
pub table Mistake | advice: Str {
  bad_date        | "Choose a date in the years 1900 to 2999."
  bad_weeks       | "Choose from 1 to 52 weeks."
  no_such_day     | "Choose a day that the month has."
}

// The entry gets its id when it's put in a plan.
pub fn EntryDraft.entry(self) -> Entry {
  Entry { id: 0, title: @title.trim(), repeat: @repeat(), is_on_months: @is_on_months }
}

pub fn EntryDraft.mistake(self) -> Mistake? {
  _ = @entry() catch found { return found }
  none
}

// Fails while a field that the pattern needs is blank, or names a date such as 31 April.
fn EntryDraft.repeat(self) -> Repeat {
  match @pattern {
    :once => :once(planner_day(@start))
    :weekly => :weekly(@weekday)
    :every_few_weeks => :every_few_weeks(@weeks else fail Mistake.bad_weeks, planner_day(@start))
    :monthly_date => :monthly_date(@date else fail Mistake.no_such_day)
    :monthly_weekday => :monthly_weekday(@ordinal, @weekday)
    :yearly_date => {
      date = @date else fail Mistake.no_such_day
      in_leap_year = Month { year: 2000, number: @month }
      if date > in_leap_year.length() { fail Mistake.no_such_day }
      :yearly_date(@month, date)
    }
    :yearly_weekday => :yearly_weekday(@month, @ordinal, @weekday)
  }
}

fn planner_day(field: Date?) -> PlannerDay {
  date = field else fail Mistake.bad_date
  PlannerDay.of(date.day_number()) else fail Mistake.bad_date
}

test "opening an entry's form and saving it changes nothing" (original: Entry, start: Date) {
  draft = EntryDraft.of(original, start)
  if original.repeat is :yearly_date(month, date) and Date.of(2028, month, date) is none {
    expect draft.mistake() == :no_such_day
  } else {
    expect draft.entry() == Entry { ..original, id: 0, title: original.title.trim() }
  }
}

test "an entry's form opens with its name and its choice of calendars" (
  original: Entry,
  start: Date,
) {
  draft = EntryDraft.of(original, start)
  expect draft.title == original.title and draft.is_on_months == original.is_on_months
}
