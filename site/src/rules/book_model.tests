// Compares a plan's book with one that's put together slowly, straight from the README's words.
import time { Date }
import ./book { Page, Subject }
import ./calendar { DateRange, Month, PlannerDay, Weekday }
import ./outline { Straddle }
import ./plan { Plan }
import ./templates { templates }

fn month_with(day: Int) -> Month {
  Month { year: Date.from_day_number(day).year, number: Date.from_day_number(day).month }
}

// The month that a week follows. If the book lacks the one that was chosen, it's the other.
fn home_of(week: Int, straddle: Straddle, in_book: [Month]) -> Month {
  months = List.filled_by(7, place => month_with(week + place)).filter(it => in_book.has(it))
  home = match straddle {
    :where_it_starts => months.first()
    :most_days => months.max_by(month => months.count(it => it == month))
    :where_it_ends => months.last()
  }

  home else panic("the week is outside the book")
}

// Each subject in order, with whether it takes two pages.
fn subjects_of(design: Plan) -> List<(Subject, Bool)> {
  DateRange { first, last } = design.range
  var months = List<Month>(), subjects = List<(Subject, Bool)>()
  for day in first..=last {
    if not months.has(month_with(day)) { months.push(month_with(day)) }
  }

  if design.has_cover { subjects.push((:cover, false)) }
  for index in 0..months.size by 6 {
    if design.has_overview { subjects.push((:overview(index / 6), false)) }
  }

  for month in months {
    subjects.push((:month(month), design.monthly.is_spread))
    for week in first - 6..=last {
      if Date.from_day_number(week).weekday() != Int(design.first_weekday) + 1 { continue }
      if home_of(week, design.straddle, months) != month { continue }
      subjects.push((:week(week), design.weekly.is_spread))
      for day in max(week, first)..=min(week + 6, last) {
        if design.has_days { subjects.push((:day(day), design.daily.is_spread)) }
      }
    }
  }

  subjects
}

fn pages_of(design: Plan) -> List<Page> {
  notes = Page { subject: :notes, part: :whole }
  var pages = List<Page>()
  for (subject, is_spread) in subjects_of(design) {
    if is_spread and pages.size % 2 == 0 { pages.push(notes) }
    pages.push(Page { subject, part: if is_spread { :first_half } else { :whole } })
    if is_spread { pages.push(Page { subject, part: :second_half }) }
  }

  while pages.size % 4 != 0 { pages.push(notes) }
  pages
}

const starter = Plan.starter(Date { year: 2027, month: 1, day: 1 })

test "any plan's pages are the model's" (
  first: PlannerDay,
  length: u16,
  first_weekday: Weekday,
  straddle: Straddle,
  has_cover: Bool,
  has_overview: Bool,
  has_days: Bool,
  choices: (u8, u8, u8),
) {
  design = Plan {
    range: DateRange { first, last: PlannerDay.of(first + length % 1096) else first },
    first_weekday,
    straddle,
    has_cover,
    has_overview,
    has_days,
    monthly: templates(:monthly)[choices.0 % 3].layout,
    weekly: templates(:weekly)[choices.1 % 3].layout,
    daily: templates(:daily)[choices.2 % 3].layout,
  }

  expect design.book().pages == pages_of(design)
}

// A year's months start on all seven weekdays, so its weeks are split in every way.
test "a straddling week follows the chosen month however it's split" {
  for straddle in Straddle.all {
    design = Plan { ..starter, straddle }
    expect design.book().pages == pages_of(design)
  }
}
