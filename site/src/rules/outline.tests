import ./calendar { PlannerDay, date_of }
import ./samples { day, range }

// Lists the book's subjects, one word to a page.
fn contents(outline: Outline) -> Text {
  words = outline.bind().pages.map(page => match page.subject {
    :cover => Text("cover")
    :overview(_) => "year"
    :month(month) => month.short()
    :week(week) => "w{date_of(week).day}"
    :day(it) => "{date_of(it).day}"
    :notes => "-"
  })

  words.join(" ")
}

fn bare(from: Str, to: Str) -> Outline {
  Outline {
    range: range(from, to),
    has_cover: false,
    has_overview: false,
    is_month_spread: false,
    is_week_spread: false,
  }
}

test "a straddling week follows the month that was chosen for it" {
  // The week of 29 March has four days in April, and the week of 26 April has two in May.
  spring = bare("2027-03-22", "2027-05-09")
  expect contents(Outline { ..spring, straddle: :where_it_starts })
    == "Mar w22 w29 Apr w5 w12 w19 w26 May w3 - -"
  expect contents(Outline { ..spring, straddle: :most_days })
    == "Mar w22 Apr w29 w5 w12 w19 w26 May w3 - -"
  expect contents(Outline { ..spring, straddle: :where_it_ends })
    == "Mar w22 Apr w29 w5 w12 w19 May w26 w3 - -"
}

test "a week is kept even if its deciding day is outside the range" {
  expect contents(bare("2027-01-01", "2027-01-04")) == "Jan w28 w4 -"
}

test "daily pages follow their week, and notes pages keep the spreads on the left" {
  leap = Outline { range: range("2028-02-27", "2028-03-01"), has_days: true }
  expect contents(leap) == "cover year - Feb Feb w21 w21 27 - Mar Mar w28 w28 28 29 1"
}

test "both months point to a straddling week's one page" {
  book = bare("2027-03-22", "2027-04-11").bind()
  march = week_rows(book, Month { year: 2027, number: 3 }, :monday)
  april = week_rows(book, Month { year: 2027, number: 4 }, :monday)
  expect march.map(it => it.page else 0) == [0, 0, 0, 2, 4]
  expect april.map(it => it.page else 0) == [4, 5, 0, 0, 0]
}

test "months, weeks and days come in order, with none missing and none extra" (
  first: PlannerDay,
  length: u8,
  first_weekday: Weekday,
  straddle: Straddle,
  has_days: Bool,
) {
  dates = DateRange { first, last: PlannerDay.of(first + length) else first }
  book = Outline { range: dates, first_weekday, straddle, has_days }.bind()
  var months = List<Month>(), weeks = List<Int>(), days = List<Int>()
  for page in book.pages {
    if page.part == :second_half { continue }
    match page.subject {
      :month(month) => months.push(month)
      :week(week) => weeks.push(max(week, first))
      :day(it) => days.push(it)
      else => {}
    }
  }

  expect months == dates.months()
  expect weeks
    == dates.days().filter(it => it == first or date_of(it).weekday() == Int(first_weekday) + 1)
  expect days == dates.days().filter(_ => has_days)
}
