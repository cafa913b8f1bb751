// Expands a date range into a book: which months, weeks and days it has, and in what order.
import ./book { Book, Subject }
import ./calendar { DateRange, Day, Month, Weekday, month_of, starts_week, week_of }

pub const months_per_overview = 6

// Where a week that straddles two months goes. It follows the month of its deciding day.
pub table Straddle | deciding_place: Int | title: Str {
  where_it_starts  | 0                   | "the month it starts in"
  most_days        | 3                   | "the month with most of its days"
  where_it_ends    | 6                   | "the month it ends in"
}

// Everything that decides the page numbers.
pub data Outline {
  range: DateRange,
  first_weekday: Weekday = :monday,
  straddle: Straddle = :most_days,
  has_cover: Bool = true,
  has_overview: Bool = true,
  has_days: Bool = false,
  is_month_spread: Bool = true,
  is_week_spread: Bool = true,
  is_day_spread: Bool = false,
}

pub fn Outline.is_spread(self, subject: Subject) -> Bool {
  match subject {
    :month(_) => @is_month_spread
    :week(_) => @is_week_spread
    :day(_) => @is_day_spread
    :cover | :overview(_) | :notes => false
  }
}

// At either end of the range, the nearest day that's in the book decides instead.
fn Outline.deciding_day(self, day: Day) -> Int {
  (week_of(day, @first_weekday) + @straddle.deciding_place).clamp(@range.first, @range.last)
}

// Whether a subject belongs in the book. A month or a week needs a day that's in the range.
spec fn Outline.calls_for(self, subject: Subject) -> Bool {
  match subject {
    :cover => @has_cover
    :overview(_) => @has_overview
    :month(month) => @range.first <= month.last_day() and month.first_day() <= @range.last
    :week(week) => @range.first < week + 7 and week <= @range.last
    :day(day) => @has_days and @range.first <= day <= @range.last
    :notes => true
  }
}

// Whether each subject belongs in the book and takes as many pages as its layout has, and each week
// starts on the right weekday.
pub spec fn Outline.is_followed_by(self, book: Book) -> Bool {
  every page in book.pages {
    @calls_for(page.subject)
      and (page.part != :whole) == @is_spread(page.subject)
      and (if page.subject is :week(week) { starts_week(week, @first_weekday) })
  }
}

// Whether an earlier week always has an earlier page, and likewise an earlier day.
spec fn is_in_order(book: Book) -> Bool {
  every one: Int {
    every other: Int {
      if one < other {
        comes_before(book, :week(one), :week(other)) and comes_before(book, :day(one), :day(other))
      }
    }
  }
}

spec fn comes_before(book: Book, one: Subject, other: Subject) -> Bool {
  if book.page_of(one) is some(first) and book.page_of(other) is some(second) { first < second }
}

pub fn Outline.bind(self) -> Book {
  claim every day in @range.first..=@range.last {
    result.has(:month(month_of(day))) and result.has(:week(week_of(day, @first_weekday)))
  }

  claim every day in @range.first..=@range.last { result.has(:day(day)) == @has_days }
  claim @is_followed_by(result)
  claim is_in_order(result)
  claim result.pages.size % 4 == 0

  var book = @front_pages()
  for day in @range.first..=@range.last {
    invariant @is_followed_by(book)
    invariant every done in @range.first..day { book.has(:month(month_of(done))) }
    invariant every other in @range.first..=@range.last {
      if @deciding_day(other) < day { book.has(:week(week_of(other, @first_weekday))) }
    }

    invariant every other in @range.first..=@range.last {
      if @has_days and @deciding_day(other) < day { book.has(:day(other)) }
    }

    invariant is_in_order(book)
    invariant every other in day..=@range.last {
      if other == @deciding_day(other) { ends_before(book, week_of(other, @first_weekday)) }
    }

    book.add(:month(month_of(day)), @is_month_spread)
    if day == @deciding_day(day) { @add_week(edit book, week_of(day, @first_weekday)) }
  }

  book.fill_last_sheet()
  book
}

// Whether the book has no week or day from this day on.
spec fn ends_before(book: Book, day: Int) -> Bool {
  every later: Int {
    if later >= day { not book.has(:week(later)) and not book.has(:day(later)) }
  }
}

fn Outline.front_pages(self) -> Book {
  claim every day: Int { not result.has(:week(day)) and not result.has(:day(day)) }
  claim @is_followed_by(result)

  var book = Book()
  if @has_cover { book.add(:cover, is_spread: false) }
  if @has_overview {
    for sheet in 0..@range.months().size.ceil_div(months_per_overview) {
      book.add(:overview(sheet), is_spread: false)
    }
  }

  book
}

fn Outline.add_week(self, edit book: Book, week: Int) {
  proved require @is_followed_by(book) and starts_week(week, @first_weekday)
  proved require @calls_for(:week(week)) and is_in_order(book) and ends_before(book, week)
  claim @is_followed_by(book) and book.has(:week(week))
  claim is_in_order(book) and ends_before(book, week + 7)
  claim every day in week..week + 7 {
    if @calls_for(:day(day)) { book.has(:day(day)) }
  }

  claim every subject: Subject {
    if old book.has(subject) { book.has(subject) }
  }

  book.add(:week(week), @is_week_spread)
  for day in week..week + 7 {
    invariant is_in_order(book)
    invariant every later: Int {
      (if later > week { not book.has(:week(later)) })
        and (if later >= day { not book.has(:day(later)) })
    }

    if @has_days and @range.has(day) { book.add(:day(day), @is_day_spread) }
  }
}

// A row of a month's calendar, with the page that it points to if the book has that week.
pub data WeekRow { week: Int, page: Int? }

pub fn week_rows(book: Book, month: Month, first_weekday: Weekday) -> List<WeekRow> {
  month.weeks(first_weekday).map(week => WeekRow { week, page: book.page_of(:week(week)) })
}
