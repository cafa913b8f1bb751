// The three rules of SPEC.md, each proved for every plan. Nothing here runs in the page.
import ./block { Block }
import ./book { Book, Page }
import ./calendar { DateRange, Place, PlannerDay, month_of, starts_week, week_of }
import ./layout { Layout }
import ./outline { Outline, WeekRow, week_rows }
import ./plan { Plan, section_of }

// How many of a page's blocks have this date, if it's a weekly page.
spec fn times_printed(day: Int, page: Page, weekly: Layout, range: DateRange) -> Int {
  :week(week) = page.subject else return 0
  weekly.blocks.count(block => block.is_on(page.part) and block.date_in(week, range) == day)
}

// Every date in the range appears exactly once in the weekly pages.
pub proof fn every_date_appears_once(plan: Plan, day: PlannerDay) {
  require plan.range.first <= day <= plan.range.last

  spec weekly = plan.weekly
  claim plan.book().pages.sum(page => times_printed(day, page, weekly, plan.range)) == 1

  // The date is on its week's first page if its block is, and otherwise on the facing page.
  spec book = plan.book()
  spec week = week_of(day, plan.first_weekday)
  spec start = book.page_of(:week(week)) else 0
  spec on_first =
    weekly.blocks.count(block => block.kind == :day(day - week) and block.is_on(:whole))
  spec at = if on_first == 1 { start - 1 } else { start }
  one_side_each(weekly, weekly.blocks, day - week)
  prove 0 <= at < book.pages.size

  // The week has no pages but those two.
  prove every i, page in book.pages {
    if page.subject == :week(week) {
      i == if page.part == :second_half { start } else { start - 1 }
    }
  }

  // The page at `at` is the half that has the block.
  prove book.pages[at].subject == :week(week)
    and (book.pages[at].part == :second_half) == (on_first != 1)
  prove every i, page in book.pages {
    times_printed(day, page, weekly, plan.range) == Int(i == at)
  } by {
    printed_in_its_week(day, page, weekly, plan.outline())
  }

  sum_of_one(book.pages, at, page => times_printed(day, page, weekly, plan.range))
}

// A weekly layout has none of the other blocks that list dates.
pub proof fn weeks_have_no_other_dates(plan: Plan) {
  claim every block in plan.weekly.blocks { block.kind is not :calendar | :small_month | :agenda }
}

// A day's week starts on just one page, and the calendar of the day's month points to that page.
// A week that straddles two months has a day in each, so this covers them both.
pub proof fn months_point_to_the_true_page(plan: Plan, day: PlannerDay) {
  require plan.range.first <= day <= plan.range.last

  spec book = plan.book()
  spec week = week_of(day, plan.first_weekday)
  claim any row in week_rows(book, month_of(day), plan.first_weekday) {
    row.week == week
      and row.page is some(number)
      and 1 <= number <= book.pages.size
      and every i, page in book.pages {
        (page.subject == :week(week) and page.part != :second_half) == (i + 1 == number)
      }
  }

  // The row is found by counting weeks from the month's first.
  spec rows = week_rows(book, month_of(day), plan.first_weekday)
  spec at = (week - week_of(month_of(day).first_day(), plan.first_weekday)) / 7
  prove 0 <= at < rows.size and rows[at].week == week and rows[at].page == book.page_of(:week(week))
}

// A two-page layout starts on an even page, which is a left one, and goes on to the next.
pub proof fn spreads_start_on_the_left(plan: Plan) {
  spec pages = plan.book().pages
  claim every i, page in pages {
    if section_of(page.subject) is some(section)
        and plan.layout(section).is_spread
        and page.part != :second_half {
      (i + 1) % 2 == 0 and pages.get(i + 1) == Page { subject: page.subject, part: :second_half }
    }
  }
}

// No page is about dates that the plan doesn't have.
pub proof fn pages_keep_to_the_range(plan: Plan) {
  spec range = plan.range
  claim every page in plan.book().pages {
    match page.subject {
      :month(month) => range.first <= month.last_day() and month.first_day() <= range.last
      :week(week) => range.first < week + 7 and week <= range.last
      :day(day) => range.first <= day <= range.last
      :cover | :overview(_) | :notes => true
    }
  }
}

// A day's block is on one page or the other, and never on both.
proof fn one_side_each(weekly: Layout, blocks: [Block], place: Place) {
  require every block in blocks { layout.misfit(block, :weekly, weekly.is_spread) is none }

  spec on_first = blocks.count(block => block.kind == :day(place) and block.is_on(:whole))
  spec on_second = blocks.count(block => block.kind == :day(place) and block.is_on(:second_half))
  claim on_first + on_second == blocks.count(block => block.kind == :day(place))
  claim weekly.is_spread or on_second == 0

  if blocks.size > 0 { one_side_each(weekly, blocks[..blocks.size - 1], place) }
}

// Only a day's own week prints it, and only in the block for its place in that week.
proof fn printed_in_its_week(day: PlannerDay, page: Page, weekly: Layout, outline: Outline) {
  require outline.range.first <= day <= outline.range.last
  require if page.subject is :week(start) { starts_week(start, outline.first_weekday) }

  spec week = week_of(day, outline.first_weekday)
  claim times_printed(day, page, weekly, outline.range)
    == if page.subject == :week(week) {
      weekly.blocks.count(block => block.kind == :day(day - week) and block.is_on(page.part))
    } else {
      0
    }
}

proof fn sum_of_one(pages: [Page], at: Int, times: fn(Page) -> Int) {
  require every i, page in pages { times(page) == Int(i == at) }
  claim pages.sum(times) == Int(0 <= at < pages.size)

  if pages.size > 0 { sum_of_one(pages[..pages.size - 1], at, times) }
}
