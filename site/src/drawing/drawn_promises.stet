// Carries the spec's rule about page references through to what's written on the pages. Nothing
// here runs in the page.
import ../rules/book { Book }
import ../rules/calendar { Month, PlannerDay, month_of, week_of }
import ../rules/frame { page_columns }
import ../rules/outline { week_rows }
import ../rules/plan { Plan }
import ./pages { draw_page }
import ./scene { Scene }

spec fn starts_calendar(scene: Scene, month: Month) -> Bool {
  scene.subject() == :month(month) and any block in scene.plan.monthly.blocks {
    block.kind == :calendar and scene.has_start_of(block.frame)
  }
}

// The calendar of each day's month starts on one of the book's pages.
pub proof fn every_month_has_its_calendar(plan: Plan, book: Book, day: PlannerDay) {
  require plan.book() returns _ and identical(plan.book(), book)
  require plan.range.first <= day <= plan.range.last
  claim any number in 1..=book.pages.size {
    starts_calendar(Scene { plan, book, number }, month_of(day))
  }

  // It's the month's first page, unless the whole calendar has been moved to the second.
  if plan.monthly.blocks.first_where(block => block.kind == :calendar) is some(grid) {
    spec start = book.page_of(:month(month_of(day))) else 0
    spec at = if grid.frame.left < page_columns { start } else { start + 1 }
    prove 1 <= at <= book.pages.size and book.pages[at - 1].subject == :month(month_of(day))
    prove starts_calendar(Scene { plan, book, number: at }, month_of(day))
  }
}

// That page has a link to the page where the day's week starts, which gives its number.
pub proof fn calendars_print_the_true_page(scene: Scene, day: PlannerDay) {
  require scene.plan.book() returns _ and identical(scene.plan.book(), scene.book)
  require scene.plan.range.first <= day <= scene.plan.range.last
  require 1 <= scene.number <= scene.book.pages.size and starts_calendar(scene, month_of(day))

  spec week = week_of(day, scene.plan.first_weekday)
  claim if draw_page(scene) returns drawn {
    scene.book.page_of(:week(week)) is some(true_page) and drawn.points_to(true_page)
  }

  // The row is found by counting weeks from the month's first.
  spec rows = week_rows(scene.book, month_of(day), scene.plan.first_weekday)
  spec at = (week - week_of(month_of(day).first_day(), scene.plan.first_weekday)) / 7
  prove 0 <= at < rows.size and rows[at].page == scene.book.page_of(:week(week))
}
