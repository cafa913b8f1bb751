// Where the book lies open. An opening is two facing pages, and opening 0 has only page 1.
import ../rules/book { Subject }
import ../rules/calendar { month_of, week_of }
import ../rules/entry { Entry }
import ../rules/page_range { PageRange }
import ./planner

// The bookmark follows its subject when the pages are numbered again. If the subject has left the
// book, it falls back on the page number.
type Bookmark { subject: Subject, page: Int }

var bookmark = Bookmark { subject: :month(month_of(planner.current.range.first)), page: 1 }

pub live page_count = planner.book.pages.size
pub live all_pages = PageRange { first: 1, last: @page_count }
pub live page = planner.book.page_of(@bookmark.subject) else min(@bookmark.page, @page_count)
pub live opening = @page / 2
pub live last_opening = @page_count / 2
pub live open_pages = pages_of(@opening)

pub fn pages_of(index: Int) -> List<Int> {
  [2 * index, 2 * index + 1].filter(number => 1 <= number <= @page_count)
}

// Such as "4–5".
pub fn name_of(index: Int) -> Text { pages_of(index).map(number => "{number}").join("–") }

pub fn turn_to(number: Int) {
  nearest = number.clamp(1, @page_count)
  @bookmark = Bookmark { subject: planner.book.pages[nearest - 1].subject, page: nearest }
}

pub fn turn_to_opening(index: Int) { turn_to(2 * index) }
pub fn turn_by(openings: Int) { turn_to_opening(@opening + openings) }

pub fn turn_to_subject(subject: Subject) {
  if planner.book.page_of(subject) is some(number) { turn_to(number) }
}

// Turns to the first week that has this entry.
pub fn turn_to_first(entry: Entry) {
  day = planner.current.days_of(entry).first() else return
  turn_to_subject(:week(week_of(day, planner.current.first_weekday)))
}
