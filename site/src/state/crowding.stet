// Finds the pages that have entries which are only counted, as in "+2 more".
import ../drawing/pages { is_crowded }
import ../drawing/scene { Scene }
import ./planner

// A thick book takes a while, so this goes through a few pages at a time, and lets the page draw
// and take input in between.
pub fn find_crowded_pages() -> List<Int> {
  (plan, book) = (copy planner.current, copy planner.book)
  var found = List<Int>(), pause_at = Clock.monotonic()
  for number in 1..=book.pages.size {
    if Clock.monotonic() >= pause_at {
      await sleep(1ms)
      pause_at = Clock.monotonic() + 10ms
    }

    if is_crowded(Scene { plan, book, number }) { found.push(number) }
  }

  found
}
