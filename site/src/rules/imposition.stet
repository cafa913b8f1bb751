// Where the chosen pages go on paper. A place is a page of what's printed, counted from 1, and
// holds either one of the book's pages or none, for a blank.
import ./book { is_left_page }
import ./booklet
import ./page_range { PageRange }

// The first place is a front, which lies on the right. A left page there would turn its back on the
// page that it should face, and every margin and tab after it would be on the wrong edge.
pub fn starts_blank(pages: PageRange) -> Bool { is_left_page(pages.first) }

fn blanks_before(pages: PageRange) -> Size {
  if starts_blank(pages) { 1 } else { 0 }
}

fn places_needed(pages: PageRange) -> Size { blanks_before(pages) + pages.length() }

fn page_at(place: Int, pages: PageRange) -> Int? {
  page = pages.first - blanks_before(pages) + (place - 1)
  if pages.has(page) { page } else { none }
}

pub fn sheets_in_order(pages: PageRange) -> Size { places_needed(pages).ceil_div(2) }
pub fn sheets_folded(pages: PageRange) -> Size { places_needed(pages).ceil_div(4) }

// The blanks that fill up the last booklet.
pub fn blanks_after(pages: PageRange) -> Size { 4 * sheets_folded(pages) - places_needed(pages) }

// Returns the front and then the back of each sheet, as far as the last page.
pub fn in_order(pages: PageRange) -> List<Int?> {
  List.filled_by(places_needed(pages), position => page_at(position + 1, pages))
}

pub data Pair { left: Int?, right: Int? }

// Returns the front and then the back of each sheet, from the outside of each booklet inward.
pub fn folded(pages: PageRange) -> List<Pair> {
  booklet.sides(4 * sheets_folded(pages))
    .map(side => Pair { left: page_at(side.left, pages), right: page_at(side.right, pages) })
}
