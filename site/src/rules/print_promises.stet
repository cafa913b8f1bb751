// What holds on paper, for any pages that are chosen.
import ./booklet
import ./imposition { Pair, folded, in_order, sheets_folded, sheets_in_order }
import ./page_range { PageRange }

// The pages on the book's leaves before the one that has the first chosen page.
spec fn pages_skipped(pages: PageRange) -> Int { (pages.first - 1) / 2 * 2 }

// Each chosen page is on exactly one side, and no other page is on any.
pub proof fn in_order_has_each_page_once(pages: PageRange, page: Int) {
  spec printed = in_order(pages)
  claim if pages.first <= page <= pages.last {
    any only in 0..printed.size {
      every i, side in printed { (side == page) == (i == only) }
    }
  } else {
    every side in printed { side != page }
  }

  if pages.first <= page <= pages.last {
    // This is the side that has it.
    spec at = page - 1 - pages_skipped(pages)
    prove 0 <= at < printed.size and printed[at] == page
  }
}

// The pages follow each other with no blank between, and even ones are on the backs of sheets. So a
// left page faces the page after it, as it does in the whole book.
pub proof fn in_order_keeps_pages_facing(pages: PageRange) {
  spec printed = in_order(pages)
  claim every i, side in printed {
    if side is some(page) {
      (page % 2 == 0) == (i % 2 == 1)
        and (page == pages.last or printed.get(i + 1) == some(some(page + 1)))
    }
  }
}

// Each chosen page is on exactly one side, and no other page is on any. Even ones are on the left.
pub proof fn booklets_have_each_page_once(pages: PageRange, page: Int) {
  spec printed = folded(pages)
  claim every side in printed {
    (if side.left is some(left) { left % 2 == 0 })
      and (if side.right is some(right) { right % 2 == 1 })
  }

  claim if pages.first <= page <= pages.last {
    any only in 0..printed.size {
      every i, side in printed { (side.left == page or side.right == page) == (i == only) }
    }
  } else {
    every side in printed { side.left != page and side.right != page }
  }

  if pages.first <= page <= pages.last {
    booklet.every_page_is_printed_once(4 * sheets_folded(pages), page - pages_skipped(pages))
  }
}

// The booklets are in a whole book's order, which reads straight through. Each page is the same
// even number of places from its own, and the places that are left over are blank.
pub proof fn booklets_read_in_order(pages: PageRange) {
  spec places = booklet.sides(4 * sheets_folded(pages))
  spec skipped = pages_skipped(pages)
  claim folded(pages).size == places.size
  claim every i, side in folded(pages) {
    is_printed_as(side.left, places[i].left + skipped, pages)
      and is_printed_as(side.right, places[i].right + skipped, pages)
  }
}

spec fn is_printed_as(printed: Int?, page: Int, pages: PageRange) -> Bool {
  if pages.first <= page <= pages.last { printed == page } else { printed is none }
}

// The counts are of the sheets that the sides fill, and none of those sheets is wasted on blanks.
pub proof fn sheets_are_the_paper_used(pages: PageRange) {
  spec loose = in_order(pages)
  claim sheets_in_order(pages) == (loose.size + 1) / 2
  claim every sheet in 0..sheets_in_order(pages) {
    loose[2 * sheet] is not none or loose[2 * sheet + 1] is not none
  }

  spec pairs = folded(pages)
  claim 2 * sheets_folded(pages) == pairs.size
  claim every sheet in 0..sheets_folded(pages) {
    pairs[2 * sheet].right is not none or pairs[2 * sheet + 1].left is not none
  }
}

// With every page chosen, there are no blanks.
pub proof fn whole_book_has_no_blanks(page_count: Size) {
  require page_count > 0 and page_count % 4 == 0

  spec whole = PageRange { first: 1, last: page_count }
  claim in_order(whole).size == page_count and 2 * folded(whole).size == page_count
  claim every i, side in in_order(whole) { side == i + 1 }
  claim every i, side in booklet.sides(page_count) {
    folded(whole)[i] == Pair { left: side.left, right: side.right }
  }
}
