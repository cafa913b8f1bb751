// The order that pages are printed in, two to a side, so that folded sheets read straight through.

// More sheets than this don't fold flat, so a thick book is several booklets.
pub const sheets_per_booklet = 4
pub const pages_per_booklet = 4 * sheets_per_booklet

pub data Side { left: Int, right: Int }

// Returns the front and then the back of each sheet, from the outside of each booklet inward.
pub fn sides(page_count: Size) -> List<Side> {
  require page_count % 4 == 0
  claim 2 * result.size == page_count
  claim every side in result {
    1 <= side.left <= page_count and 1 <= side.right <= page_count
  }

  List.filled_by(page_count / 2, position => side_at(position, page_count))
}

fn side_at(position: Size, page_count: Size) -> Side {
  depth = position % (2 * sheets_per_booklet)
  pages_before = 2 * (position - depth)
  early = pages_before + 1 + depth
  late = min(pages_before + pages_per_booklet, page_count) - depth
  if depth % 2 == 0 { Side { left: late, right: early } } else { Side { left: early, right: late } }
}

// Each page is printed on exactly one side of one sheet, with even pages on the left.
pub proof fn every_page_is_printed_once(page_count: Size, page: Int) {
  require page_count % 4 == 0 and 1 <= page <= page_count

  spec printed = sides(page_count)
  claim every side in printed { side.left % 2 == 0 and side.right % 2 == 1 }
  claim any only in 0..printed.size {
    every i, side in printed { (side.left == page or side.right == page) == (i == only) }
  }

  // A page's side is as far into its booklet as the page is from the booklet's nearer end.
  spec pages_before = (page - 1) / pages_per_booklet * pages_per_booklet
  spec last = min(pages_before + pages_per_booklet, page_count)
  spec at = pages_before / 2 + min(page - 1 - pages_before, last - page)
  prove 0 <= at < printed.size and (printed[at].left == page or printed[at].right == page)
  prove every i, side in printed { (side.left == page or side.right == page) == (i == at) }
}

// Wherever you are in the folded booklets, the page that you come to next has the next number.
pub proof fn folded_sheets_read_in_order(page_count: Size, sheet: Size) {
  require page_count % 4 == 0 and sheet < page_count / 4

  spec printed = sides(page_count)
  spec front = printed[2 * sheet]
  spec back = printed[2 * sheet + 1]
  spec is_innermost = (sheet + 1) % sheets_per_booklet == 0 or sheet + 1 == page_count / 4

  // You turn over one of the sheet's two leaves.
  claim back.left == front.right + 1 and front.left == back.right + 1

  // You cross the fold, or else go into the sheet that lies in it and come out again.
  claim if is_innermost {
    back.right == back.left + 1
  } else {
    printed[2 * sheet + 2] == Side { left: back.right - 1, right: back.left + 1 }
  }

  // You start the first booklet, or go on from the back of the one before.
  claim if sheet % sheets_per_booklet == 0 {
    front.right == if sheet == 0 { 1 } else { printed[2 * (sheet - sheets_per_booklet)].left + 1 }
  }
}
