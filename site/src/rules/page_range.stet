// The pages that someone chooses to print.

// These are the book's own page numbers, with both ends included.
pub data PageRange { first: Size, last: Size } where 1 <= first <= last

pub table End | label: Str {
  from        | "From page"
  to          | "To page"
}

pub type PageProblem = blank(End) | not_whole(End) | outside(End) | backward

pub fn PageProblem.advice(self, page_count: Int) -> Text {
  match self {
    :blank(end) => "Fill in “{end.label}”."
    :not_whole(end) => "“{end.label}” has to be a whole number."
    :outside(end) => "“{end.label}” has to be a page of the book, from 1 to {page_count}."
    :backward => "The last page can't come before the first."
  }
}

// Reads what was typed in the two fields.
pub fn PageRange.typed(from: Str, to: Str, page_count: Size) -> PageRange {
  claim succeeds
    == (from.trim().to_int() is some(one)
      and to.trim().to_int() is some(other)
      and 1 <= one <= other <= page_count)
  claim if succeeds {
    from.trim().to_int() == result.first and to.trim().to_int() == result.last
  }

  first = page_typed(from, :from, page_count)
  last = page_typed(to, :to, page_count)
  if last < first { fail PageProblem.backward }
  PageRange { first, last }
}

// The same answer as a value, for a form to show.
pub type PageChoice = accepted(PageRange) | refused(PageProblem)

pub fn PageChoice.typed(from: Str, to: Str, page_count: Size) -> PageChoice {
  pages = PageRange.typed(from, to, page_count) catch problem { return :refused(problem) }
  :accepted(pages)
}

fn page_typed(text: Str, end: End, page_count: Size) -> Size {
  if text.trim().is_empty() { fail PageProblem.blank(end) }
  number = text.trim().parse_int() catch reason {
    fail if reason is :malformed { PageProblem.not_whole(end) } else { PageProblem.outside(end) }
  }

  if number < 1 or number > page_count { fail PageProblem.outside(end) }
  number
}

pub fn PageRange.has(self, page: Int) -> Bool { @first <= page <= @last }
pub fn PageRange.length(self) -> Size { @last - @first + 1 }
