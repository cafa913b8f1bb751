// A book's numbered pages, and the index that page references are read from.
import ./calendar { Month }

// What a page is about. A week is known by its first day, and the overview's pages count from 0.
pub type Subject = cover | overview(Int) | month(Month) | week(Int) | day(Int) | notes

// Which part of its layout a page prints.
pub type Part = whole | first_half | second_half

pub data Page { subject: Subject, part: Part }

// Page 1 is the front of the first leaf, so even pages lie on the left.
pub fn is_left_page(number: Int) -> Bool { number % 2 == 0 }

const notes_page = Page { subject: :notes, part: :whole }

// A page's number is one more than its position in `pages`.
pub type Book { pub readonly pages: List<Page>, index: Map<Subject, Int> }
  // A two-page layout starts on a left page, and its second half is the page that faces it.
  claim every i, page in @pages {
    if page.part == :first_half {
      is_left_page(i + 1)
        and @pages.get(i + 1) == Page { subject: page.subject, part: :second_half }
    }
  }
  claim every i, page in @pages {
    if page.part == :second_half {
      i > 0 and @pages[i - 1] == Page { subject: page.subject, part: :first_half }
    }
  }
  // The index gives the page where each subject truly starts.
  claim every subject, number in @index {
    1 <= number <= @pages.size
      and @pages[number - 1].subject == subject
      and @pages[number - 1].part != :second_half
  }
  // A subject starts nowhere else, so nothing but a notes page is printed twice.
  claim every i, page in @pages {
    if page.subject != :notes and page.part != :second_half { @index.get(page.subject) == i + 1 }
  }

pub fn Book.new() -> Book { Book { pages: [], index: Map() } }

pub fn Book.page_of(self, subject: Subject) -> Int? { @index.get(subject) }
pub fn Book.has(self, subject: Subject) -> Bool { @index.has(subject) }

// Adds a subject's pages, unless the book has them already. A notes page goes in first if a
// two-page layout would otherwise start on the right.
pub fn Book.add(edit self, subject: Subject, is_spread: Bool) {
  claim @has(subject)
  claim every other: Subject {
    if other != subject { @page_of(other) == old @page_of(other) }
  }

  claim if old @has(subject) { identical(self, old self) }
  claim if not old @has(subject) {
    @page_of(subject) is some(number) and number > old @pages.size
  }

  claim @pages.size >= old @pages.size
  claim every i, page in @pages {
    if i < old @pages.size {
      page == (old @pages)[i]
    } else {
      page == notes_page or page.subject == subject and (page.part != :whole) == is_spread
    }
  }

  if @has(subject) { return }
  if is_spread and not is_left_page(@pages.size + 1) { @pages.push(notes_page) }
  @index[subject] = @pages.size + 1
  if is_spread {
    @pages.push(Page { subject, part: :first_half })
    @pages.push(Page { subject, part: :second_half })
  } else {
    @pages.push(Page { subject, part: :whole })
  }
}

// Ends the book with notes pages, so that it fills folded sheets of four pages each.
pub fn Book.fill_last_sheet(edit self) {
  claim @pages.size % 4 == 0 and old @pages.size <= @pages.size < old @pages.size + 4
  claim every subject: Subject { @page_of(subject) == old @page_of(subject) }
  claim every i, page in @pages { page == ((old @pages).get(i) else notes_page) }

  @pages.grow_by((4 - @pages.size % 4) % 4, notes_page)
}
