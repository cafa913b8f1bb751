// A printing, from the opening of its dialog until the browser says that it's over.
import widgets/toasts
import ../rules/page_range { PageRange }
import ./planner
import ./reading

pub type Format = pages | booklets

pub var format = Format.pages
pub var is_asking = false

// A book can have thousands of pages, so they're drawn only while it's being printed.
pub var is_printing = false

// The pages that were chosen in the dialog, until their printing is over.
var chosen: PageRange? = none

// A choice lapses if the book no longer has its pages.
pub live pages_to_print = if @chosen is some(it) and it.last <= reading.page_count {
  it
} else {
  reading.all_pages
}

fn end_printing() { (@is_printing, @chosen) = (false, none) }

pub fn ask() {
  @is_asking = true

  // A browser that ignored the last request to print never said that the printing was over.
  if not print.running { end_printing() }
}

pub fn close_dialog() { @is_asking = false }
pub fn choose_format(choice: Format) { @format = choice }

pub action print(pages: PageRange) {
  skip if running

  // Drawing a thick book holds the page up for seconds, so the notice gets time to show first.
  @is_asking = false
  toasts.show("Laying out {pages.length().with_noun("page", "pages")}…")
  counted = copy planner.current
  await sleep(300ms)

  // In another design, these numbers could mean other pages, and other paper.
  if planner.current != counted {
    toasts.show("The design has just changed, so nothing was printed.", kind: :warning)
    return
  }

  (@is_printing, @chosen) = (true, pages)
  await next_draw()
  Window.print()
}

// The browser's own Print command finds no pages chosen, and gets the whole book.
task notice_printing {
  loop {
    await Window.wait_for(["beforeprint"])
    (@is_asking, @is_printing) = (false, true)
  }
}

task notice_printed {
  loop {
    await Window.wait_for(["afterprint"])
    end_printing()
  }
}
