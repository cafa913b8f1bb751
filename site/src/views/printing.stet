// The dialog that asks how to print, and the pages that go to the printer.
import icons { Icon }
import widgets/dialog { Dialog }
import widgets/toasts
import ../drawing/pages { is_crowded }
import ../drawing/scene { Scene }
import ../rules/booklet { sheets_per_booklet }
import ../rules/imposition { blanks_after, sheets_folded, sheets_in_order, starts_blank }
import ../rules/page_range { End, PageChoice, PageRange }
import ../state/planner
import ../state/reading
import ./sheet { Sheet }

type Format = pages | booklets

var format = Format.pages
var is_asking = false

// A book can have thousands of pages, so they're drawn only while it's being printed.
var is_printing = false

// The pages that were chosen in the dialog, until their printing is over.
var chosen: PageRange? = none

fn end_printing() { (@is_printing, @chosen) = (false, none) }

pub fn ask() {
  @is_asking = true

  // A browser that ignored the last request to print never said that the printing was over.
  if not print.running { end_printing() }
}

action print(pages: PageRange) {
  skip if running

  // Drawing a thick book holds the page up for seconds, so the notice gets time to show first.
  @is_asking = false
  toasts.show("Laying out {pages.length().with_noun("page", "pages")}…")
  counted = copy planner.current
  await sleep(300ms)

  // In another design, these numbers could mean other pages, and other paper.
  if planner.current != counted {
    toasts.show("The design has just changed, so nothing was printed.", kind: :warning)
    return
  }

  (@is_printing, @chosen) = (true, pages)
  await next_draw()
  Window.print()
}

// The browser's own Print command finds no pages chosen, and gets the whole book.
task notice_printing {
  loop {
    await Window.wait_for(["beforeprint"])
    (@is_asking, @is_printing) = (false, true)
  }
}

task notice_printed {
  loop {
    await Window.wait_for(["afterprint"])
    end_printing()
  }
}

pub view PrintButton(on.turn: Int) {
  <button class="primary" on.click={ask()}><Icon name={icons.printer}/>"Print…"</button>
  if @is_asking { <PrintDialog on.turn={on.turn(value)}/> }
}

fn sheets_text(count: Size?) -> Text {
  count.map(it => it.with_noun("sheet", "sheets")) else "Sheets"
}

view PrintDialog(on.turn: Int) {
  var from = "1"

  // Until it's typed in, "To page" follows the end of the book, which another tab may move.
  var typed_to: Text? = none
  live to = @typed_to else "{reading.page_count}"

  live choice = PageChoice.typed(@from, @to, reading.page_count)
  live pages: PageRange? = if @choice is :accepted(it) { it } else { none }
  live paper = planner.current.paper

  <Dialog aria-label="Print your planner" on.close={@is_asking = false}>
    <form on.submit={if @pages is some(pages) { print(pages) }}>
      <h2>
        "Print {@pages.map(it => it.length().with_noun("page", "pages")) else "your planner"}"
      </h2>
      <div class="pair">
        <label>{End.from.label} <input inputmode="numeric" value={edit @from}/></label>
        <label>
          {End.to.label} <input inputmode="numeric" value={@to} on.input={@typed_to = value}/>
        </label>
      </div>
      if @choice is :refused(problem) {
        <p class="alert warning" role="alert">{problem.advice(reading.page_count)}</p>
      }
      <CrowdedPages
        pages={@pages}
        on.turn={
          on.turn(value)
          @is_asking = false
        }
      />
      <Choice choice={:pages} title="Pages in order">
        "{sheets_text(@pages.map(sheets_in_order))} of {@paper.title}. For a ring binder, a print shop, or a PDF whose page references are links."
      </Choice>
      <Choice choice={:booklets} title="Folded booklets">
        "{sheets_text(@pages.map(sheets_folded))} of {@paper.sheet}, two pages to a side, in the order for folding and stitching."
      </Choice>
      <Instructions pages={@pages}/>
      <footer>
        <button type="button" on.click={@is_asking = false}>"Cancel"</button>
        <button class="primary" disabled={@pages is none}>"Print or save as PDF"</button>
      </footer>
    </form>
  </Dialog>
}

// The pages are gone through once the dialog is open, a few at a time, so that it never waits.
// That's done for the whole book, so a new choice of pages needs no new count.
view CrowdedPages(pages: PageRange?, on.turn: Int) {
  var crowded: List<Int> = []
  live printed = @crowded.filter(number => pages?.has(number) else false)

  task find_them {
    restart on planner.current

    @crowded = []
    (plan, book) = (copy planner.current, copy planner.book)
    var found = List<Int>(), pause_at = Clock.monotonic()
    for number in 1..=book.pages.size {
      if Clock.monotonic() >= pause_at {
        await sleep(1ms)
        pause_at = Clock.monotonic() + 10ms
      }

      if is_crowded(Scene { plan, book, number }) { found.push(number) }
    }

    @crowded = found
  }

  first = @printed.first() else return

  <div class="alert warning crowded" role="status">
    <p>
      "{@printed.size.with_noun("page has", "pages have")} entries that are only counted, as in “+2 more”."
    </p>
    <button type="button" class="small" on.click={on.turn(first)}>"Turn to page {first}"</button>
  </div>
}

view Choice(choice: Format, title: Str, children: view()) {
  <label class="choice">
    <input
      type="radio"
      name="format"
      aria-label={title}
      autofocus={@format == choice}
      checked={@format == choice}
      on.change={@format = choice}
    />
    <span><strong>{title}</strong><small>children()</small></span>
  </label>
}

view Instructions(pages: PageRange?) {
  <ol>
    <li>"Print at actual size, with no margins, headers or footers."</li>
    match @format {
      :pages => <li>"Print on both sides, and flip on the long edge."</li>
      :booklets => {
        <li>"Print on both sides, and flip on the short edge."</li>
        if pages is some(it) { <li>{how_to_fold(it)}</li> }
      }
    }
  </ol>
  if pages is some(it) { <Blanks pages={it}/> }
}

fn how_to_fold(pages: PageRange) -> Text {
  booklets = sheets_folded(pages).ceil_div(sheets_per_booklet)
  front = if starts_blank(pages) {
    "the blank before page {pages.first}"
  } else {
    "page {pages.first}"
  }

  if booklets == 1 { return "Fold the stack in half, with {front} outside." }
  exception = if starts_blank(pages) { " In the first, that's {front}." } else { "" }
  "Take the sheets {sheets_per_booklet} at a time, and fold each stack with its lowest page outside.{exception} That makes {booklets} booklets to bind together."
}

view Blanks(pages: PageRange) {
  live at_end = if @format == :booklets { blanks_after(pages) } else { 0 }

  if not starts_blank(pages) and @at_end == 0 { return }
  <p class="blanks muted">
    if starts_blank(pages) {
      "A blank page goes first, to keep page {pages.first} on the left. "
    }
    if @at_end > 0 {
      "{@at_end.with_noun("blank page goes", "blank pages go")} last, to fill the sheets."
    }
  </p>
}

fn anchor_of(number: Int) -> HtmlName { "page-{number}" }

pub view Printout() {
  // A choice lapses if the book no longer has its pages.
  live pages = if @chosen is some(it) and it.last <= reading.page_count {
    it
  } else {
    reading.all_pages
  }

  if not @is_printing { return }
  <div class="printout as-{@format.name}">
    match @format {
      :pages => for i, page in imposition.in_order(@pages) key i {
        <div class="printed-side" id={page.map(anchor_of)}>
          <PrintedPage page={page} links_to={@pages}/>
        </div>
      }
      :booklets => for i, side in imposition.folded(@pages) key i {
        <div class="printed-side">
          <PrintedPage page={side.left}/>
          <PrintedPage page={side.right}/>
        </div>
      }
    }
  </div>
}

// A blank still takes up its half of a booklet's side.
view PrintedPage(page: Int?, links_to: PageRange? = none) {
  if page is some(number) {
    <Sheet plan={planner.current} book={planner.book} number={number} links_to={links_to}/>
  } else {
    <div class="blank-page"></div>
  }
}
