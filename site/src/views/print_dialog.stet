// The dialog that asks how to print, and says what paper that takes.
import icons { Icon }
import widgets/dialog { Dialog }
import ../rules/booklet { sheets_per_booklet }
import ../rules/imposition { blanks_after, sheets_folded, sheets_in_order, starts_blank }
import ../rules/page_range { End, PageChoice, PageRange }
import ../state/crowding
import ../state/planner
import ../state/printing { Format }
import ../state/reading

pub view PrintButton(on.turn: Int) {
  <button class="primary" on.click={printing.ask()}><Icon name={icons.printer}/>"Print…"</button>
  if printing.is_asking { <PrintDialog on.turn={on.turn(value)}/> }
}

fn sheets_text(count: Size?) -> Text {
  count.map(it => it.with_noun("sheet", "sheets")) else "Sheets"
}

view PrintDialog(on.turn: Int) {
  var from = "1"

  // Until it's typed in, "To page" follows the end of the book, which another tab may move.
  var typed_to: Text? = none
  live to = @typed_to else "{reading.page_count}"

  live choice = PageChoice.typed(@from, @to, reading.page_count)
  live pages: PageRange? = if @choice is :accepted(it) { it } else { none }
  live paper = planner.current.paper

  <Dialog aria-label="Print your planner" on.close={printing.close_dialog()}>
    <form on.submit={if @pages is some(pages) { printing.print(pages) }}>
      <h2>
        "Print {@pages.map(it => it.length().with_noun("page", "pages")) else "your planner"}"
      </h2>
      <div class="pair">
        <label>{End.from.label} <input inputmode="numeric" value={edit @from}/></label>
        <label>
          {End.to.label} <input inputmode="numeric" value={@to} on.input={@typed_to = value}/>
        </label>
      </div>
      if @choice is :refused(problem) {
        <p class="alert warning" role="alert">{problem.advice(reading.page_count)}</p>
      }
      <CrowdedPages
        pages={@pages}
        on.turn={
          on.turn(value)
          printing.close_dialog()
        }
      />
      <FormatChoice choice={:pages} title="Pages in order">
        "{sheets_text(@pages.map(sheets_in_order))} of {@paper.title}. For a ring binder, a print shop, or a PDF whose page references are links."
      </FormatChoice>
      <FormatChoice choice={:booklets} title="Folded booklets">
        "{sheets_text(@pages.map(sheets_folded))} of {@paper.sheet}, two pages to a side, in the order for folding and stitching."
      </FormatChoice>
      <Instructions pages={@pages}/>
      <footer>
        <button type="button" on.click={printing.close_dialog()}>"Cancel"</button>
        <button class="primary" disabled={@pages is none}>"Print or save as PDF"</button>
      </footer>
    </form>
  </Dialog>
}

// The search starts once the dialog is open. It covers the whole book, so a new choice of pages
// needs no new count.
view CrowdedPages(pages: PageRange?, on.turn: Int) {
  var crowded: List<Int> = []
  live printed = @crowded.filter(number => pages?.has(number) else false)

  task find_them {
    restart on planner.current

    @crowded = []
    @crowded = await crowding.find_crowded_pages()
  }

  first = @printed.first() else return

  <div class="alert warning crowded" role="status">
    <p>
      "{@printed.size.with_noun("page has", "pages have")} entries that are only counted, as in “+2 more”."
    </p>
    <button type="button" class="small" on.click={on.turn(first)}>"Turn to page {first}"</button>
  </div>
}

view FormatChoice(choice: Format, title: Str, children: view()) {
  <label class="choice">
    <input
      type="radio"
      name="format"
      aria-label={title}
      autofocus={printing.format == choice}
      checked={printing.format == choice}
      on.change={printing.choose_format(choice)}
    />
    <span><strong>{title}</strong><small>children()</small></span>
  </label>
}

view Instructions(pages: PageRange?) {
  <ol>
    <li>"Print at actual size, with no margins, headers or footers."</li>
    match printing.format {
      :pages => <li>"Print on both sides, and flip on the long edge."</li>
      :booklets => {
        <li>"Print on both sides, and flip on the short edge."</li>
        if pages is some(it) { <li>{how_to_fold(it)}</li> }
      }
    }
  </ol>
  if pages is some(it) { <Blanks pages={it}/> }
}

fn how_to_fold(pages: PageRange) -> Text {
  booklets = sheets_folded(pages).ceil_div(sheets_per_booklet)
  front = if starts_blank(pages) {
    "the blank before page {pages.first}"
  } else {
    "page {pages.first}"
  }

  if booklets == 1 { return "Fold the stack in half, with {front} outside." }
  exception = if starts_blank(pages) { " In the first, that's {front}." } else { "" }
  "Take the sheets {sheets_per_booklet} at a time, and fold each stack with its lowest page outside.{exception} That makes {booklets} booklets to bind together."
}

view Blanks(pages: PageRange) {
  live at_end = if printing.format == :booklets { blanks_after(pages) } else { 0 }

  if not starts_blank(pages) and @at_end == 0 { return }
  <p class="blanks muted">
    if starts_blank(pages) {
      "A blank page goes first, to keep page {pages.first} on the left. "
    }
    if @at_end > 0 {
      "{@at_end.with_noun("blank page goes", "blank pages go")} last, to fill the sheets."
    }
  </p>
}
