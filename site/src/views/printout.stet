// The pages that go to the printer. print.css hides them on the screen, and all else on paper.
import ../rules/imposition
import ../rules/page_range { PageRange }
import ../state/planner
import ../state/printing
import ./sheet { Sheet }

fn anchor_of(number: Int) -> HtmlName { "page-{number}" }

pub view Printout() {
  live pages = printing.pages_to_print

  if not printing.is_printing { return }
  <div class="printout as-{printing.format.name}">
    match printing.format {
      :pages => for i, page in imposition.in_order(@pages) key i {
        <div class="printed-side" id={page.map(anchor_of)}>
          <PrintedPage page={page} links_to={@pages}/>
        </div>
      }
      :booklets => for i, side in imposition.folded(@pages) key i {
        <div class="printed-side">
          <PrintedPage page={side.left}/>
          <PrintedPage page={side.right}/>
        </div>
      }
    }
  </div>
}

// A blank still takes up its half of a booklet's side.
view PrintedPage(page: Int?, links_to: PageRange? = none) {
  if page is some(number) {
    <Sheet plan={planner.current} book={planner.book} number={number} links_to={links_to}/>
  } else {
    <div class="blank-page"></div>
  }
}
