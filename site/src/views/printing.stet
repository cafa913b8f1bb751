// The dialog that asks how to print, and the pages that go to the printer.
import icons { Icon }
import widgets/dialog { Dialog }
import widgets/toasts
import ../drawing/pages { is_crowded }
import ../drawing/scene { Scene }
import ../rules/booklet { pages_per_booklet, sheets_per_booklet }
import ../state/planner
import ../state/reading
import ./sheet { Sheet }

type Format = pages | booklets

var format = Format.pages
var is_asking = false

// A book can have thousands of pages, so they're drawn only while it's being printed.
var is_printing = false

pub fn ask() { @is_asking = true }

action print() {
  skip if running

  // Drawing a thick book holds the page up for seconds, so the notice gets time to show first.
  @is_asking = false
  toasts.show("Laying out {reading.page_count} pages…")
  await sleep(300ms)
  @is_printing = true
  await next_draw()
  Window.print()
}

// The browser's own Print command gets the whole book too.
task notice_printing {
  loop {
    await Window.wait_for(["beforeprint"])
    (@is_asking, @is_printing) = (false, true)
  }
}

task notice_printed {
  loop {
    await Window.wait_for(["afterprint"])
    @is_printing = false
  }
}

pub view PrintButton(on.turn: Int) {
  <button class="primary" on.click={ask()}><Icon name={icons.printer}/>"Print…"</button>
  if @is_asking { <PrintDialog on.turn={on.turn(value)}/> }
}

view PrintDialog(on.turn: Int) {
  live paper = planner.current.paper

  <Dialog aria-label="Print your planner" on.close={@is_asking = false}>
    <form on.submit={print()}>
      <h2>"Print {reading.page_count} pages"</h2>
      <CrowdedPages
        on.turn={
          on.turn(value)
          @is_asking = false
        }
      />
      <Choice choice={:pages} title="Pages in order">
        "{(reading.page_count / 2).with_noun("sheet", "sheets")} of {@paper.title}. For a ring binder, a print shop, or a PDF whose page references are links."
      </Choice>
      <Choice choice={:booklets} title="Folded booklets">
        "{(reading.page_count / 4).with_noun("sheet", "sheets")} of {@paper.sheet}, two pages to a side, in the order for folding and stitching."
      </Choice>
      <Instructions/>
      <footer>
        <button type="button" on.click={@is_asking = false}>"Cancel"</button>
        <button class="primary">"Print or save as PDF"</button>
      </footer>
    </form>
  </Dialog>
}

// The pages are gone through once the dialog is open, a few at a time, so that it never waits.
view CrowdedPages(on.turn: Int) {
  var crowded: List<Int> = []

  task find_them {
    restart on planner.current

    @crowded = []
    (plan, book) = (copy planner.current, copy planner.book)
    var found = List<Int>(), pause_at = Clock.monotonic()
    for number in 1..=book.pages.size {
      if Clock.monotonic() >= pause_at {
        await sleep(1ms)
        pause_at = Clock.monotonic() + 10ms
      }

      if is_crowded(Scene { plan, book, number }) { found.push(number) }
    }

    @crowded = found
  }

  first = @crowded.first() else return

  <div class="alert warning crowded" role="status">
    <p>
      "{@crowded.size.with_noun("page has", "pages have")} entries that are only counted, as in “+2 more”."
    </p>
    <button type="button" class="small" on.click={on.turn(first)}>"Turn to page {first}"</button>
  </div>
}

view Choice(choice: Format, title: Str, children: view()) {
  <label class="choice">
    <input
      type="radio"
      name="format"
      aria-label={title}
      checked={@format == choice}
      on.change={@format = choice}
    />
    <span><strong>{title}</strong><small>children()</small></span>
  </label>
}

view Instructions() {
  live booklets = reading.page_count.ceil_div(pages_per_booklet)

  <ol>
    <li>"Print at actual size, with no margins, headers or footers."</li>
    match @format {
      :pages => <li>"Print on both sides, and flip on the long edge."</li>
      :booklets => {
        <li>"Print on both sides, and flip on the short edge."</li>
        if @booklets == 1 {
          <li>"Fold the stack in half, with page 1 outside."</li>
        } else {
          <li>
            "Take the sheets {sheets_per_booklet} at a time, and fold each stack with its lowest page outside. That makes {@booklets} booklets to bind together."
          </li>
        }
      }
    }
  </ol>
}

pub view Printout() {
  if not @is_printing { return }
  <div class="printout as-{@format.name}">
    match @format {
      :pages => for number in 1..=reading.page_count {
        <div class="printed-side" id="page-{number}">
          <Sheet plan={planner.current} book={planner.book} number={number}/>
        </div>
      }
      :booklets => for side in booklet.sides(reading.page_count) key side.left {
        <div class="printed-side">
          <Sheet plan={planner.current} book={planner.book} number={side.left} has_links={false}/>
          <Sheet plan={planner.current} book={planner.book} number={side.right} has_links={false}/>
        </div>
      }
    }
  </div>
}
