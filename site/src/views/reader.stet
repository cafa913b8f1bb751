// The open book, and the controls that turn its pages.
import icons { Icon }
import extra/zoomable { Zoomable }
import ../drawing/scene { Scene }
import ../state/planner
import ../state/reading
import ./gallery { Gallery }
import ./sheet { Leaf, Sheet }

var shows_all = false

pub fn open_at(number: Int) {
  reading.turn_to(number)
  @shows_all = false
}

pub view Reader() {
  if @shows_all { <Gallery on.choose={@shows_all = false}/> } else { <OpenBook/> }
  <PageControls/>
}

view OpenBook() {
  <div class="desk">
    <Zoomable
      label="The open book"
      most={4.0}
      index={reading.opening}
      count={reading.last_opening + 1}
      on.swipe={reading.turn_to_opening(value)}
    >
      <div class="opening">
        for number in reading.open_pages {
          <Leaf number={number}>
            <Sheet
              plan={planner.current}
              book={planner.book}
              number={number}
              links_to={reading.all_pages}
              on.follow={reading.turn_to(value)}
            />
          </Leaf>
        }
      </div>
    </Zoomable>
  </div>
}

view PageControls() {
  live numbers = reading.name_of(reading.opening)

  <nav class="page-controls" aria-label="Pages">
    <div class="turning">
      <button
        class="icon"
        aria-label="Previous pages"
        disabled={reading.opening == 0}
        on.click={reading.turn_by(-1)}
      >
        <Icon name={icons.chevron_left}/>
      </button>
      <input
        type="range"
        aria-label="Place in the book"
        aria-valuetext={@numbers}
        min="0"
        max={reading.last_opening}
        value={reading.opening}
        on.input={reading.turn_to_opening(value)}
      />
      <button
        class="icon"
        aria-label="Next pages"
        disabled={reading.opening == reading.last_opening}
        on.click={reading.turn_by(1)}
      >
        <Icon name={icons.chevron_right}/>
      </button>
      <output class="place">"{@numbers} of {reading.page_count}"</output>
      <button
        aria-label="All pages"
        aria-pressed={@shows_all}
        on.click={@shows_all = not @shows_all}
      >
        <Icon name={icons.layout_grid}/><span class="wide-only">"All pages"</span>
      </button>
    </div>
    <MonthButtons/>
  </nav>
}

view MonthButtons() {
  live open_months = reading.open_pages.flat_map(
    number => Scene { plan: planner.current, book: planner.book, number }.months()
  )

  <div class="months">
    for i, month in planner.current.range.months() key i {
      <button
        class="ghost small"
        aria-label={month.title()}
        aria-current={@open_months.has(month)}
        on.click={reading.turn_to_subject(:month(month))}
      >
        if i > 0 and month.number == 1 { "Jan {month.year}" } else { {month.short()} }
      </button>
    }
  </div>
}
