// Every opening of the book, in miniature.
import ../state/planner
import ../state/reading
import ./sheet { Leaf, Sheet }

const openings_per_row = 3

pub view Gallery(on.choose) {
  live rows = (reading.last_opening + 1).ceil_div(openings_per_row)

  task show_open_pages {
    restart on reading.opening

    Window.scroll_to_row("gallery", "{reading.opening / openings_per_row}", 0.0)
  }

  <div id="gallery" class="gallery">
    for row in 0..@rows row_height 260 {
      first = row * openings_per_row
      <div class="shelf">
        for opening in first..=min(first + openings_per_row - 1, reading.last_opening) {
          <Miniature
            opening={opening}
            on.choose={
              reading.turn_to_opening(opening)
              on.choose()
            }
          />
        }
      </div>
    }
  </div>
}

view Miniature(opening: Int, on.choose) {
  <button
    class="plain miniature"
    aria-label="Open at {reading.name_of(opening)}"
    aria-current={opening == reading.opening}
    on.click={on.choose()}
  >
    for number in reading.pages_of(opening) {
      <Leaf number={number}>
        <Sheet plan={planner.current} book={planner.book} number={number}/>
      </Leaf>
    }
    <small>{reading.name_of(opening)}</small>
  </button>
}
