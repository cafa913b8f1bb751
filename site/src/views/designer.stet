// The layout on the desk, with a handle over each of its blocks.
import ../drawing/board { Board }
import ../drawing/scene { Scene }
import ../rules/block { Block }
import ../state/designing
import ./sheet { Leaf, Sheet }

live surface = Board(Scene {
  plan: designing.sample_plan,
  book: designing.sample_book,
  number: designing.sample_page,
})

pub view Designer() {
  live shown = designing.sample_plan.layout(designing.section)

  <div class="desk">
    <div class="design" class.single={not @shown.is_spread}>
      for number in designing.sample_page..=designing.sample_page + Int(@shown.is_spread) {
        <Leaf number={number} aria-hidden="true">
          <Sheet
            plan={designing.sample_plan}
            book={designing.sample_book}
            number={number}
            has_links={false}
          />
        </Leaf>
      }
      for index, it in @shown.blocks key index { <Handle index={index} held={it}/> }
    </div>
  </div>
}

view Handle(index: Size, held: Block) {
  live place = @surface.place_of(held.frame)
  live is_selected = designing.selected == index

  <div
    class="block"
    class.selected={@is_selected}
    style.left="{@place.x}%"
    style.top="{@place.y}%"
    style.width="{@place.width}%"
    style.height="{@place.height}%"
  >
    <button
      class="plain"
      aria-label="{held.name(designing.sample_plan.first_weekday)} block"
      aria-pressed={@is_selected}
      on.click={designing.select(index)}
    ></button>
  </div>
}
