// The layout on the desk, with a handle over each of its blocks.
import page
import ../drawing/board { Board }
import ../drawing/scene { Scene }
import ../rules/arrange { Grip }
import ../rules/block { Block }
import ../state/designing
import ../state/dragging
import ./sheet { Leaf, Sheet }

live surface = Board(Scene {
  plan: designing.sample_plan,
  book: designing.sample_book,
  number: designing.sample_page,
})

fn point_of(event: PointerEvent) -> (F64, F64)? {
  box = try page.rect(".design")
  @surface.grid_point((event.client_x - box.x) / box.width, (event.client_y - box.y) / box.height)
}

fn grab(event: PointerEvent, index: Size, grip: Grip) {
  if event.button == 0 and point_of(event) is some(point) {
    dragging.start(index, grip, point)
    Window.focus("block-{index}")
  }
}

fn press(event: KeyEvent, index: Size) {
  if event.ctrl or event.alt or event.meta { return }
  grip = if event.shift { Grip.bottom_right } else { Grip.body }
  match event.key {
    "ArrowLeft" => designing.nudge(index, grip, -1, 0)
    "ArrowRight" => designing.nudge(index, grip, 1, 0)
    "ArrowUp" => designing.nudge(index, grip, 0, -1)
    "ArrowDown" => designing.nudge(index, grip, 0, 1)
    "Delete" | "Backspace" => if designing.selected == index { designing.remove(index) }
    else => return
  }

  event.prevent_default()
}

pub view Designer() {
  live shown = dragging.shown_plan.layout(designing.section)

  <div class="desk">
    <div
      class="design"
      class.single={not @shown.is_spread}
      on.pointermove={if point_of(event) is some(point) { dragging.move_to(point) }}
      on.pointerup={dragging.drop()}
      on.pointercancel={dragging.cancel()}
      on.keydown.escape={dragging.cancel()}
    >
      for number in designing.sample_page..=designing.sample_page + Int(@shown.is_spread) {
        <Leaf number={number} aria-hidden="true">
          <Sheet plan={dragging.shown_plan} book={designing.sample_book} number={number}/>
        </Leaf>
      }
      for index, it in @shown.blocks key index { <Handle index={index} held={it}/> }
    </div>
  </div>
  <p class="hint" class.refused={dragging.refusal is not none} role="status">
    if dragging.refusal is some(refusal) {
      {refusal.message}
    } else {
      "Drag a block to move it, or a corner to resize it. Its neighbors make way. "
      <span class="wide-only">"The arrow keys move it too, and with Shift they resize it."</span>
    }
  </p>
}

// The empty move handlers make each part follow the pointer beyond its own edges.
view Handle(index: Size, held: Block) {
  live place = @surface.place_of(held.frame)
  live is_selected = designing.selected == index

  <div
    class="block"
    class.selected={@is_selected}
    style.left="{@place.x}%"
    style.top="{@place.y}%"
    style.width="{@place.width}%"
    style.height="{@place.height}%"
  >
    <button
      id="block-{index}"
      class="plain"
      aria-label="{held.name(designing.sample_plan.first_weekday)} block"
      aria-pressed={@is_selected}
      on.click={designing.select(index)}
      on.keydown={press(event, index)}
      on.pointerdown={grab(event, index, :body)}
      on.pointermove={}
    ></button>
    if @is_selected {
      for grip in Grip.all.filter(it => it != :body) {
        <div
          class="corner at-{grip.name}"
          on.pointerdown.prevent={grab(event, index, grip)}
          on.pointermove={}
        ></div>
      }
    }
  </div>
}
