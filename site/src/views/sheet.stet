// One page of the book as SVG. The screen and the printer both get this drawing.
import ../drawing/pages { draw_page }
import ../drawing/scene { Scene }
import ../drawing/sketch { Label, Pen }
import ../rules/book { Book, is_left_page }
import ../rules/page_range { PageRange }
import ../rules/plan { Plan }

// A reference to one of the pages in `links_to` is a link, which also works in a PDF. Any other is
// plain text.
pub view Sheet(plan: Plan, book: Book, number: Int, links_to: PageRange? = none, on.follow: Int) {
  live paper = plan.paper
  live drawn = draw_page(Scene { plan, book, number })

  <svg
    class="sheet"
    viewBox="0 0 {@paper.width} {@paper.height}"
    role="group"
    aria-label="Page {number}"
  >
    for i, shape in @drawn.shapes key i {
      area = shape.area
      <rect
        class="paint-{shape.paint.name}"
        x={area.x}
        y={area.y}
        width={area.width}
        height={area.height}
        rx={shape.radius}
      />
    }
    for pen in Pen.all { <path class="pen-{pen.name}" d={@drawn.path(pen)}/> }
    for i, label in @drawn.labels key i {
      if links_to is some(linked) and label.link is some(target) and linked.has(target) {
        <a href="#page-{target}" on.click.prevent={on.follow(target)}><Lettering label={label}/></a>
      } else {
        <Lettering label={label}/>
      }
    }
  </svg>
}

view Lettering(label: Label) {
  <text
    class="text-{label.style.name}"
    x={label.x()}
    y={label.baseline()}
    font-size={label.size}
    text-anchor={label.align.name}
  >
    {label.text}
  </text>
}

// The paper under a sheet on the screen, shaded toward the spine.
pub view Leaf(number: Int, children: view(), ...div) {
  <div class="leaf" class.left={is_left_page(number)} class.right={not is_left_page(number)} ...>
    children()
  </div>
}
