import icons { Icon }
import ./state/planner
import ./views/reader { Reader }

view Page() {
  <div class="app paper-{planner.current.paper.name} ink-{planner.current.ink.name} face-{planner.current.typeface.name}">
    <div class="studio">
      <header class="top-bar">
        <h1><Icon name={icons.notebook_tabs}/>"Planner Maker"</h1>
      </header>
      <main class="stage"><Reader/></main>
    </div>
  </div>
}
