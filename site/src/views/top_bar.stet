import icons { Icon }
import ../state/planner
import ./print_dialog { PrintButton }

pub view TopBar(on.turn: Int) {
  <header class="top-bar">
    <h1><Icon name={icons.notebook_tabs}/>"Planner Maker"</h1>
    <button
      class="ghost icon"
      aria-label="Undo"
      data-tip="Undo"
      disabled={not planner.can_undo}
      on.click={planner.go_back()}
    >
      <Icon name={icons.undo_2}/>
    </button>
    <button
      class="ghost icon"
      aria-label="Redo"
      data-tip="Redo"
      disabled={not planner.can_redo}
      on.click={planner.go_forward()}
    >
      <Icon name={icons.redo_2}/>
    </button>
    <PrintButton on.turn={on.turn(value)}/>
  </header>
}
