// A date field with keys for Undo and Redo. The page's shortcuts leave those keys to a field, and
// the browser's date field has no Undo of its own.
import browser
import time { Date }
import ../state/visit
import ./keys { shortcut_of }

pub view DateInput(label: Str, edit date: Date?, on.leave, on.undo, on.redo) {
  fn press(event: KeyEvent) {
    if is_typing(event) { visit.note_typing() }
    match shortcut_of(event) {
      some(:undo) => {
        event.prevent_default()
        takes_back_typing = visit.has_typed
        on.undo()
        if takes_back_typing { overwrite_field(event, @date) }
      }
      some(:redo) => {
        event.prevent_default()
        on.redo()
      }
      else => {}
    }
  }

  <label>
    {label}
    <input
      type="date"
      value={edit @date}
      on.input={visit.note_typing()}
      on.keydown={press(event)}
      on.blur={on.leave()}
    />
  </label>
}

// A key that leaves the date unfinished, or as it was, sends no input event.
fn is_typing(event: KeyEvent) -> Bool {
  not (event.ctrl or event.meta)
    and (event.key.char_count() == 1
      or event.key is "Backspace" | "Delete" | "ArrowUp" | "ArrowDown")
}

// An unfinished date is in no var, and nor is a digit that waits for a second one. Emptying the
// field itself drops both.
fn overwrite_field(event: KeyEvent, date: Date?) {
  field = browser.event_of(event.handle)?.target?.as<HTMLInputElement>() else return
  field.value = ""
  if date is some(it) { field.value = "{it}" }
}
