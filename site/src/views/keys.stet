// The page's keyboard shortcuts.
import widgets/shortcuts { Command }

pub type Shortcut = undo | redo | print

pub const commands = [
  Command { id: Shortcut.undo, label: "Undo", keys: "mod+z" },
  Command { id: Shortcut.redo, label: "Redo", keys: "mod+shift+z" },
  Command { id: Shortcut.print, label: "Print", keys: "mod+p" },
]

// Unlike the page's listener, this also knows Undo and Redo when they're pressed in a field.
pub fn shortcut_of(event: KeyEvent) -> Shortcut? {
  pressed = try shortcuts.keys_of(event)
  commands.first_where(it => it.keys == pressed)?.id
}
