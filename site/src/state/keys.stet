// The page's keyboard shortcuts.
import widgets/shortcuts { Command }

pub type Shortcut = undo | redo | let_go

const commands: List<Command<Shortcut>> = [
  Command { id: :undo, label: "Undo", keys: "mod+z" },
  Command { id: :redo, label: "Redo", keys: "mod+shift+z" },
  Command { id: :redo, label: "Redo", keys: "mod+y" },
  Command { id: :let_go, label: "Put the bin back", keys: "escape" },
]

var listener = shortcuts.Listener()

// The browser doesn't act on a key that's one of these.
pub fn shortcut_of(key: KeyEvent) -> Shortcut? {
  // The listener would leave a field's keys to the browser, whose history isn't the cooler's.
  @listener.press(KeyEvent { ..key, in_text_field: false }, commands)
}
