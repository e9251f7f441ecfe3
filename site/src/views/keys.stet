// The page's keyboard shortcuts: what each does, and where it works. Keys that belong to one view
// are in its own file, as are the arrows in either track and Space in the big beat.
import page
import widgets/shortcuts { Command }
import ../state/library
import ../state/player
import ../state/selection

pub type Shortcut = toggle_play | rewind | loop_selection | duplicate | delete | undo | redo

// These act on the selection, so they work only while the focus is in a `BarsPanel`.
fn Shortcut.changes_bars(self) -> Bool { self is :duplicate | :delete }

pub const commands: List<Command<Shortcut>> = [
  Command { id: :toggle_play, label: "Play or pause", keys: "space" },
  Command { id: :rewind, label: "Back to the start", keys: "0" },
  Command { id: :loop_selection, label: "Loop the selected bars", keys: "l" },
  Command { id: :duplicate, label: "Duplicate them", keys: "d" },
  Command { id: :delete, label: "Delete them", keys: "delete" },
  Command { id: :undo, label: "Undo", keys: "mod+z" },
  Command { id: :redo, label: "Redo", keys: "mod+shift+z" },
]

var listener = shortcuts.Listener()

// The page passes on every key that it hears.
pub fn press(key: KeyEvent) {
  // Space is the only key that ticks a checkbox, and a menu finds its items by their letters.
  if key.key == " " and page.exists("[type=checkbox]:focus") { return }
  if page.exists("[role=menu]") { return }
  is_at_bars = page.exists("[data-edits-bars]:focus-within")
  offered = commands.filter(command => is_at_bars or not command.id.changes_bars())
  if @listener.press(key, offered) is some(shortcut) and not key.repeat { run(shortcut) }
}

fn run(shortcut: Shortcut) {
  match shortcut {
    :toggle_play => player.toggle()
    :rewind => player.rewind()
    :loop_selection => selection.loop_it()
    :duplicate => selection.duplicate()
    :delete => selection.delete()
    :undo => library.step_back()
    :redo => library.step_forward()
  }
}

// A panel where she works on the selected bars. Its `tabindex` lets a press on any part of it, such
// as its heading, put the focus there, and doesn't make it a stop for Tab.
pub view BarsPanel(children: view(), ...section) {
  <section data-edits-bars="" tabindex="-1" ...>children()</section>
}
