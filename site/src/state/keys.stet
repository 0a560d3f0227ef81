// The keyboard shortcuts.
import widgets/shortcuts { Command }
import ./changes
import ./playback

type Shortcut = play | previous | next | undo | redo

const commands: List<Command<Shortcut>> = [
  Command { id: Shortcut.play, label: "Play or pause", keys: "p" },
  Command { id: Shortcut.previous, label: "Previous succession", keys: "[" },
  Command { id: Shortcut.next, label: "Next succession", keys: "]" },
  Command { id: Shortcut.undo, label: "Undo", keys: "mod+z" },
  Command { id: Shortcut.redo, label: "Redo", keys: "mod+shift+z" },
]

var listener = shortcuts.Listener()

pub fn press(key: KeyEvent) {
  shortcut = @listener.press(key, commands) else return
  match shortcut {
    :play => playback.toggle()
    :previous => playback.skip_back()
    :next => playback.skip_ahead()
    :undo => changes.undo()
    :redo => changes.redo()
  }
}
