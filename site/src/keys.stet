// The keyboard's shortcuts.
import widgets/shortcuts { Command }
import ./game
import ./playback

pub type Shortcut = play | step_back | step_forward | rewind | skip | undo | redo

pub const commands = [
  Command { id: Shortcut.play, label: "Play or pause", keys: "p" },
  Command { id: Shortcut.step_back, label: "Step back", keys: "j" },
  Command { id: Shortcut.step_forward, label: "Step forward", keys: "k" },
  Command { id: Shortcut.rewind, label: "Back to the start", keys: "s" },
  Command { id: Shortcut.skip, label: "Skip to the end", keys: "e" },
  Command { id: Shortcut.undo, label: "Undo", keys: "mod+z" },
  Command { id: Shortcut.redo, label: "Redo", keys: "mod+shift+z" },
]

var listener = shortcuts.Listener()

pub fn press(event: KeyEvent) {
  shortcut = @listener.press(event, commands) else return
  match shortcut {
    :play => playback.toggle()
    :step_back => playback.seek(playback.tick - 1)
    :step_forward => playback.seek(playback.tick + 1)
    :rewind => playback.seek(0)
    :skip => playback.skip_to_end()
    :undo => game.undo_edit()
    :redo => game.redo_edit()
  }
}
