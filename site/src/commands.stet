// The keyboard shortcuts that work anywhere on the page.
import widgets/shortcuts { Command, Listener }
import ./mode

pub type Action = play | undo | redo | remove | cancel | help

pub const listed: List<Command<Action>> = [
  Command { id: :play, label: "Let the toads go, or pause", keys: "g" },
  Command { id: :undo, label: "Undo", keys: "mod+z" },
  Command { id: :redo, label: "Redo", keys: "mod+shift+z" },
  Command { id: :remove, label: "Remove the picked piece", keys: "delete" },
  Command { id: :cancel, label: "Cancel a drag", keys: "escape" },
  Command { id: :help, label: "How to play", keys: "?" },
]

// The key that a Mac calls Delete is Backspace.
const unlisted: List<Command<Action>> = [
  Command { id: :remove, label: "Remove", keys: "backspace" },
]

var listener = Listener()
pub var is_help_open = false

pub fn key_down(event: KeyEvent) {
  if @listener.press(event, listed + unlisted) is some(chosen) { run(chosen) }
}

pub fn run(chosen: Action) {
  match chosen {
    :play => mode.send(:play)
    :undo => mode.send(:undo)
    :redo => mode.send(:redo)
    :remove => mode.send(:remove)
    :cancel => mode.send(:let_go)
    :help => @is_help_open = true
  }
}

pub fn close_help() { @is_help_open = false }
