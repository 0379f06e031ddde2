// The keyboard's shortcuts.
import widgets/shortcuts { Command }
import ./mapping
import ./navigation { Mode }
import ./rules/tools { Tool }

pub type Action = show(Mode) | choose(Tool) | mark_next | undo | redo | cancel

pub const commands: List<Command<Action>> = [
  Command { id: :show(:trace), label: "Trace", keys: "1" },
  Command { id: :show(:map), label: "Map", keys: "2" },
  Command { id: :show(:cutaway), label: "Cutaway", keys: "3" },
  Command { id: :choose(:passage), label: "Draw passages", keys: "d" },
  Command { id: :choose(:move), label: "Move chambers", keys: "m" },
  Command { id: :choose(:pool), label: "Flood or drain pools", keys: "p" },
  Command { id: :choose(:erase), label: "Erase", keys: "e" },
  Command { id: :mark_next, label: "Mark the next passage to erase", keys: "n" },
  Command { id: :undo, label: "Undo", keys: "mod+z" },
  Command { id: :redo, label: "Redo", keys: "mod+shift+z" },
  Command { id: :cancel, label: "Stop drawing", keys: "escape" },
]

var listener = shortcuts.Listener()

// The map is only edited while it can be seen.
live available = commands.filter(it => it.id is :show(_) or navigation.mode == :map)

pub fn press(key: KeyEvent) {
  chosen = @listener.press(key, @available) else return
  match chosen {
    :show(mode) => navigation.show(mode)
    :choose(tool) => mapping.choose(tool)
    :mark_next => mapping.mark_next_passage()
    :undo => mapping.undo_edit()
    :redo => mapping.redo_edit()
    :cancel => mapping.cancel()
  }
}
