// The maker's keyboard. The same list runs the keys and fills the help sheet.
import widgets/shortcuts { Command }
import ../rules/grid { Heading }
import ./tools { Tool }

pub type Shortcut = go(Heading) | pick(Tool) | remove | undo

pub const commands: List<Command<Shortcut>> = [
  Command { id: :go(:north), label: "Square above", keys: "up" },
  Command { id: :go(:south), label: "Square below", keys: "down" },
  Command { id: :go(:west), label: "Square to the left", keys: "left" },
  Command { id: :go(:east), label: "Square to the right", keys: "right" },
  Command { id: :pick(:select), label: "Select tool", keys: "s" },
  Command { id: :pick(:pin), label: "Pin tool", keys: "p" },
  Command { id: :pick(:eraser), label: "Eraser tool", keys: "e" },
  Command { id: :pick(:stamp), label: "Stamp tool", keys: "t" },
  Command { id: :pick(:cube), label: "Cube tool", keys: "c" },
  Command { id: :pick(:envelope), label: "Envelope tool", keys: "v" },
  Command { id: :pick(:remove), label: "Remove tool", keys: "r" },
  Command { id: :remove, label: "Clear the square", keys: "delete" },
  Command { id: :undo, label: "Undo the change", keys: "z" },
]

var listener = shortcuts.Listener()

// The mat takes the focus, so that Enter and Space go to its square and not to a button.
pub fn press(event: KeyEvent) {
  shortcut = @listener.press(event, commands) else return
  Window.focus("mat")
  match shortcut {
    :go(heading) => tools.point_at(tools.cursor.step(heading))
    :pick(tool) => tools.pick(tool)
    :remove => tools.remove(tools.cursor)
    :undo => tools.take_back()
  }
}
