// The keyboard. The same list runs the keys and fills the help sheet.
import widgets/shortcuts { Command }
import ./game
import ./hint
import ./rules/grid { Heading }
import ./rules/nets { Net }

pub type Shortcut = aim(Heading) | next_shape | browse(Int) | turn | flip | move | undo | hint

pub const commands: List<Command<Shortcut>> = [
  Command { id: :aim(:north), label: "Aim up", keys: "up" },
  Command { id: :aim(:south), label: "Aim down", keys: "down" },
  Command { id: :aim(:west), label: "Aim left", keys: "left" },
  Command { id: :aim(:east), label: "Aim right", keys: "right" },
  Command { id: :next_shape, label: "Next shape", keys: "s" },
  Command { id: :browse(1), label: "Next choice", keys: "n" },
  Command { id: :browse(-1), label: "Previous choice", keys: "p" },
  Command { id: :turn, label: "Turn", keys: "t" },
  Command { id: :flip, label: "Flip", keys: "f" },
  Command { id: :move, label: "Unfold, or fold up", keys: "u" },
  Command { id: :undo, label: "Undo", keys: "z" },
  Command { id: :hint, label: "Hint", keys: "h" },
]

var listener = shortcuts.Listener()

pub fn press(event: KeyEvent) {
  shortcut = @listener.press(event, commands) else return
  match shortcut {
    :aim(heading) => game.aim_at(game.plan.aim.step(heading))
    :next_shape => game.pick(Net.all[(Int(game.plan.layout.net) + 1) % Net.all.size])
    :browse(step) => game.browse(step)
    :turn => game.lay(game.plan.layout.turned())
    :flip => game.lay(game.plan.layout.flipped())
    :move => game.make_move()
    :undo => game.take_back()
    :hint => hint.ask()
  }
}
