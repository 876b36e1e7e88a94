// What the pointer does on the mat: aiming, sliding the planned net, and choosing a flap.
import ./game
import ./picture/space { lying_on }
import ./rules/desk { name_of }
import ./rules/grid { Cell }
import ./rules/nets { Layout }

// The net was `grabbed` on the square `from`, and the drag has so far slid it to `latest`.
data Drag { from: Cell, grabbed: Layout, latest: Layout }

var drag: Drag? = none

task let_go {
  loop {
    await Window.wait_for(["pointerup", "pointercancel", "blur"])
    @drag = none
  }
}

fn press(cell: Cell) {
  layout = game.plan.layout
  if game.phase == :planning and layout.cells(game.journey.cube.cell).has(cell) {
    @drag = Drag { from: cell, grabbed: layout, latest: layout }
  }
}

// A key may have changed the plan during a drag, and the drag mustn't change it back.
fn enter(cell: Cell) {
  if game.phase == :open {
    game.aim_at(cell)
  } else if @drag is some(drag) and drag.latest == game.plan.layout {
    latest = drag.grabbed.slid(cell.minus(drag.from))
    game.lay(latest)
    @drag = Drag { ..drag, latest }
  }
}

fn click(cell: Cell) {
  game.aim_at(cell)
  if game.phase == :open { game.close_around(cell) }
}

pub view Target(cell: Cell) {
  <Square
    cell={cell}
    on.pointerdown={if event.button == 0 { press(cell) }}
    on.pointerenter={enter(cell)}
    on.click={click(cell)}
  />
}

// An invisible square that takes the pointer, over whatever is drawn there. The arrow keys do the
// same job for the keyboard.
pub view Square(cell: Cell, ...path) {
  <path
    class="target"
    role="presentation"
    data-cell={name_of(cell)}
    d="M-50-50H50V50H-50Z"
    transform={lying_on(cell)}
    ...
  />
}
