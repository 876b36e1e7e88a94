// The eleven shapes to pick from.
import ./game
import ./rules/desk { name_of }
import ./rules/nets { Net }

pub view Tray() {
  is_planning = game.phase == :planning
  goal = if game.plan.aim == game.journey.cube.cell {
    "unfold here"
  } else {
    "cover {name_of(game.plan.aim)}"
  }

  <section class="tray" aria-label="Shapes">
    for net in Net.all {
      ways = game.ways.count(layout => layout.net == net)
      <button
        class="plain"
        class.no-way={is_planning and ways == 0}
        aria-label={net.title}
        aria-description={if is_planning { "{ways.with_noun("way", "ways")} to {goal}" }}
        aria-pressed={game.phase != :delivered and game.plan.layout.net == net}
        disabled={not is_planning}
        on.click={game.pick(net)}
      >
        <NetIcon net={net}/>
        <b>{net.title}</b>
        <small>
          if is_planning { {ways.with_noun("way", "ways")} }
        </small>
      </button>
    }
  </section>
}

pub view NetIcon(net: Net) {
  cells = net.cells()
  width = (cells.map(cell => cell.x).max() else 0) + 1
  height = (cells.map(cell => cell.y).max() else 0) + 1

  <svg class="net" viewBox="{width * 5 - 26} {height * 5 - 16} 52 32" aria-hidden="true">
    for cell in cells key cell {
      <rect x={cell.x * 10} y={cell.y * 10} width="10" height="10"/>
    }
  </svg>
}
