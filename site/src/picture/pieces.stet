// Draws a frame.
import ../rules/desk { name_of }
import ../rules/grid { Cell }
import ../rules/stamps { Stamp }
import ./clutter { Eraser, Pin }
import ./folding { Panel }
import ./frame { Frame }
import ./print { FacePrint, StampPrint, degrees, degrees_toward }
import ./space { lying_on }

pub view LooseStamps(stamps: [Stamp]) {
  for stamp in stamps if stamp.stuck is none key stamp.cell {
    <g class="loose" data-cell={name_of(stamp.cell)} transform={lying_on(stamp.cell)}>
      <StampPrint stamp={stamp} turn={degrees(stamp.heading)}/>
    </g>
  }
}

pub view Pieces(frame: Frame, pin_in_the_way: Cell?, is_see_through: Bool) {
  <g class="shadows">
    for panel in frame.panels key panel.square.face() { <polygon points={panel.plate.shadow()}/> }
  </g>
  <g class="pieces" class.see-through={is_see_through}>
    for piece in frame.in_painting_order() {
      match piece.kind {
        :paper(panel) => <Paper panel={panel} stamps={frame.stamps}/>
        :eraser(index) => {
          at = frame.erasers[index]
          <g class.on-stamp={frame.has_loose_stamp(at)}>
            <Eraser at={at} twist={F64(index % 3) * 0.11 - 0.06}/>
          </g>
        }
        :pin(cell) => <Pin cell={cell} is_in_the_way={pin_in_the_way == cell}/>
      }
    }
  </g>
}

// The paper is thin, so its print and its stamps show through to the inside.
pub view Paper(panel: Panel, stamps: [Stamp]) {
  square = panel.square

  <g
    class="paper face-{square.face().name}"
    class.inside={not panel.plate.shows_outside()}
    transform={panel.plate.transform()}
  >
    <path class="leaf" d="M-50-50H50V50H-50Z"/>
    <FacePrint pose={square.pose}/>
    for stamp in stamps key stamp.cell {
      if stamp.stuck is some(stuck) and stuck.face == square.face() {
        <StampPrint stamp={stamp} turn={degrees_toward(stuck.top, square.pose)}/>
      }
    }
    <path fill="#1d1430" opacity={(panel.plate.shade() * 0.42).to_fixed(2)} d="M-50-50H50V50H-50Z"/>
  </g>
}
