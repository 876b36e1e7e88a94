// Small pictures of single things, for How to play and the maker's tools.
import ../rules/cube { Cube }
import ../rules/grid { origin }
import ./folding { tumbling }
import ./pieces { Paper }

pub view Figure(children: view()) {
  <svg viewBox="-58 -58 116 100" aria-hidden="true">children()</svg>
}

pub view CubeFigure() {
  <svg viewBox="-85 -85 170 170" aria-hidden="true">
    for panel in tumbling(Cube { cell: origin }, 0.0) key panel.square.face() {
      <Paper panel={panel} stamps={[]}/>
    }
  </svg>
}
