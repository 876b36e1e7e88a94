// The things that share the mat with the cube.
import ../rules/desk { name_of }
import ../rules/grid { Cell }
import ./space { Plate, Point, center_of, lying_on }

pub view Pin(cell: Cell, is_in_the_way: Bool = false) {
  <g class="pin" data-cell={name_of(cell)} transform="translate({center_of(cell).on_screen()})">
    <path class="shadow" d="M-2 13 8 2C0-12 22-14 30-24C46-30 54-16 42-10C36-2 30 8 12 5Z"/>
    <g class="pin-body" class.in-the-way={is_in_the_way}>
      <path fill="#d9dee2" d="M-2.2-6H2.2L1 13H-1Z"/>
      <ellipse fill="#8f1d1d" cy="-8" rx="19" ry="12"/>
      <ellipse fill="#d53a30" cy="-12" rx="19" ry="12"/>
      <path fill="#ad2622" d="M-7-36H7L10-13Q0-5-10-13Z"/>
      <ellipse fill="#8f1d1d" cy="-34" rx="14" ry="9"/>
      <ellipse fill="#ea5445" cy="-38" rx="14" ry="9"/>
      <ellipse fill="#fff8" cx="-5" cy="-40" rx="5" ry="2.5"/>
    </g>
  </g>
}

const eraser_height = 0.3

// Each eraser sits a little askew, by `twist` radians.
pub view Eraser(at: Point, twist: F64) {
  long = Point { x: twist.cos(), y: twist.sin() } * 0.8
  short = Point { x: -twist.sin(), y: twist.cos() } * 0.54
  down = Point { z: -eraser_height }
  top = Plate { center: at - down, east: long, south: short }
  front = Plate { center: at + (short - down) / 2.0, east: long, south: down }
  end = Plate { center: at + (long - down) / 2.0, east: short, south: down }

  <g class="eraser" data-at="{at.x.to_fixed(1)} {at.y.to_fixed(1)}">
    <polygon class="shadow" points={top.shadow()}/>
    <g transform={end.transform()}><path fill="#b9757a" d="M-50-50H50V50H-50Z"/></g>
    <g transform={front.transform()}>
      <path fill="#dd9497" d="M-50-50H50V50H-50Z"/>
      <path fill="#d6cfbf" d="M-50-50H14V50H-50Z"/>
      <path fill="#2c4678" d="M-50-14H14V14H-50Z"/>
    </g>
    <g transform={top.transform()}>
      <path fill="#f8b7b6" d="M-50-50H50V50H-50Z"/>
      <path fill="#f7f2e4" d="M-50-50H14V50H-50Z"/>
      <path fill="#38589a" d="M-50-28H14V28H-50Z"/>
      <path stroke="#f7f2e4" stroke-width="7" d="M-40-8H4M-40 9H-12"/>
    </g>
  </g>
}

pub view Envelope(cell: Cell, is_sealed: Bool = false) {
  <g class="envelope" class.sealed={is_sealed} data-cell={name_of(cell)} transform={lying_on(cell)}>
    <rect class="shadow" x="-43" y="-19" width="94" height="66" rx="4"/>
    <rect fill="#fffaf0" x="-47" y="-22" width="94" height="66" rx="3"/>
    <rect class="airmail" stroke="#d53a30" x="-44" y="-19" width="88" height="60"/>
    <rect
      class="airmail"
      stroke="#38589a"
      stroke-dashoffset="14"
      x="-44"
      y="-19"
      width="88"
      height="60"
    />
    <path fill="#b9a57e" d="M-47-22 0 16 47-22Z"/>
    <path class="lid" fill="#f1e6cd" stroke="#b9a57e" d="M-47-22 0-54 47-22Z"/>
    if is_sealed {
      <circle class="wax" fill="#b5221f" stroke="#861614" stroke-width="3" cy="9" r="12"/>
    }
  </g>
}
