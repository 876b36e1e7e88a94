// The cutting mat, and the odds and ends around it that play no part.
import ../rules/desk { Desk, column_name }
import ./space { Plate, Point }

// The part of the picture that holds this desk, as an SVG viewBox.
pub fn view_box(desk: Desk) -> Text {
  (east, south) = (F64(desk.width), F64(desk.height))
  left = Point { x: -1.1, y: south }.screen_x()
  right = Point { x: east + 0.1, y: -1.0 }.screen_x()
  top = Point { x: -1.0, y: -1.3 }.screen_y()
  bottom = Point { x: east, y: south }.screen_y()
  [left, top, right - left, bottom - top].map(number => number.to_fixed(0)).join(" ")
}

pub view Scenery(desk: Desk) {
  (width, height) = (desk.width * 100, desk.height * 100)

  <g transform={Plate { center: Point { x: -0.5, y: -0.5 } }.transform()} aria-hidden="true">
    <g transform="translate(-150 {height / 2 - 90}) rotate(-24)"><Postcard/></g>
    <g transform="translate({width - 70} -165)"><CoffeeRing/></g>
    <g transform="translate({width - 590} -84) rotate(-4)"><Pencil/></g>
    <g transform="translate(-20 {height + 74}) rotate(2)"><Ruler/></g>
    <g transform="translate({width + 105} {height - 130}) rotate(25)"><PaperClip/></g>
    <g transform="translate({width + 150} {height - 40}) rotate(-50)"><PaperClip/></g>
    <Mat desk={desk}/>
  </g>
}

view Mat(desk: Desk) {
  (width, height) = (desk.width * 100, desk.height * 100)

  <rect fill="#3a200c55" x="-38" y="-34" width={width + 86} height={height + 86} rx="28"/>
  <rect fill="#143738" x="-40" y="-35" width={width + 82} height={height + 80} rx="24"/>
  <rect fill="#27585a" x="-40" y="-40" width={width + 80} height={height + 80} rx="24"/>
  <rect class="border" width={width} height={height}/>
  for x in 0..desk.width {
    <path class="line" d="M{x * 100} 0v{height}"/>
    <text x={x * 100 + 50} y="-12">{column_name(x)}</text>
  }
  for y in 0..desk.height {
    <path class="line" d="M0 {y * 100}h{width}"/>
    <text x="-20" y={y * 100 + 58}>{y + 1}</text>
  }
}

view Postcard() {
  <rect fill="#3a200c33" x="-96" y="-135" width="260" height="280"/>
  <rect fill="#f6ecd5" x="-100" y="-140" width="260" height="280"/>
  for line in 0..6 {
    <path
      class="handwriting"
      d="M-76 {line * 38 - 96}q5-16 9 0{"t9 0".repeat(5 + line % 3 * 2)}m14 0q4-12 8 0{"t8 0".repeat(9)}"
    />
  }
}

view CoffeeRing() {
  <circle class="coffee" r="72" stroke-width="8" stroke-dasharray="300 24 90 40"/>
  <circle class="coffee" cx="14" cy="8" r="72" stroke-width="3" stroke-dasharray="180 90"/>
}

view Pencil() {
  <path fill="#3a200c44" d="M4 8 50-4H424V22H50Z"/>
  <path fill="#f3dcb2" d="M0 0 46-14V14Z"/>
  <path fill="#333" d="M0 0 15-5V5Z"/>
  <path fill="#f2b52c" d="M46-14H370V14H46Z"/>
  <path fill="#cf8e15" d="M46 5H370V14H46Z"/>
  <rect fill="#e88f90" x="380" y="-14" width="42" height="28" rx="8"/>
  <path fill="#bcc1c4" d="M366-14H396V14H366Z"/>
}

view Ruler() {
  <rect fill="#3a200c44" x="4" y="7" width="440" height="62" rx="4"/>
  <rect fill="#f0dcae" width="440" height="62" rx="4"/>
  <path
    stroke="#6b4a22"
    stroke-width="2"
    d="M20 0{"v26m20-26v13m20-13v13m20-13v13m20-13v13m20-13".repeat(4)}v26"
  />
}

view PaperClip() {
  <path class="wire" d="M6-22V22a7 7 0 0 1-14 0V-30a11 11 0 0 1 22 0V28a15 15 0 0 1-30 0V-18"/>
}
