// A desk as it's laid out before the first folding.
import ./cube { Face }
import ./erasers { are_apart }
import ./grid { Cell, Heading }
import ./nets { Layout, layouts }
import ./stamps { Stamp }

pub data Desk {
  width: Int,
  height: Int,
  start: Cell,
  envelope: Cell,
  pins: List<Cell>,
  erasers: List<Cell>,
  stamps: List<Stamp>,
}

// Whether the cell is on the mat.
pub fn Desk.has(self, cell: Cell) -> Bool { 0 <= cell.x < @width and 0 <= cell.y < @height }

pub fn Desk.cells(self) -> List<Cell> {
  List.filled_by(@width * @height, index => Cell { x: index % @width, y: index / @width })
}

// The layouts that would stay on the mat and miss every pin, for a cube on this cell.
pub fn Desk.clear_layouts(self, from: Cell) -> List<Layout> {
  layouts.filter(layout => layout.cells(from).all(cell => @is_clear(cell)))
}

// Whether paper could lie on the cell.
pub fn Desk.is_clear(self, cell: Cell) -> Bool { @has(cell) and not @pins.has(cell) }

// Whether nothing starts out anywhere that it couldn't have been moved to.
pub fn Desk.is_tidy(self) -> Bool {
  @pins.all(pin => @has(pin))
    and @is_clear(@start)
    and @is_clear(@envelope)
    and @stamps.all(stamp => @is_clear(stamp.cell) and stamp.stuck is none)
    and are_apart([@start, @envelope] + @stamps.map(stamp => stamp.cell))
    and are_apart(@erasers)
    and @erasers.all(eraser => not @pins.has(eraser) and eraser != @start)
}

// Reads a drawing that's written in the source, with a word for each square:
//
//     .  empty     *  a pin     =  an eraser     C  the cube     E  the envelope
//
// A stamp is the first letter of its face's color, and then ^, >, v or < for where its top points.
// A capital letter asks for it to be stuck on upright.
pub fn Desk.read(drawing: Str) -> Desk {
  var words = List<(Cell, Str)>()
  for y, line in drawing.lines() {
    for x, word in line.words().list() { words.push((Cell { x, y }, word)) }
  }

  (last, _) = words.last() else panic("a desk has squares")
  Desk {
    width: last.x + 1,
    height: last.y + 1,
    start: cells_of(words, "C")[0],
    envelope: cells_of(words, "E")[0],
    pins: cells_of(words, "*"),
    erasers: cells_of(words, "="),
    stamps: words
      .filter(((_, word)) => word.size == 2)
      .map(((cell, word)) => read_stamp(cell, word)),
  }
}

fn cells_of(words: [(Cell, Str)], wanted: Str) -> List<Cell> {
  words.filter(((_, word)) => word == wanted).map(((cell, _)) => cell)
}

fn read_stamp(cell: Cell, word: Str) -> Stamp {
  initial = word.first_bytes(1).lower_ascii()
  Stamp {
    cell,
    heading: Heading.all["^>v<".bytes.find(word[1]) else panic("a stamp has a heading")],
    requested: Face.all.first_where(face => face.name.starts_with(initial))
      else panic("a stamp has a color"),
    must_be_upright: word[0] is 'A'..='Z',
  }
}

// The name that's printed along the mat's edges, such as C4.
pub fn name_of(cell: Cell) -> Text { "{column_name(cell.x)}{cell.y + 1}" }

// An eraser or a refused flap can be to the west of the mat, where the columns have no letters.
pub fn column_name(x: Int) -> Text {
  if 0 <= x < 26 { "{Char(u8(x) + 'A')}" } else { "?" }
}
