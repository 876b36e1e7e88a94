// A desk to play, and the twelve that come with the game. `Desk.read` explains the drawings.
import ./design { Design }
import ./desk { Desk }
import ./link

// A desk that a player has made keeps its id through every edit. A trial is of a draft.
pub type Source = drawn(Text) | made(id: Text, design: Design) | trial(Design)

// `par` is the fewest foldings that deliver the cube.
pub data Level { title: Text, note: Text, par: Int, source: Source }

pub fn Level.desk(self) -> Desk {
  match @source {
    :drawn(drawing) => Desk.read(drawing)
    :made(_, design) | :trial(design) => design.desk()
  }
}

pub fn Level.design(self) -> Design {
  if @source is :made(_, design) | :trial(design) { design } else { Design.of(@desk()) }
}

// Its place among the twelve, from 1.
pub fn Level.number(self) -> Int? { (try levels.find(self)) + 1 }

pub fn Level.id(self) -> Text? {
  if @source is :made(id, _) { id } else { none }
}

pub fn Level.is_trial(self) -> Bool { @source is :trial(_) }

// What its journey and its best result are kept under. A tab may still be playing a design that
// another has replaced, so the key has the design in it.
pub fn Level.key(self) -> Text {
  match @source {
    :drawn(_) => @title
    :made(id, design) => "{id}/{link.written_design(design)}"
    :trial(_) => "trial"  // Nothing is ever kept under this.
  }
}

pub fn Level.stars_for(self, foldings: Int) -> Int {
  if foldings <= @par { 3 } else if foldings <= @par + 2 { 2 } else { 1 }
}

pub const levels: List<Level> = [
  Level {
    title: "First Post",
    note: "This cube can't roll. Open it flat, then close it around a square that's nearer the envelope.",
    par: 2,
    source: :drawn("""
      .  .  *  .  .  .  .  .
      .  .  .  .  .  .  .  .
      .  .  .  .  .  .  .  .
      .  C  .  .  .  =  .  E
      .  .  *  .  .  *  *  .
      """),
  },
  Level {
    title: "Postage Due",
    note: "A stamp sticks to the first flap that lands on it. This one has to go on the violet face.",
    par: 1,
    source: :drawn("""
      .  .  .  .  .  *
      .  .  .  .  .  .
      .  .  v^ .  .  .
      .  C  .  .  E  .
      .  *  .  .  .  .
      """),
  },
  Level {
    title: "Pincushion",
    note: "No flap may cover a pin, and only a few shapes will thread these gaps.",
    par: 3,
    source: :drawn("""
      *  .  .  .  *  .  .  .  .
      *  .  *  .  .  *  .  .  E
      .  C  .  *  .  .  .  .  .
      .  .  *  *  .  .  *  .  .
      .  .  *  .  .  *  .  .  .
      *  .  .  .  .  .  .  .  .
      """),
  },
  Level {
    title: "Elbow Room",
    note: "A flap shoves erasers the way that it opens, but it can't shove one into a pin.",
    par: 3,
    source: :drawn("""
      .  .  .  .  .  .  .  .
      .  C  =  .  *  =  .  .
      .  .  *  *  .  *  E  .
      .  .  *  .  =  =  .  .
      .  .  .  .  .  .  .  .
      """),
  },
  Level {
    title: "Second Class",
    note: "Where you close decides which colors can reach the next stamp.",
    par: 2,
    source: :drawn("""
      .  .  .  .  .  .  .  .
      .  .  .  .  .  .  .  .
      .  .  .  .  *  .  .  .
      *  .  *  .  .  .  *  .
      *  C  .  =  o^ .  E  .
      .  .  .  .  .  *  .  r^
      """),
  },
  Level {
    title: "This Way Up",
    note: "A stamp with an arrow has to go on upright, lined up with the outline on its face.",
    par: 2,
    source: :drawn("""
      .  .  .  .  .  *  .  .
      .  .  .  .  .  *  *  .
      .  C  =  .  .  *  .  .
      *  .  .  .  Y< .  .  .
      .  .  .  .  .  .  E  .
      .  *  .  .  .  .  .  .
      """),
  },
  Level {
    title: "Rubbed the Wrong Way",
    note: "An eraser that jams from one side may slide from another.",
    par: 3,
    source: :drawn("""
      .  .  .  .  .  .  .  .  E
      .  .  .  .  .  *  .  =  .
      .  C  .  .  *  .  =  *  .
      .  *  .  .  .  =  .  r^ .
      *  =  .  *  .  *  *  .  .
      .  *  .  .  *  .  .  .  .
      """),
  },
  Level {
    title: "The Collector",
    note: "Three stamps want three different faces, and the envelope is tucked in behind them.",
    par: 3,
    source: :drawn("""
      .  .  .  .  .  .  *  .  .
      .  C  .  .  *  .  .  .  *
      .  .  =  b^ .  .  .  =  *
      .  .  .  .  *  .  g^ E  *
      *  .  .  o^ .  .  .  .  .
      .  .  .  .  *  .  .  .  .
      """),
  },
  Level {
    title: "By Royal Mail",
    note: "The palace is particular. Both stamps go on upright.",
    par: 3,
    source: :drawn("""
      .  .  .  .  .  .  .  .  .
      .  C  .  *  .  V> =  .  E
      *  Yv *  =  *  .  .  .  .
      .  .  .  .  .  *  .  *  .
      .  .  .  .  *  .  *  .  .
      .  .  .  .  .  .  .  .  *
      """),
  },
  Level {
    title: "Dead Letter Office",
    note: "Erasers stay where you shove them, so mind what you wall in.",
    par: 4,
    source: :drawn("""
      .  *  .  .  .  *  .  *  .
      .  .  .  .  .  .  *  .  .
      .  *  .  *  .  .  *  g^ .
      .  .  *  *  *  *  =  =  y^
      .  C  =  .  .  =  .  E  .
      .  .  .  *  .  .  .  .  .
      """),
  },
  Level {
    title: "Air Mail",
    note: "Three upright stamps lie along the far side of the desk.",
    par: 4,
    source: :drawn("""
      .  R< .  .  .  .  .  .  .  .
      .  =  .  .  .  .  .  B^ .  .
      .  .  =  *  *  *  V< .  E  .
      .  C  *  *  .  .  .  *  .  .
      .  .  .  .  *  =  .  *  *  *
      .  *  *  .  *  .  .  .  *  .
      .  .  *  .  .  .  .  .  .  .
      """),
  },
  Level {
    title: "Round the World",
    note: "There's a stamp for every face. Bon voyage!",
    par: 4,
    source: :drawn("""
      .  .  o^ .  *  .  *  .  .  .
      .  *  .  *  *  *  g^ .  *  .
      .  y^ .  .  =  .  .  v^ .  E
      *  .  B< *  .  .  .  .  R< .
      .  .  .  *  .  =  .  .  .  .
      .  C  *  *  *  .  .  .  .  .
      .  .  .  .  .  .  .  *  *  .
      """),
  },
]

const all_are_tidy: Bool = levels.all(level => level.desk().is_tidy())

// The build works this out, so a slip in a drawing can't reach a player as a panic.
pub proof fn every_desk_is_tidy() { claim all_are_tidy }

// No two desks that players have made share a key, unless they're one desk with one design.
pub proof fn a_key_belongs_to_one_desk_and_design(a: Level, b: Level) {
  require a.source is :made(_, _) and b.source is :made(_, _)
  claim (a.key() == b.key()) == (a.source == b.source)
}
