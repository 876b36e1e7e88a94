// The twelve desks. `Desk.read` explains the drawings.
import ./desk { Desk }

// `par` is the fewest foldings that deliver the cube.
pub data Level { title: Text, note: Text, par: Int, drawing: Text }

pub fn Level.desk(self) -> Desk { Desk.read(@drawing) }

pub fn Level.stars_for(self, foldings: Int) -> Int {
  if foldings <= @par { 3 } else if foldings <= @par + 2 { 2 } else { 1 }
}

pub const levels: List<Level> = [
  Level {
    title: "First Post",
    note: "This cube can't roll. Open it flat, then close it around a square that's nearer the envelope.",
    par: 2,
    drawing: """
      .  .  *  .  .  .  .  .
      .  .  .  .  .  .  .  .
      .  .  .  .  .  .  .  .
      .  C  .  .  .  =  .  E
      .  .  *  .  .  *  *  .
      """,
  },
  Level {
    title: "Postage Due",
    note: "A stamp sticks to the first flap that lands on it. This one has to go on the violet face.",
    par: 1,
    drawing: """
      .  .  .  .  .  *
      .  .  .  .  .  .
      .  .  v^ .  .  .
      .  C  .  .  E  .
      .  *  .  .  .  .
      """,
  },
  Level {
    title: "Pincushion",
    note: "No flap may cover a pin, and only a few shapes will thread these gaps.",
    par: 3,
    drawing: """
      *  .  .  .  *  .  .  .  .
      *  .  *  .  .  *  .  .  E
      .  C  .  *  .  .  .  .  .
      .  .  *  *  .  .  *  .  .
      .  .  *  .  .  *  .  .  .
      *  .  .  .  .  .  .  .  .
      """,
  },
  Level {
    title: "Elbow Room",
    note: "A flap shoves erasers the way that it opens, but it can't shove one into a pin.",
    par: 3,
    drawing: """
      .  .  .  .  .  .  .  .
      .  C  =  .  *  =  .  .
      .  .  *  *  .  *  E  .
      .  .  *  .  =  =  .  .
      .  .  .  .  .  .  .  .
      """,
  },
  Level {
    title: "Second Class",
    note: "Where you close decides which colors can reach the next stamp.",
    par: 2,
    drawing: """
      .  .  .  .  .  .  .  .
      .  .  .  .  .  .  .  .
      .  .  .  .  *  .  .  .
      *  .  *  .  .  .  *  .
      *  C  .  =  o^ .  E  .
      .  .  .  .  .  *  .  r^
      """,
  },
  Level {
    title: "This Way Up",
    note: "A stamp with an arrow has to go on upright, lined up with the outline on its face.",
    par: 2,
    drawing: """
      .  .  .  .  .  *  .  .
      .  .  .  .  .  *  *  .
      .  C  =  .  .  *  .  .
      *  .  .  .  Y< .  .  .
      .  .  .  .  .  .  E  .
      .  *  .  .  .  .  .  .
      """,
  },
  Level {
    title: "Rubbed the Wrong Way",
    note: "An eraser that jams from one side may slide from another.",
    par: 3,
    drawing: """
      .  .  .  .  .  .  .  .  E
      .  .  .  .  .  *  .  =  .
      .  C  .  .  *  .  =  *  .
      .  *  .  .  .  =  .  r^ .
      *  =  .  *  .  *  *  .  .
      .  *  .  .  *  .  .  .  .
      """,
  },
  Level {
    title: "The Collector",
    note: "Three stamps want three different faces, and the envelope is tucked in behind them.",
    par: 3,
    drawing: """
      .  .  .  .  .  .  *  .  .
      .  C  .  .  *  .  .  .  *
      .  .  =  b^ .  .  .  =  *
      .  .  .  .  *  .  g^ E  *
      *  .  .  o^ .  .  .  .  .
      .  .  .  .  *  .  .  .  .
      """,
  },
  Level {
    title: "By Royal Mail",
    note: "The palace is particular. Both stamps go on upright.",
    par: 3,
    drawing: """
      .  .  .  .  .  .  .  .  .
      .  C  .  *  .  V> =  .  E
      *  Yv *  =  *  .  .  .  .
      .  .  .  .  .  *  .  *  .
      .  .  .  .  *  .  *  .  .
      .  .  .  .  .  .  .  .  *
      """,
  },
  Level {
    title: "Dead Letter Office",
    note: "Erasers stay where you shove them, so mind what you wall in.",
    par: 4,
    drawing: """
      .  *  .  .  .  *  .  *  .
      .  .  .  .  .  .  *  .  .
      .  *  .  *  .  .  *  g^ .
      .  .  *  *  *  *  =  =  y^
      .  C  =  .  .  =  .  E  .
      .  .  .  *  .  .  .  .  .
      """,
  },
  Level {
    title: "Air Mail",
    note: "Three upright stamps lie along the far side of the desk.",
    par: 4,
    drawing: """
      .  R< .  .  .  .  .  .  .  .
      .  =  .  .  .  .  .  B^ .  .
      .  .  =  *  *  *  V< .  E  .
      .  C  *  *  .  .  .  *  .  .
      .  .  .  .  *  =  .  *  *  *
      .  *  *  .  *  .  .  .  *  .
      .  .  *  .  .  .  .  .  .  .
      """,
  },
  Level {
    title: "Round the World",
    note: "There's a stamp for every face. Bon voyage!",
    par: 4,
    drawing: """
      .  .  o^ .  *  .  *  .  .  .
      .  *  .  *  *  *  g^ .  *  .
      .  y^ .  .  =  .  .  v^ .  E
      *  .  B< *  .  .  .  .  R< .
      .  .  .  *  .  =  .  .  .  .
      .  C  *  *  *  .  .  .  .  .
      .  .  .  .  .  .  .  *  *  .
      """,
  },
]

const all_are_tidy: Bool = levels.all(level => level.desk().is_tidy())

// The build works this out, so a slip in a drawing can't reach a player as a panic.
pub proof fn every_desk_is_tidy() { claim all_are_tidy }
