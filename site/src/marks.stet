// The marks on the mat that show what a move would do.
import ./game
import ./picture/folding { outside_of }
import ./picture/print { FacePrint }
import ./picture/space { Point, center_of, lying_on }
import ./rules/desk { name_of }
import ./rules/grid { Cell }
import ./rules/journey { Journey }
import ./rules/sheet { Sheet }

// These go beneath the stamps and the pieces.
pub view PlannedNet() {
  cube = game.journey.cube

  for cell in game.journey.desk.cells() if game.choices.reaches(cell) key cell {
    <circle class="dot" data-cell={name_of(cell)} r="5" transform={lying_on(cell)}/>
  }
  <g class="planned" class.refused={game.forecast is some(:refused(_))}>
    for flap in game.plan.layout.open(cube).flaps() key flap.face() {
      <g
        class="flap face-{flap.face().name}"
        data-cell={name_of(flap.cell)}
        transform={lying_on(flap.cell)}
      >
        <rect x="-48" y="-48" width="96" height="96" rx="3"/>
        <FacePrint pose={flap.pose}/>
      </g>
    }
  </g>
  if game.forecast is some(:opens(after)) { <EraserTracks after={after}/> }
  if game.plan.aim != cube.cell { <Sight cell={game.plan.aim}/> }
}

view EraserTracks(after: Journey) {
  for (was, now) in after.shoved_since(game.journey) key was {
    <path class="track" d="M{center_of(was).on_screen()} {center_of(now).on_screen()}"/>
    <rect
      class="landing"
      data-cell={name_of(now)}
      x="-40"
      y="-27"
      width="80"
      height="54"
      rx="6"
      transform={lying_on(now)}
    />
  }
}

pub view Sight(cell: Cell) {
  <path
    class="sight"
    d="M-49-24V-49H-24M24-49H49V-24M49 24V49H24M-24 49H-49V24"
    transform={lying_on(cell)}
  />
}

// A tick or a cross over each stamp that the unfolding would pick up.
pub view StampVerdicts(after: Journey) {
  for stamp in after.picked_since(game.journey) key stamp.cell {
    corner = center_of(stamp.cell) + Point { x: 0.34, y: -0.34 }
    <g class="verdict" class.wrong={stamp.is_spoiled()} transform="translate({corner.on_screen()})">
      <circle r="15"/>
      <path d={if stamp.is_spoiled() { "M-6-6 6 6M6-6-6 6" } else { "M-7 0-2 6 7-6" }}/>
    </g>
  }
}

// The envelope shows through the open paper, and a wire cube stands where it would close.
pub view PlannedClosing(sheet: Sheet) {
  envelope = game.journey.desk.envelope

  if sheet.covers(envelope) {
    <path class="beneath" d="M-42-30H42V36H-42ZM-42-30 0 6 42-30" transform={lying_on(envelope)}/>
  }

  kept = sheet.flaps().first_where(flap => flap.cell == game.plan.aim) else return

  <g class="wire-cube" key={kept.cell}>
    for panel in outside_of(kept.cube()) key panel.square.face() {
      <path d="M-50-50H50V50H-50Z" transform={panel.plate.transform()}/>
    }
  </g>
}

// The way that the cube has come, like a route on an airline's map.
pub view Trail(journey: Journey) {
  stops = journey.foldings.map(folding => folding.from) + [journey.cube.cell]

  <g class="trail" class.finished={journey.is_delivered()}>
    for leg in 1..stops.size {
      (from, to) = (center_of(stops[leg - 1]), center_of(stops[leg]))
      crest = (from + to) / 2.0 + Point { z: 1.4 }
      if from != to {
        <path d="M{from.on_screen()}Q{crest.on_screen()} {to.on_screen()}"/>
      }
    }
    for index, folding in journey.foldings key index {
      <g class="stop" data-cell={name_of(folding.from)} transform={lying_on(folding.from)}>
        <circle r="24"/>
        <text y="10">{index + 1}</text>
      </g>
    }
  </g>
}
