// The picture of the desk.
import ./animation
import ./game
import ./marks { PlannedClosing, PlannedNet, StampVerdicts, Trail }
import ./picture/clutter { Envelope }
import ./picture/frame { at_rest, in_motion }
import ./picture/pieces { LooseStamps, Pieces }
import ./picture/scenery { Scenery, view_box }
import ./pointer { Target }
import ./rules/desk { Desk }
import ./rules/grid { Cell }
import ./wording

live shown = if animation.motion is some(motion) {
  in_motion(game.journey, motion, animation.progress)
} else {
  at_rest(game.journey)
}

fn pin_in_the_way() -> Cell? {
  match game.forecast {
    some(:refused(:covers_pin(pin))) => pin
    some(:refused(:jams(jam))) => jam.pin
    else => none
  }
}

// A closed cube stands in front of the square to its north.
fn hides_something() -> Bool {
  behind = game.journey.cube.cell.step(:north)
  has_stamp = game.journey.stamps.any(stamp => stamp.cell == behind and stamp.stuck is none)
  game.phase == :planning and (has_stamp or behind == game.journey.desk.envelope)
}

pub view Stage() {
  journey = game.journey
  is_settled = not animation.is_traveling

  <Picture desk={journey.desk} role="img" aria-label={wording.picture_of(journey)}>
    <Trail journey={journey}/>
    if is_settled and game.phase == :planning { <PlannedNet/> }
    <Envelope cell={journey.desk.envelope} is_sealed={is_settled and game.phase == :delivered}/>
    <LooseStamps stamps={@shown.stamps}/>
    <Pieces
      frame={@shown}
      pin_in_the_way={pin_in_the_way()}
      is_see_through={is_settled and hides_something()}
    />
    if is_settled and game.forecast is some(:opens(after)) { <StampVerdicts after={after}/> }
    if is_settled and journey.sheet is some(sheet) { <PlannedClosing sheet={sheet}/> }
    for cell in journey.desk.cells() key cell { <Target cell={cell}/> }
  </Picture>
}

pub view Picture(desk: Desk, children: view(), ...svg) {
  <svg class="stage" viewBox={view_box(desk)} ...>
    <Scenery desk={desk}/>
    children()
  </svg>
}
