// The picture of the desk.
import ./picture/clutter { Envelope }
import ./picture/frame { at_rest }
import ./picture/pieces { LooseStamps, Pieces }
import ./picture/scenery { Scenery, view_box }
import ./rules/journey { Journey }

pub view Stage(journey: Journey) {
  <svg class="stage" viewBox={view_box(journey.desk)} role="img" aria-label="The desk">
    <Scenery desk={journey.desk}/>
    <Envelope cell={journey.desk.envelope}/>
    <LooseStamps stamps={journey.stamps}/>
    <Pieces frame={at_rest(journey)}/>
  </svg>
}
