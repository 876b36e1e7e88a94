// The draft, drawn as it would be at the start of a journey.
import ../picture/clutter { Envelope }
import ../picture/frame { at_rest }
import ../picture/pieces { LooseStamps, Pieces }
import ../picture/space { lying_on }
import ../pointer { Square }
import ../rules/desk { name_of }
import ../rules/journey { Journey }
import ../stage { Picture }
import ../wording
import ./draft
import ./tools

pub view Mat() {
  live journey = Journey(draft.design.desk())
  desk = @journey.desk

  <Picture desk={desk} role="img" aria-label={wording.picture_of(@journey)}>
    if tools.selected is some(cell) {
      <path class="selected" data-cell={name_of(cell)} d="M-48-48H48V48H-48Z" transform={lying_on(cell)}/>
    }
    <Envelope cell={desk.envelope}/>
    <LooseStamps stamps={desk.stamps}/>
    <Pieces
      frame={at_rest(@journey)}
      pin_in_the_way={none}
      is_see_through={draft.design.thing_on(desk.start.step(:north)) is not none}
    />
    for cell in desk.cells() key cell { <Square cell={cell} on.click={tools.use_on(cell)}/> }
  </Picture>
}
