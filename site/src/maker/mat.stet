// The draft, drawn as it would be at the start of a journey.
import ../marks { Sight }
import ../picture/clutter { Envelope }
import ../picture/frame { at_rest }
import ../picture/pieces { LooseStamps, Pieces }
import ../picture/space { lying_on }
import ../pointer { Square }
import ../rules/desk { name_of }
import ../rules/grid { Cell }
import ../rules/journey { Journey }
import ../stage { Picture }
import ../wording
import ./draft
import ./tools

pub view DraftMat() {
  live journey = Journey(draft.design.desk())
  var held: Cell? = none

  task let_go {
    loop {
      await Window.wait_for(["pointerup", "pointercancel", "blur"])
      @held = none
    }
  }

  fn drop_on(cell: Cell) {
    from = @held else return
    if grasped(from) is some(thing) and from != cell { tools.move(thing, cell) }
  }

  desk = @journey.desk

  <Picture
    desk={desk}
    id="mat"
    class="mat"
    role="application"
    tabindex="0"
    aria-label={wording.picture_of(@journey)}
    on.keydown.enter.prevent={tools.use_on(tools.cursor)}
    on.keydown.space.prevent={tools.use_on(tools.cursor)}
  >
    if tools.selected is some(cell) {
      <path
        class="selected"
        data-cell={name_of(cell)}
        d="M-48-48H48V48H-48Z"
        transform={lying_on(cell)}
      />
    }
    <Envelope cell={desk.envelope}/>
    <LooseStamps stamps={desk.stamps}/>
    <Pieces
      frame={at_rest(@journey)}
      pin_in_the_way={none}
      is_see_through={draft.design.thing_on(desk.start.step(:north)) is not none}
    />
    <Sight cell={tools.cursor}/>
    for cell in desk.cells() key cell {
      <Square
        cell={cell}
        on.pointerdown={if event.button == 0 { @held = cell }}
        on.pointerup={drop_on(cell)}
        on.click={click(cell)}
      />
    }
  </Picture>
  <p class="cursor sr-only" aria-live="polite">
    {wording.about_square(draft.design.thing_on(tools.cursor), tools.cursor)}
  </p>
}

// The square of the thing that's under the pointer. The cube's top hides the square to its north.
fn grasped(cell: Cell) -> Cell? {
  if draft.design.thing_on(cell) is not none { return cell }
  if draft.design.thing_on(cell.step(:south)) == :cube { cell.step(:south) } else { none }
}

fn click(cell: Cell) {
  is_grasping = tools.tool == :select and tools.selected is none
  tools.use_on(if is_grasping { grasped(cell) else cell } else { cell })
}
