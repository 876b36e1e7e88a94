// The buttons for a move, and the line that says what it would do.
import icons { Icon }
import ./game
import ./hint
import ./rules/desk { name_of }
import ./rules/journey { Journey }
import ./wording { Remark }

live remark = current_remark()

// What's wrong with the move comes first, whatever else there is to say.
fn current_remark() -> Remark {
  outcome = remark_on_move()
  news = game.journey.spoiled_stamp().map(wording.about_spoiled) else hint.remark
  if outcome.is_warning {
    return if news is some(more) { wording.warning("{outcome.text} {more.text}") } else { outcome }
  }

  if news is some(said) { return said }
  if game.forecast is some(:opens(after)) { remark_on_fit(after, outcome) } else { outcome }
}

fn remark_on_move() -> Remark {
  match game.forecast {
    none => wording.about_closing(game.journey, game.plan.aim)
    some(:refused(refusal)) => wording.about_refusal(refusal)
    some(:opens(after)) => wording.about_unfolding(game.journey, after)
  }
}

fn remark_on_fit(after: Journey, outcome: Remark) -> Remark {
  (journey, aim) = (game.journey, game.plan.aim)
  if not game.choices.reaches(aim) { return wording.about_reach(aim) }
  if aim != journey.cube.cell { return outcome }
  if aim == journey.desk.envelope { return wording.about_postage_due(journey) }
  is_uneventful = after.stamps == journey.stamps and after.erasers == journey.erasers
  if is_uneventful { wording.invitation } else { outcome }
}

fn choice_label() -> Text {
  aim = game.plan.aim
  if game.journey.sheet?.square_at(aim) is some(square) {
    return "Keep {square.face().name} on {name_of(aim)}"
  }

  goal = if aim == game.journey.cube.cell { "" } else { " to {name_of(aim)}" }
  index =
    game.ways.find(game.plan.layout) else return "{game.ways.size.with_noun("way", "ways")}{goal}"
  "Way {index + 1} of {game.ways.size}{goal}"
}

pub view Controls() {
  is_open = game.phase == :open

  <section class="controls note" aria-label="Your move">
    <p role="status" class="remark" class.trouble={@remark.is_warning}>{@remark.text}</p>
    <div class="browser">
      <button class="icon" aria-label="Previous choice" on.click={game.browse(-1)}>
        <Icon name={icons.chevron_left}/>
      </button>
      <span class="choice">{choice_label()}</span>
      <button class="icon" aria-label="Next choice" on.click={game.browse(1)}>
        <Icon name={icons.chevron_right}/>
      </button>
    </div>
    <div class="buttons">
      <button disabled={is_open} on.click={game.lay(game.plan.layout.turned())}>
        <Icon name={icons.rotate_cw}/>"Turn"
      </button>
      <button disabled={is_open} on.click={game.lay(game.plan.layout.flipped())}>
        <Icon name={icons.flip_vertical_2}/>"Flip"
      </button>
    </div>
    <button class="primary move" on.click={game.make_move()}>
      if is_open { "Fold up" } else { "Unfold" }
    </button>
    <div class="buttons">
      <button class="ghost small" disabled={not game.can_undo} on.click={game.take_back()}>
        <Icon name={icons.undo_2}/>"Undo"
      </button>
      <button class="ghost small" disabled={not game.can_undo} on.click={game.restart()}>
        <Icon name={icons.refresh_ccw}/>"Restart"
      </button>
      // This appears just where "Next desk" was, and a double click there mustn't spoil the desk.
      <button class="ghost small" on.click={if event.click_count < 2 { hint.ask() }}>
        <Icon name={icons.lightbulb}/>"Hint"
      </button>
    </div>
  </section>
}
