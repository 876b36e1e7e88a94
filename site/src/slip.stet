// The postal slip, which says what this desk asks for and how the journey is going.
import ./game
import ./picture/print { StampPrint }
import ./rules/levels { Level, levels }
import ./rules/stamps { Stamp }
import ./share { ShareButton }
import ./shelf
import ./trial { TrialTag }
import ./wording

pub view Slip() {
  <section class="slip note" aria-label="This desk">
    <hgroup>
      <p>{kind_of(game.level)}</p>
      <h2>{game.level.title}</h2>
    </hgroup>
    <p class="postmark">
      <small>"foldings"</small>
      <b class="count">{game.journey.foldings.size}</b>
      <small class="par">"par {game.level.par}"</small>
    </p>
    match game.level.source {
      :drawn(_) => <p class="brief">{game.level.note}</p>
      :made(_, _) => <div class="brief">
        <ShareButton key={game.level.key()} level={game.level}/>
      </div>
      :trial(_) => <TrialTag/>
    }
    if shelf.is_unsaved(game.level) {
      <p class="brief unsaved" role="alert">
        "This browser couldn't save this desk, so it lasts only until a reload. Keep its link."
      </p>
    }
    if not game.journey.stamps.is_empty() {
      <ul aria-label="Stamps">
        for stamp in game.journey.stamps key stamp.cell { <Request stamp={stamp}/> }
      </ul>
    }
  </section>
}

fn kind_of(level: Level) -> Text {
  match level.source {
    :drawn(_) => "Desk {level.number() else panic("it's one of the twelve")} of {levels.size}"
    :made(_, _) => "My desks"
    :trial(_) => "Trial"
  }
}

view Request(stamp: Stamp) {
  <li class.placed={stamp.status() == :placed} class.spoiled={stamp.is_spoiled()}>
    <svg class="face-{stamp.requested.name}" viewBox="-42 -42 84 84" aria-hidden="true">
      <StampPrint stamp={stamp}/>
    </svg>
    <span class="request">{wording.request_of(stamp)}</span>
    <small class="state">{wording.state_of(stamp)}</small>
  </li>
}
