// What's shown once the cube is in the envelope.
import icons { Icon }
import math { tau }
import ./animation
import ./game
import ./picture/folding { eased, tumbling }
import ./picture/pieces { Paper }
import ./rules/levels { levels }
import ./tray { NetIcon }

pub view Receipt(on.finish) {
  foldings = game.journey.foldings
  next = game.level.number() else levels.size

  <section class="receipt note" aria-label="Receipt">
    <TumblingCube/>
    <div>
      <h2>"Delivered!"</h2>
      <Stars count={game.level.stars_for(foldings.size)}/>
    </div>
    <p role="status" class="outcome">
      "{foldings.size.with_noun("folding", "foldings")}. "
      if foldings.size <= game.level.par {
        "It can't be done in fewer."
      } else {
        "It can be done in {game.level.par}."
      }
    </p>
    <ol aria-label="Your shapes">
      for index, folding in foldings key index {
        <li><NetIcon net={folding.net}/><small>{folding.net.title}</small></li>
      }
    </ol>
    <footer>
      <button on.click={game.play_again()}>"Play again"</button>
      if game.is_on_trial {
        <button class="primary" autofocus on.click={game.end_trial()}>"Back to my draft"</button>
      } else if next < levels.size {
        <button class="primary" autofocus on.click={game.start(levels[next])}>"Next desk"</button>
      } else {
        <button class="primary" autofocus on.click={on.finish()}>"See all desks"</button>
      }
    </footer>
  </section>
}

pub view Stars(count: Int) {
  <span class="stars" role="img" aria-label="{count} of 3 stars">
    for star in 0..3 {
      <span class.earned={star < count}><Icon name={icons.star}/></span>
    }
  </span>
}

// The cube turns over to show off its stamps, and comes to rest as it arrived.
view TumblingCube() {
  var angle = 0.0

  task tumble {
    if animation.prefers_stillness() { return }
    start = await Window.next_frame()
    while @angle < tau {
      now = await Window.next_frame()
      @angle = tau * eased(now - start, 0.0, 9000.0)
    }
  }

  <svg class="trophy" viewBox="-90 -90 180 180" aria-hidden="true">
    for panel in tumbling(game.journey.cube, @angle) key panel.square.face() {
      <Paper panel={panel} stamps={game.journey.stamps}/>
    }
  </svg>
}
