import site
import ./animation
import ./controls { Controls }
import ./game
import ./receipt { Receipt }
import ./slip { Slip }
import ./stage { Stage }
import ./tray { Tray }

const config = site.Config { base: "./" }

view Page() {
  <main class="light">
    <header><h1>"The Unfolding Traveler"</h1></header>
    <Slip/>
    <Stage/>
    <Tray/>
    if game.phase != :delivered { <Controls/> } else if not animation.is_traveling { <Receipt/> }
  </main>
}
