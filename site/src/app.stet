import site
import ./controls { Controls }
import ./stage { Stage }
import ./tray { Tray }

const config = site.Config { base: "./" }

view Page() {
  <main class="light">
    <header><h1>"The Unfolding Traveler"</h1></header>
    <Stage/>
    <Tray/>
    <Controls/>
  </main>
}
