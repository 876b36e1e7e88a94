import site
import ./rules/journey { Journey }
import ./rules/levels { levels }
import ./stage { Stage }

const config = site.Config { base: "./" }

view Page() {
  <main><Stage journey={Journey(levels[7].desk())}/></main>
}
