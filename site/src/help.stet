// How to play.
import icons { Icon }
import widgets/dialog
import widgets/shortcuts
import ./keys
import ./maker/keys as maker_keys
import ./picture/clutter { Envelope, Eraser, Pin }
import ./picture/figures { CubeFigure, Figure }
import ./picture/print { StampPrint }
import ./picture/space { Point }
import ./rules/grid { origin }
import ./rules/stamps { Stamp }
import ./title_bar { TitleBar }
import ./tray { NetIcon }

const sample_stamp = Stamp {
  cell: origin,
  heading: :north,
  requested: :blue,
  must_be_upright: true,
}

pub lazy view Help(on.close) {
  <dialog.Dialog class="help" aria-label="How to play" on.close={on.close()}>
    <TitleBar title="How to play" on.close={on.close()}/>
    <Rules/>
    <details>
      <summary>"Keyboard"</summary>
      <shortcuts.Sheet commands={keys.commands}/>
    </details>
    <Making/>
    <details>
      <summary>"Keyboard, while making a desk"</summary>
      <p>"Enter or Space uses the tool on the marked square."</p>
      <shortcuts.Sheet commands={maker_keys.commands}/>
    </details>
  </dialog.Dialog>
}

view Rules() {
  <ul>
    <li>
      <NetIcon net={:cross}/>
      <p>
        <b>"Unfold. "</b>
        "Pick a shape, or click a square to aim at it. Click again for the next way, "
        "or turn, flip and drag the shape yourself."
      </p>
    </li>
    <li>
      <CubeFigure/>
      <p><b>"Fold up. "</b>"Click the flap that stays put, and the cube closes around it."</p>
    </li>
    <li>
      <Figure><Eraser at={Point {}} twist={0.0}/></Figure>
      <p><b>"Erasers "</b>"are shoved the way that a flap opens, even off the mat."</p>
    </li>
    <li>
      <Figure><Pin cell={origin}/></Figure>
      <p>
        <b>"Pins "</b>
        "never move. No flap may cover one, push an eraser into one, or leave the mat."
      </p>
    </li>
    <li>
      <Figure><StampPrint stamp={sample_stamp}/></Figure>
      <p>
        <b>"Stamps "</b>
        "stick to the first flap that lands on them, which has to be of their color. "
        "If one has an arrow, that has to point the same way as the flap's."
      </p>
    </li>
    <li>
      <Figure><Envelope cell={origin}/></Figure>
      <p>
        <b>"Deliver "</b>
        "by closing on the envelope with every stamp in place. Par earns three stars."
      </p>
    </li>
  </ul>
}

view Making() {
  <h3>"Making your own"</h3>
  <ul class="making">
    <li>
      <Icon name={icons.pencil}/>
      <p>
        <b>"Make "</b>
        "a desk under Desks, from a blank mat or a copy. Pick a tool and click a square. Select "
        "moves a thing, or changes a stamp. A mat is 4 to 10 squares wide and 4 to 7 high, and a "
        "square holds one thing. There's room for eight erasers, and a stamp of each color. Undo "
        "takes back any change, and your draft survives a reload."
      </p>
    </li>
    <li>
      <Icon name={icons.star}/>
      <p>
        <b>"Par "</b>
        "is worked out as you go, and a desk needs one to be saved. With erasers, the search may "
        "give up. An upright stamp can never go on in two of its four directions, and you're told "
        "when to turn it."
      </p>
    </li>
    <li>
      <Icon name={icons.play}/>
      <p>
        <b>"Try it "</b>
        "plays your draft as a trial, once it has a par. Back to my draft returns at any point, and "
        "an unfinished trial isn't kept. Your best trial of a layout is shown beside its par. Saving "
        "makes it the desk's best result, unless the desk keeps a better one."
      </p>
    </li>
    <li>
      <Icon name={icons.layout_grid}/>
      <p>
        <b>"My desks "</b>
        "are kept in this browser, where you can edit or delete them. They play like the twelve, "
        "but their stars don't count toward the 36. Saving a different layout drops a desk's "
        "journey and best result."
      </p>
    </li>
    <li>
      <Icon name={icons.send}/>
      <p>
        <b>"Share "</b>
        "gives a link that holds the whole desk. Opening it starts that desk, and adds it to My desks."
      </p>
    </li>
  </ul>
}
