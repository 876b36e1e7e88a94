import icons { Icon }
import router
import site
import widgets/dialog
import ./animation
import ./arrival { Arrival }
import ./controls { Controls }
import ./desk_list { DeskList }
import ./game
import ./help { Help }
import ./keys
import ./maker/draft
import ./maker/keys as maker_keys
import ./maker/maker { Maker }
import ./receipt { Receipt }
import ./slip { Slip }
import ./sound
import ./stage { Stage }
import ./tray { Tray }

const config = site.Config { base: "./" }

type Popup = desks | help

var popup: Popup? = none

// The draft stays open behind its trial, so that a reload comes back to it.
live is_making = draft.is_open and not game.is_on_trial

view Page() {
  <main
    class="light"
    class.making={@is_making}
    on.keydown={if @is_making { maker_keys.press(event) } else { keys.press(event) }}
  >
    <Masthead/>
    if @is_making { <Maker/> } else { <Play/> }
    if @popup == :desks {
      <DeskList on.play={show_game()} on.close={@popup = none}/>
    }
    if @popup == :help { <Help on.close={@popup = none}/> }
    if router.fragment() != "" {
      <Arrival key={router.fragment()} fragment={router.fragment()} on.open={show_game()}/>
    }
    <dialog.ConfirmDialog/>
  </main>
}

view Play() {
  <Slip/>
  <Stage/>
  <Tray/>
  if game.phase != :delivered {
    <Controls/>
  } else if not animation.is_traveling {
    <Receipt on.finish={@popup = :desks}/>
  }
}

fn show_game() {
  @popup = none
  draft.close()
}

view Masthead() {
  <header>
    <h1>"The Unfolding Traveler"</h1>
    <button aria-label="Desks" on.click={@popup = :desks}>
      <Icon name={icons.layout_grid}/><span class="wide-only">"Desks"</span>
    </button>
    <button aria-label="How to play" on.click={@popup = :help}>
      <Icon name={icons.book_open}/><span class="wide-only">"How to play"</span>
    </button>
    <button aria-label="Sound" aria-pressed={sound.is_on} on.click={sound.toggle()}>
      <Icon name={if sound.is_on { icons.volume_2 } else { icons.volume_x }}/>
    </button>
  </header>
}
