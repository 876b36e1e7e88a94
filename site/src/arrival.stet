// Opens the desk that's in the address. Nothing is changed until it's known to have a par.
import browser
import router
import widgets/dialog
import ./appraiser { appraisal_of }
import ./game
import ./made_desks
import ./rules/levels { Level }
import ./rules/link { Parcel }
import ./shelf
import ./wording

type State = checking(title: Text) | refused(reason: Text)

// This is drawn for as long as the address has a fragment.
pub lazy view Arrival(fragment: Str, on.open) {
  var state: State? = none

  task receive {
    parcel = link.read(fragment.strip_prefix(link.fragment_prefix) else "") catch fault {
      @state = :refused(wording.about_link(fault))
      return
    }

    if kept(parcel) is some(level) { return open(level) }
    @state = :checking(parcel.title)
    match await appraisal_of(parcel.design) {
      // Another tab may have added it meanwhile.
      :par(par) => open(kept(parcel) else made_desks.add(parcel, par))
      :hopeless(_) => @state = :refused("This link's desk has no par, since it can't be delivered.")
      :at_least(_) =>
        @state = :refused("This link's desk has no par, since the search for one gave up.")
    }
  }

  fn open(level: Level) {
    game.choose(level)
    on.open()
    dismiss()
  }

  if @state is some(state) {
    <dialog.AlertDialog class="arrival" aria-label="A desk by post" on.close={dismiss()}>
      <h2>"A desk by post"</h2>
      match state {
        :checking(title) => <p role="status">"Working out the par of “{title}”…"</p>
        :refused(reason) => <p role="alert">"{reason} Nothing has been changed."</p>
      }
      <footer>
        <button on.click={dismiss()}>
          if state is :checking(_) { "Cancel" } else { "Close" }
        </button>
      </footer>
    </dialog.AlertDialog>
  }
}

// Of several that are alike, the one that's being played comes first.
fn kept(parcel: Parcel) -> Level? {
  alike =
    shelf.desks().filter(level => level.title == parcel.title and level.design() == parcel.design)
  if alike.has(game.chosen) { game.chosen } else { alike.first() }
}

// The link leaves the address, or a reload would bring back a desk that has since been deleted.
fn dismiss() {
  // A bare # is the one address that the router takes at any path and query. Then that goes too.
  router.replace("#")
  window.history.replace_state(window.history.state, "", window.location.href.cut('#').0)
}
