// The button and the dialog that give a desk's link.
import browser
import icons { Icon }
import router
import widgets/dialog
import ./rules/levels { Level }
import ./rules/link { Parcel }
import ./title_bar { TitleBar }

pub view ShareButton(level: Level) {
  var is_open = false

  <button class="ghost small" aria-label="Share {level.title}" on.click={@is_open = true}>
    <Icon name={icons.send}/>"Share"
  </button>
  if @is_open { <Share level={level} on.close={@is_open = false}/> }
}

lazy view Share(level: Level, on.close) {
  var origin = window.origin
  live address = "{@origin}{link_to(level)}"
  var notice = ""

  action copy_link() {
    skip if running

    @notice = if await Clipboard.write(@address) {
      "Copied."
    } else {
      "This browser wouldn't copy it, so select the link and copy it yourself."
    }
  }

  <dialog.Dialog class="share" aria-label="Post it to a friend" on.close={on.close()}>
    <TitleBar title="Post it to a friend" on.close={on.close()}/>
    <p>"This link holds all of “{level.title}”, as it is now."</p>
    <textarea readonly aria-label="Link" value={@address}></textarea>
    <footer>
      <p role="status">{@notice}</p>
      <button class="primary" autofocus on.click={copy_link()}>
        <Icon name={icons.link}/>"Copy link"
      </button>
    </footer>
  </dialog.Dialog>
}

fn link_to(level: Level) -> Text {
  path = router.url.cut('#').0.cut('?').0
  parcel = Parcel { title: level.title, design: level.design() }
  "{path}#{link.fragment_prefix}{link.written(parcel)}"
}
