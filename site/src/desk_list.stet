// The dialog in which to choose a desk. All of them are open from the start.
import icons { Icon }
import storage
import widgets/dialog
import ./game
import ./journeys
import ./made_desks
import ./maker/draft
import ./maker/kept_draft
import ./maker/tab_draft
import ./maker/tools
import ./receipt { Stars }
import ./records
import ./rules/desk { Desk }
import ./rules/drafts { Draft }
import ./rules/levels { Level, levels }
import ./share { ShareButton }
import ./shelf
import ./title_bar { TitleBar }

// What the list shows of the browser's storage, which has to be read again when that changes.
data Stock { mine: List<Level>, under_way: List<Level>, has_draft: Bool }

fn take_stock() -> Stock {
  mine = shelf.desks()
  under_way = (levels + mine).filter(level => journeys.is_under_way(level))
  Stock { mine, under_way, has_draft: tab_draft.offered() is not none }
}

pub lazy view DeskList(on.play, on.close) {
  var stock = take_stock()
  live other_drafts = storage.watch(kept_draft.draft_key, on.outside_change: look_again())
  live other_journeys = storage.watch(journeys.key_prefix, on.outside_change: look_again())
  live other_desks = storage.watch(shelf.id_prefix, on.outside_change: look_again())

  fn look_again() { @stock = take_stock() }

  action make(fresh: Draft) {
    skip if running

    if await draft.begin(fresh) { open_draft() }
  }

  fn go_on() {
    if draft.go_on_with_offered() { open_draft() } else { look_again() }
  }

  fn open_draft() {
    draft.open()
    tools.pick(:select)
    on.close()
  }

  fn delete(level: Level) {
    detail = "Its journey and its best result go with it. Any link to it will still work."
    if await dialog.confirm(
      "Delete “{level.title}”?",
      detail,
      accept: "Delete",
      is_destructive: true,
    ) {
      made_desks.delete(level)
      look_again()
    }
  }

  <dialog.Dialog class="desks" aria-label="Choose a desk" on.close={on.close()}>
    <TitleBar title="Choose a desk" on.close={on.close()}>
      <span class="total">"{records.total_stars} of {levels.size * 3} stars"</span>
    </TitleBar>
    <div class="making">
      <button on.click={make(Draft.blank())}><Icon name={icons.plus}/>"Make a desk"</button>
      if @stock.has_draft {
        <button on.click={go_on()}><Icon name={icons.pencil}/>"Go on with my draft"</button>
      }
    </div>
    <ul class="cards" aria-label="The twelve">
      for index, level in levels key index {
        <li>
          <Card level={level} is_under_way={@stock.under_way.has(level)} on.choose={on.play()}/>
          <div class="actions"><CopyButton level={level} on.make={make(value)}/></div>
        </li>
      }
    </ul>
    <h3>"My desks"</h3>
    if @stock.mine.is_empty() {
      <p class="empty-shelf">"Desks that you make, or open from a link, are kept here."</p>
    }
    <ul class="cards mine" aria-label="My desks" tabindex="-1">
      for level in @stock.mine key level.key() {
        <li>
          <Card level={level} is_under_way={@stock.under_way.has(level)} on.choose={on.play()}/>
          <div class="actions">
            <button
              class="ghost small"
              aria-label="Edit {level.title}"
              on.click={make(Draft.edit_of(level))}
            >
              <Icon name={icons.pencil}/>"Edit"
            </button>
            <CopyButton level={level} on.make={make(value)}/>
            <ShareButton level={level}/>
            <button
              class="ghost small"
              aria-label="Delete {level.title}"
              on.click={await delete(level)}
            >
              <Icon name={icons.trash_2}/>"Delete"
            </button>
          </div>
        </li>
      }
    </ul>
  </dialog.Dialog>
}

view Card(level: Level, is_under_way: Bool, on.choose) {
  number = level.number()

  <button
    class="plain desk"
    data-desk={number}
    aria-current={level == game.chosen}
    autofocus={level == game.chosen}
    on.click={
      game.choose(level)
      on.choose()
    }
  >
    <DeskMap desk={level.desk()}/>
    <b>
      if number is some(place) { "{place}. {level.title}" } else { {level.title} }
    </b>
    <Stars count={records.stars_on(level)}/>
    <small>
      if records.best_on(level) is some(best) { "best {best}, " }
      "par {level.par}"
    </small>
    if shelf.is_unsaved(level) { <span class="unsaved">"Couldn't be saved"</span> }
    if is_under_way { <span class="under-way">"Under way"</span> }
  </button>
}

view CopyButton(level: Level, on.make: Draft) {
  <button
    class="ghost small"
    aria-label="Copy {level.title}"
    on.click={on.make(Draft.copy_of(level))}
  >
    <Icon name={icons.copy_plus}/>"Copy"
  </button>
}

view DeskMap(desk: Desk) {
  <svg class="map" viewBox="-1 -1 {desk.width + 1} {desk.height + 1}" aria-hidden="true">
    for pin in desk.pins key pin { <circle fill="#ea5445" cx={pin.x} cy={pin.y} r=".25"/> }
    for at in desk.erasers key at { <path fill="#f8b7b6" d="M{at.x} {at.y}m-.4-.2h.8v.4h-.8z"/> }
    for stamp in desk.stamps key stamp.cell {
      <path
        class="tinted face-{stamp.requested.name}"
        d="M{stamp.cell.x} {stamp.cell.y}m-.25-.3h.5v.6h-.5z"
      />
    }
    <path fill="#fffaf0" d="M{desk.start.x} {desk.start.y}m0-.6.5.3v.6l-.5.3-.5-.3v-.6z"/>
    <path
      class="letter"
      d="M{desk.envelope.x} {desk.envelope.y}m-.55-.4v.8h1.1v-.8zl.55.45.55-.45"
    />
  </svg>
}
