// Three tabs work on drafts at random, beside a plain account of what README.md promises. Each
// change adds a new letter to the title. So a title is its draft's whole history, and a draft has
// been carried further by just those whose titles start with its own.
import random
import test_tabs { BrowserTab, css, wait }
import ../helpers { go_on, open_game }

with test_tabs

const blank = "My desk"
const letters = "abcdefghijklmnopqrstuvwxyz0123456"

type Step = make | go_on | change | leave | reload | save | replace_tab

// A step that's listed twice is twice as likely.
const while_playing: List<Step> = [:make, :go_on, :go_on, :go_on, :reload, :replace_tab]
const while_making: List<Step> = Step.all[..] + [Step.change, :change, :change, :leave]

// `has_worked` says whether this tab made any of the changes in its title.
data Seat { title: Text = blank, has_worked: Bool = false, is_making: Bool = false }

data Account { seats: List<Seat>, kept: Text? = none, saved: List<Text> = [], changes: Int = 0 }

fn Account.later_than(self, title: Str) -> Text? {
  if title != blank and @kept is some(kept) and kept.starts_with(title) { kept } else { none }
}

fn Account.offered_to(self, seat: Seat) -> Text? {
  is_unsaved = seat.has_worked and not @saved.any(desk => desk.starts_with(seat.title))
  @later_than(seat.title) else if is_unsaved { seat.title } else { @kept }
}

// A draft that's saved or discarded takes its earlier versions with it, and nothing else.
fn Account.end(edit self, title: Str) {
  if @kept is some(kept) and title.starts_with(kept) { @kept = none }
}

fn Account.follow(edit self, step: Step, at: Int, edit tab: BrowserTab) {
  seat = copy @seats[at]
  offered = @offered_to(seat)
  match step {
    :make => {
      for target in ["Desks", "Make a desk"] { tab.click(target) }
      if offered is some(title) {
        expect tab.has_text(css(".confirm"), "The changes to “{title}” haven't been saved.")
        tab.click("Discard")
        @end(title)
      }

      @seats[at] = Seat { is_making: true }
    }
    :go_on => {
      tab.click("Desks")
      expect tab.is_visible("Go on with my draft") == (offered is not none)
      title = offered else return tab.click("Close")
      tab.click("Go on with my draft")
      has_worked = seat.has_worked and title.starts_with(seat.title)
      @seats[at] = Seat { title, has_worked, is_making: true }
    }
    :reload => {
      tab.reload()
      if seat.is_making { @seats[at].title = @later_than(seat.title) else seat.title }
    }
    :replace_tab => {
      tab.close()
      tab = open_game()
      @seats[at] = Seat {}
    }
    :change => {
      title = "{seat.title}{Char(letters[@changes])}"
      tab.type("Title", title)
      @changes += 1
      @seats[at] = Seat { title, has_worked: true, is_making: true }
      @kept = title
    }
    :leave => {
      tab.click("Leave")
      @seats[at].is_making = false
    }
    :save => {
      wait(1s)
      tab.click("Save")
      @end(seat.title)
      @saved.push(seat.title)
      @seats[at] = Seat {}
    }
  }

  wait(1s)
  expect tab.is_visible("Leave") == @seats[at].is_making
  if @seats[at].is_making { expect tab.value("Title") == @seats[at].title }
}

test "whatever three tabs do, each offers the right draft, and only a change replaces the kept one" {
  set_time_limit(240s)
  var rng = random.new(each(0..8))
  var tabs = List.filled_by(3, _ => open_game())
  var account = Account { seats: List.filled(3, Seat {}) }
  for _ in 0..letters.size {
    at = rng.below(3)
    steps = if account.seats[at].is_making { while_making } else { while_playing }
    account.follow(steps[rng.below(steps.size)], at, edit tabs[at])
  }

  for at in 0..3 { account.follow(:go_on, at, edit tabs[at]) }
  for step in [Step.replace_tab, :go_on] { account.follow(step, 0, edit tabs[0]) }
}
