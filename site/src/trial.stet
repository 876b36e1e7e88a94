// The tag that marks a trial of the draft, and leads back to it.
import ./game

pub view TrialTag() {
  // On a phone, the maker may have been scrolled past where the mat or the controls now are.
  task show_mat { Window.scroll("html", 0, 0) }

  <div class="trial">
    <b>"This is a trial."</b>
    <button class="small" on.click={game.end_trial()}>"Back to my draft"</button>
  </div>
}
