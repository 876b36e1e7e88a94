// The tag that marks a trial of the draft, and leads back to it.
import ./game

pub view TrialTag() {
  <div class="trial">
    <b>"This is a trial."</b>
    <button class="small" on.click={game.end_trial()}>"Back to my draft"</button>
  </div>
}
