// The panel after a hunt: how it went, and who gets to breed.
import ../game
import ../rules/season { Record }
import ../saved
import ../wording
import ./parents { Parents }
import ./progress { Progress }

pub view Review() {
  live record = Record.of(game.play.hunt())
  live missed = @record.missed_count()
  live leg = game.season.leg

  <Progress/>

  // The focus comes here and not to the button, which a late press of Space would set off.
  <h2 tabindex="-1" autofocus>
    if @missed == 0 { "You found them all." } else { "You missed {@missed}." }
  </h2>
  <p class="muted summary">
    "The brood lasted {wording.seconds(@record.mean_survival())} on average, and you made "
    "{@record.wrong_pecks.with_noun("wrong peck", "wrong pecks")}."
  </p>
  if saved.rival is some(rival) {
    <div class="unsaved" role="status">
      <p>"Another tab has saved {wording.season_name(rival)}, so this one isn’t saved."</p>
      <button on.click={saved.keep_instead_of(rival, game.season)}>"Save this one instead"</button>
    </div>
  }
  if game.round + 1 < @leg.rematch {
    <Parents brood={game.scene.brood} record={@record} wood={game.scene.trunk.wood}/>
  } else if game.round < @leg.rematch {
    <p>
      if @leg.next() is none { "That was the last generation. " }
      "Did they get harder, or did your eyes just tire? "
      "Hunt the first generation again, and find out."
    </p>
  }
  <button class="primary large" on.click={game.leave_review()}>
    if game.round == @leg.rematch {
      "See the family tree"
    } else if game.round + 1 == @leg.rematch {
      "Start the rematch"
    } else {
      "Hunt their young"
    }
  </button>
}
