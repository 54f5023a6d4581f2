// The name of the round, and how far through the season it is.
import ../game
import ../rules/season { rematch }
import ../wording

pub view Progress() {
  <header class="progress">
    <h1>{wording.round_name(game.round)}</h1>
    <div class="steps" role="img" aria-label="Round {game.round + 1} of {rematch + 1}">
      for round in 0..=rematch {
        <span class.reached={round <= game.round} class.rematch={round == rematch}></span>
      }
    </div>
  </header>
}
