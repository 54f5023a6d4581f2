// The name of the round, and how far it is on the way to the next rematch.
import ../game
import ../wording

pub view Progress() {
  live leg = game.season.leg
  live step = game.round - @leg.first_round + 1
  live steps = @leg.rematch - @leg.first_round + 1

  <header class="progress">
    <h1>{wording.round_name(game.round)}</h1>
    <div class="steps" role="img" aria-label="Round {@step} of {@steps}">
      for round in @leg.first_round..=@leg.rematch {
        <span class.reached={round <= game.round} class.rematch={round == @leg.rematch}></span>
      }
    </div>
  </header>
}
