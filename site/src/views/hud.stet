// The panel during a hunt: the clock, the catch so far, and the ways to stop.
import icons { Icon }
import ../game
import ../rules/hunt { Hunt, time_limit }
import ../rules/layout { brood_size }
import ../wording
import ./portrait { Portrait }
import ./progress { Progress }

const last_moments = 5000

pub view Hud() {
  // In flight, the game may still hold the hunt before.
  live hunt = if game.phase == :flying { Hunt(game.scene.layout) } else { game.play.hunt() }
  live left = time_limit - @hunt.clock
  live catch_order = @hunt.catch_order()

  <div class="hud">
    <Progress/>
    <div class="clock" class.low={@left <= last_moments}>
      <p role="timer" aria-label="Time left">{wording.seconds(@left)}</p>
      <div class="bar"><div style.width="{F64(@left) * 100.0 / F64(time_limit)}%"></div></div>
    </div>
    <div class="crop" aria-hidden="true">
      for slot in 0..brood_size {
        <div>
          if @catch_order.get(slot) is some(larva) { <Portrait larva={game.scene.brood[larva]}/> }
        </div>
      }
    </div>
    <p class="tally" role="status">
      <strong>"{@catch_order.size} of {brood_size} caught"</strong>
      if @hunt.wrong_pecks > 0 {
        lost = @hunt.time_lost() / 1000
        <span>"{@hunt.wrong_pecks} wrong, −{lost} s"</span>
      }
    </p>
    <div class="buttons">
      <button disabled={game.phase != :hunting} on.click={game.pause()}>
        <Icon name={icons.pause}/><span>"Pause"</span>
      </button>
      <button disabled={game.phase != :hunting} on.click={game.give_up()}>
        <Icon name={icons.flag}/><span>"Give up"</span>
      </button>
    </div>
    <p class="keys muted">"Click to peck, or aim with the arrow keys and press Space. P pauses."</p>
  </div>
}
