// What's said in place of the trunk, or across it, when the clock isn't running.
import icons { Icon }
import ../game
import ../rules/layout { brood_size }
import ../rules/season { rematch }
import ../sound
import ../wording

pub view Cover() {
  <div class="cover" role="status">
    match game.phase {
      :flying => {
        <span class="bird"><Icon name={icons.bird}/></span>
        <h2>{wording.round_name(game.round)}</h2>
        <p>
          if game.round == rematch {
            "The first generation is back, just as it was."
          } else {
            "Flying to a new stretch of the trunk…"
          }
        </p>
      }
      :paused => {
        <h2>"Paused"</h2>
        if game.is_zoomed {
          <p>"Zoom out to go on, so that the whole trunk is on the screen."</p>
        } else {
          <p>"The trunk is hidden until the clock runs again."</p>
        }
        <button class="primary large" autofocus on.click={game.resume()}>"Keep hunting"</button>
        <sound.Switch/>
      }
      :over => <h2 class="banner">
        if game.hunt.caught_count() == brood_size { "Picked clean!" } else { "The hunt is over" }
      </h2>
      else => {}
    }
  </div>
}
