// What's said in place of the trunk, or across it, when the clock isn't running.
import browser
import icons { Icon }
import ../game
import ../rules/layout { brood_size }
import ../rules/rounds
import ../sound
import ../trunk_picture
import ../wording

pub view Cover() {
  <div class="cover" role="status">
    match game.phase {
      :flying => {
        <span class="bird"><Icon name={icons.bird}/></span>
        <h2>{wording.round_name(game.round)}</h2>
        <p>
          if rounds.is_rematch(game.round) {
            "The first generation is back, just as it was."
          } else {
            "Flying to a new stretch of the trunk…"
          }
        </p>
      }
      :paused => {
        <h2>"Paused"</h2>
        <p>"The trunk is hidden until the clock runs again."</p>
        <button class="primary large" autofocus on.click={game.resume()}>"Keep hunting"</button>
        <sound.Switch/>
      }
      :hunting => if trunk_picture.is_blank { <p>"The clock waits until the trunk is redrawn."</p> }
      :over => <h2 class="banner">
        if game.play.hunt().caught_count() == brood_size {
          "Picked clean!"
        } else {
          "The hunt is over"
        }
      </h2>
      else => {}
    }
  </div>
}

// A pinch enlarges even what's fixed to the window. So the message is moved to the middle of what's
// on the screen, and shrunk by as much as the page is enlarged.
pub view ZoomNotice() {
  var x = 0.0
  var y = 0.0
  var zoom = 1.0

  fn follow_screen() {
    on_screen = window.visual_viewport else return
    measure(on_screen)
    on_screen.on_resize(_ => measure(on_screen))
    on_screen.on_scroll(_ => measure(on_screen))
  }

  // At the page's edge, Chromium drops an offset's fraction at each layout and then restores it. To
  // follow that would redraw without end.
  fn measure(on_screen: VisualViewport) {
    @x = on_screen.offset_left.floor() + on_screen.width / 2.0
    @y = on_screen.offset_top.floor() + on_screen.height / 2.0
    @zoom = on_screen.scale
  }

  <div class="zoomed" role="alert" on.mount={follow_screen()}>
    <p style.left="{@x}px" style.top="{@y}px" style.scale={1.0 / @zoom}>
      "Zoom out to go on, so that the whole trunk is on the screen."
    </p>
  </div>
}
