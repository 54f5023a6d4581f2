// The trunk, on its canvas, and what's laid over it. It's hidden while a hunt's clock is stopped.
import browser
import ../game
import ../paint/backdrop { sharpness }
import ../trunk_picture
import ./aim
import ./cover { Cover }
import ./fingers
import ./marks { Marks }
import ./spotlights { Spotlights }

pub view Stage() {
  live frame = game.scene.trunk.frame

  <div class="stage">
    <div
      class="trunk"
      class.hunting={game.phase == :hunting}
      class.hidden={game.phase is :flying | :paused}
      style.--ratio={F64(@frame.width) / F64(@frame.height)}
    >
      <canvas
        id="trunk"
        key="{game.scene.trunk.seed} {game.scene.trunk.wood.name} {@frame.name}"
        width={@frame.width * sharpness}
        height={@frame.height * sharpness}
        role="application"
        aria-label="The trunk. Arrow keys aim, and Space pecks."
        tabindex="0"
        autofocus={game.phase == :hunting}
        on.keydown={aim.press(event)}
        on.keyup={aim.release(event)}
        on.blur={aim.release_all()}
        on.pointerdown={press(event)}
        on.mount={
          fingers.listen_to(element)
          await trunk_picture.keep_painted(element)
        }
      ></canvas>
      if game.phase is :over | :review { <Spotlights/> } else { <aim.Ring/> }
      <Marks/>
    </div>
    <Cover/>
  </div>
}

fn press(event: PointerEvent) {
  if event.button != 0 or event.touch { return }
  frame = game.scene.trunk.frame
  scale = F64(frame.width) / event.width
  aim.put_away()
  game.peck(frame.nearest_spot(event.x * scale, event.y * scale))
}
