// The trunk, on its canvas, and what's laid over it. It's hidden while a hunt's clock is stopped.
import browser
import ../game
import ../paint/backdrop { sharpness }
import ../trunk_picture
import ./aim
import ./cover { Cover }
import ./fingers
import ./marks { Marks }
import ./mouse
import ./spotlights { Spotlights }

pub view Stage() {
  live frame = game.scene.trunk.frame

  <div class="stage">
    <div
      class="trunk"
      class.hunting={game.phase == :hunting}
      class.hidden={game.phase is :flying | :paused}
      style.--ratio={F64(@frame.width) / F64(@frame.height)}
    >
      <canvas
        id="trunk"
        key="{game.scene.trunk.seed} {game.scene.trunk.wood.name} {@frame.name}"
        width={@frame.width * sharpness}
        height={@frame.height * sharpness}
        role="application"
        aria-label="The trunk. Arrow keys aim, and Space pecks."
        tabindex="0"
        autofocus={game.phase == :hunting}
        on.keydown={aim.press(event)}
        on.keyup={aim.release(event)}
        on.blur={aim.release_all()}
        on.pointerdown={mouse.press(event)}
        on.mount={
          fingers.listen_to(element)
          await trunk_picture.keep_painted(element)
        }
      ></canvas>
      if game.phase is :over | :review { <Spotlights/> } else { <aim.Ring/> }
      <Marks/>
    </div>
    <Cover/>
  </div>
}
