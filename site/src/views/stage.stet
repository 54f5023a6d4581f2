// The trunk, on its canvas, and what's laid over it. It's hidden while a hunt's clock is stopped.
import browser
import ../game
import ../paint/backdrop { sharpness }
import ../paint/picture
import ./aim
import ./cover { Cover }
import ./fingers
import ./marks { Marks }
import ./spotlights { Spotlights }

pub view Stage() {
  live frame = game.scene.trunk.frame

  <div class="stage">
    <div
      class="trunk"
      class.hunting={game.phase == :hunting}
      class.hidden={game.phase is :flying | :paused}
      style.--ratio={F64(@frame.width) / F64(@frame.height)}
    >
      <canvas
        id="trunk"
        key="{game.scene.trunk.seed} {game.scene.trunk.wood.name} {@frame.name}"
        width={@frame.width * sharpness}
        height={@frame.height * sharpness}
        role="application"
        aria-label="The trunk. Arrow keys aim, and Space pecks."
        tabindex="0"
        autofocus={game.phase == :hunting}
        on.keydown={aim.press(event)}
        on.keyup={aim.release(event)}
        on.blur={aim.release_all()}
        on.pointerdown={press(event)}
        on.mount={
          fingers.listen_to(element)
          await keep_painted(element)
        }
      ></canvas>
      if game.phase is :over | :review { <Spotlights/> } else { <aim.Ring/> }
      <Marks/>
    </div>
    <Cover/>
  </div>
}

// The browser can take away what's on a canvas, even one that's out of sight. One that it has lost
// can't be painted until it's restored.
var is_lost = false
var is_wiped = false

fn keep_painted(canvas: HTMLCanvasElement) {
  pen = canvas.get_context("2d") else return
  @is_lost = false
  canvas.on_contextlost(_ => note_wipe(is_lost: true))
  canvas.on_contextrestored(_ => note_wipe(is_lost: false))
  loop {
    await until not @is_lost
    @is_wiped = false
    bare_trunk = backdrop.paint(game.scene.trunk)
    bare_trunk.on_contextlost(_ => note_wipe(is_lost: @is_lost))
    while not @is_wiped {
      painted = game.hunt.survival
      picture.draw(pen, game.scene, bare_trunk, painted)
      if game.is_blank { await end_blank() }
      await until game.hunt.survival != painted or @is_wiped
    }
  }
}

fn note_wipe(is_lost: Bool) {
  @is_lost = is_lost
  @is_wiped = true
  game.set_blank(true)
}

// What has been painted takes a frame or two to reach the screen.
fn end_blank() {
  for _ in 0..2 { _ = await Window.next_frame() }
  game.set_blank(@is_wiped)
}

fn press(event: PointerEvent) {
  if event.button != 0 or event.touch { return }
  frame = game.scene.trunk.frame
  scale = F64(frame.width) / event.width
  aim.put_away()
  game.peck(frame.nearest_spot(event.x * scale, event.y * scale))
}
