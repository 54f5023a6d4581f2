// Keeps the trunk's canvas painted, as larvae are caught and when the browser resets its graphics.
import browser
import ./game
import ./paint/backdrop
import ./paint/picture

// A reset takes the picture through these, in order.
type State =
  | lost  // The browser has taken the canvas away, and it can't be painted until it's restored.
  | wiped  // It can be painted, but the bare trunk has to be painted afresh too.
  | repainting  // The new picture has yet to reach the screen.
  | showing

var state = State.showing

pub live is_blank = @state != :showing

pub fn keep_painted(canvas: HTMLCanvasElement) {
  pen = canvas.get_context("2d") else return

  // This is a new canvas, so it doesn't wait for an earlier one to be restored.
  if @state == :lost { @state = :wiped }
  canvas.on_contextlost(_ => @state = :lost)
  canvas.on_contextrestored(_ => @state = :wiped)
  loop {
    await until @state != :lost
    if @state == :wiped { @state = :repainting }

    // The bare trunk is on a canvas that's out of sight, which can be lost by itself.
    bare_trunk = backdrop.paint(game.scene.trunk)
    bare_trunk.on_contextlost(_ => if @state != :lost { @state = :wiped })
    while @state is :repainting | :showing {
      painted = game.play.hunt().survival
      picture.draw(pen, game.scene, bare_trunk, painted)
      if @state == :repainting { await finish_repainting() }
      await until game.play.hunt().survival != painted or @state is :lost | :wiped
    }
  }
}

// What has been painted takes a frame or two to reach the screen, and another reset may come first.
fn finish_repainting() {
  for _ in 0..2 { _ = await Window.next_frame() }
  if @state == :repainting { @state = :showing }
}
