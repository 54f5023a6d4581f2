// Pecking by mouse or pen, which peck as they come down. A finger is left to fingers.stet.
import ../game
import ./aim

pub fn press(event: PointerEvent) {
  if event.button != 0 or event.touch { return }
  aim.put_away()
  game.peck(game.scene.trunk.frame.spot_at_pixel(event.x, event.y, event.width))
}
