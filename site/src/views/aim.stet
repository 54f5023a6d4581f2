// Hunting by keyboard: the arrow keys steer a ring over the trunk, and Space or Enter pecks at it.
import ../game
import ../paint/pen { Point }
import ../rules/layout { Spot, reach }

// These are in units a second. The ring starts slowly, so that a tap can line it up.
const first_speed = 220.0
const top_speed = 720.0
const acceleration = 1100.0

// There's no ring until a key has been pressed.
var ring: Point? = none
var held_keys = Set<Text>()

live spot = @ring.map(point => game.scene.trunk.frame.nearest_spot(point.x, point.y))

pub fn press(event: KeyEvent) {
  if event.ctrl or event.meta or event.alt or game.phase is not (:title | :hunting) { return }
  match event.key {
    "ArrowLeft" | "ArrowRight" | "ArrowUp" | "ArrowDown" => @held_keys.add(event.key)
    " " | "Enter" => if not event.repeat and @spot is some(spot) { game.peck(spot) }
    else => return
  }

  event.prevent_default()
  frame = game.scene.trunk.frame
  if @ring is none {
    @ring = Point { x: F64(frame.width / 2), y: F64(frame.height / 2) }
  }
}

pub fn release(event: KeyEvent) { @held_keys.swap_remove(event.key) }

// A key that's let go while the focus is elsewhere is never reported.
pub fn release_all() { @held_keys = Set<Text>() }

pub fn put_away() { @ring = none }

task steer {
  run while not @held_keys.is_empty() and game.phase is :title | :hunting

  var speed = first_speed, last_frame = await Window.next_frame()
  loop {
    now = await Window.next_frame()
    seconds = min(now - last_frame, 100.0) / 1000.0
    last_frame = now
    move_by(speed * seconds)
    speed = min(speed + acceleration * seconds, top_speed)
  }
}

fn move_by(distance: F64) {
  from = @ring else return
  frame = game.scene.trunk.frame
  @ring = Point {
    x: (from.x + axis("ArrowLeft", "ArrowRight") * distance).clamp(0.0, F64(frame.width)),
    y: (from.y + axis("ArrowUp", "ArrowDown") * distance).clamp(0.0, F64(frame.height)),
  }
}

fn axis(backward: Str, forward: Str) -> F64 {
  F64(Int(@held_keys.has(forward)) - Int(@held_keys.has(backward)))
}

pub view Ring() {
  at = @spot else return
  frame = game.scene.trunk.frame

  <svg class="ring" viewBox="0 0 {frame.width} {frame.height}" aria-hidden="true">
    <circle cx={at.x} cy={at.y} r={reach}/>
  </svg>
}
