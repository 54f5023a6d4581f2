// Pecking by finger. This listens to touch events, since once any finger slides, even one beside
// the trunk, the browser may cancel or withhold the pointer events of all the others.
import browser
import ../game
import ../paint/pen { Point }
import ../rules/layout { Spot }
import ../viewport
import ./aim

// A finger that stays within this many pixels counts as still.
const slack = 15.0

// A finger pecks the spot where it came down, but only as it lifts, since it may be part of a
// pinch. `from` is where it was on the screen when the latest finger joined it. A thumb is a finger
// that was already down beside the trunk.
data Finger { spot: Spot, from: Point, zoom: F64, has_thumb: Bool }

var fingers = Map<Int, Finger>()

// How far apart all the fingers on the screen were, when one last came or went.
var first_spread = 0.0

// A pen pecks as a mouse does, but some browsers send touch events for it too.
var is_pen_down = false

pub fn listen_to(trunk: HTMLCanvasElement) {
  @fingers = Map<Int, Finger>()
  trunk.on_pointerdown(event => @is_pen_down = event.pointer_type == "pen")
  window.on_pointerup(_ => @is_pen_down = false)
  window.on_pointercancel(_ => @is_pen_down = false)
  trunk.on_touchstart(event => put_down(event, trunk), passive: true)
  trunk.on_touchmove(event => slide(event), passive: true)
  trunk.on_touchend(event => lift(event))
  trunk.on_touchcancel(event => {
    for touch in event.changed_touches { _ = @fingers.swap_remove(touch.identifier) }
  })

  window.on_touchstart(event => @first_spread = spread(event.touches), passive: true)
  window.on_touchend(event => @first_spread = spread(event.touches))
  window.on_touchmove(event => keep_from_browser(event), passive: false)
}

pub fn on_screen(touch: Touch) -> Point { Point { x: touch.screen_x, y: touch.screen_y } }

fn zoom() -> F64 { window.visual_viewport?.scale else 1.0 }

fn put_down(event: TouchEvent, trunk: HTMLCanvasElement) {
  if @is_pen_down { return }
  aim.put_away()
  (box, frame) = (trunk.get_bounding_client_rect(), game.scene.trunk.frame)
  has_thumb = event.touches.size > event.target_touches.size
  for touch in event.target_touches {
    if event.changed_touches.any(it => it.identifier == touch.identifier) {
      spot = frame.spot_at_pixel(touch.client_x - box.x, touch.client_y - box.y, box.width)
      @fingers[touch.identifier] = Finger { spot, from: on_screen(touch), zoom: zoom(), has_thumb }
    } else if edit @fingers.get(touch.identifier) is some(finger) {
      finger.from = on_screen(touch)
    }
  }
}

// In a hunt, a lone finger may slip. Any other slide on the trunk is a pinch or a scroll.
fn slide(event: TouchEvent) {
  if game.phase == :hunting and event.target_touches.size == 1 { return }
  if event.target_touches.any(has_slid) { @fingers = Map<Int, Finger>() }
}

fn has_slid(touch: Touch) -> Bool {
  finger = @fingers.get(touch.identifier) else return false
  finger.from.distance_to(on_screen(touch)) > slack
}

fn spread(touches: [Touch]) -> F64 {
  touches.sum(touch => on_screen(touch).distance_to(on_screen(touches[0])))
}

// The browser would take a thumb that slides away from a tap for a pinch, and it can't be stopped
// once it has begun to follow any slide. So in a hunt, it's given only the slides that it needs.
fn keep_from_browser(event: TouchEvent) {
  if game.phase is not (:flying | :hunting) or viewport.is_zoomed or not event.cancelable { return }
  is_tap = @fingers.any((_, finger) => finger.has_thumb) and not event.touches.any(has_slid)
  is_pinch = spread(event.touches) > @first_spread + slack and not is_tap
  is_scroll = event.touches.size == 1 and panel_scrolls()
  if not (is_pinch or is_scroll) { event.prevent_default() }
}

fn panel_scrolls() -> Bool {
  panel = document.query_selector(".panel") else return false
  panel.scroll_height > panel.client_height
}

fn lift(event: TouchEvent) {
  for touch in event.changed_touches {
    finger = @fingers.swap_remove(touch.identifier) else continue
    if finger.zoom == zoom() { game.peck(finger.spot) }
  }
}
