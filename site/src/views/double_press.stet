// When a button changes the screen, the rest of a double click or tap does nothing to what has
// appeared. Stet's own guard covers only controls, and runs out while a slow device draws.
import browser
import ../paint/pen { Point }
import ../rules/burst { double_click_time }
import ./fingers

// This is in pixels.
const double_press_distance = 20.0

// However long a screen took to draw, nobody can mean a press on it any sooner than this afterward.
const reaction_time = 250ms

// `at` is on the screen, which a scroll or a zoom doesn't move, and `in_window` is in the window.
data Press { button: Element, at: Point, in_window: Point }

var first: Press? = none

// Where the pointer last came down, and whether that made a double click with `first`.
var down_at = Point { x: 0.0, y: 0.0 }
var is_second = false

// The window hears of each event before the page's elements do.
pub fn guard() {
  window.on_pointerdown(event => note_down(event), capture: true)
  window.on_pointerup(event => drop_if(@is_second, event), capture: true)
  window.on_mousedown(event => drop_if(@is_second, event), capture: true)
  window.on_click(event => note_click(event), capture: true)
  window.on_touchstart(event => note_touch(event), capture: true, passive: false)
}

// A press that's made while the page is drawing is heard late, but before the frame after that.
action await_second_half() {
  restart if running

  ends = Clock.monotonic() + Duration.from_ms(double_click_time)
  for _ in 0..2 { _ = await Window.next_frame() }
  await sleep(max(ends - Clock.monotonic(), reaction_time))
}

fn follows_first(at: Point) -> Bool {
  press = @first else return false
  await_second_half.running and press.at.distance_to(at).round() <= double_press_distance
}

fn has_changed_screen() -> Bool {
  press = @first else return false
  not press.button.contains(document.element_from_point(press.in_window.x, press.in_window.y))
    or press.button.matches(":disabled")
}

fn drop_if(is_second: Bool, event: Event) {
  if not (is_second and has_changed_screen()) { return }
  event.prevent_default()
  event.stop_immediate_propagation()
}

fn note_down(event: browser.PointerEvent) {
  @down_at = Point { x: event.screen_x, y: event.screen_y }
  @is_second = follows_first(@down_at)
  drop_if(@is_second, event)
}

fn note_touch(event: TouchEvent) {
  drop_if(event.changed_touches.any(touch => follows_first(fingers.on_screen(touch))), event)
}

fn note_click(event: browser.PointerEvent) {
  is_by_key = event.detail == 0
  if is_by_key { return }
  drop_if(@is_second, event)
  if event.default_prevented { return }

  button = event.target_element?.closest("button") else return
  @first = Press { button, at: @down_at, in_window: Point { x: event.client_x, y: event.client_y } }
  await_second_half()
}
