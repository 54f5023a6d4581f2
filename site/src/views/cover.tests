import test_tabs { BrowserTab, css, open_blank_tab, wait }
import ../helpers { start_hunt, time_left }

with test_tabs

fn message() -> Text { css("p", showing: "Zoom out") }

fn hunt_on_phone(width: Int, height: Int) -> BrowserTab {
  tab = open_blank_tab()
  tab.add_touch_screen()
  tab.resize(width, height)
  tab.visit("/?tree=7")
  tab.set_frame_rate(10)
  start_hunt(tab)
  tab
}

// Spreads two fingers from a point, across and down. The zoom lasts while they're down.
fn pinch(tab: BrowserTab, selector: Str, x: F64, y: F64, across: F64, down: F64) {
  tab.finger_down(css(selector), x, y)
  tab.finger_down(
    css(selector),
    x + across.clamp(-40.0, 40.0),
    y + down.clamp(-40.0, 40.0),
    finger: 2,
  )
  tab.finger_move(css(selector), x + across, y + down, finger: 2)
  wait(200ms)
}

fn let_go(tab: BrowserTab) {
  tab.finger_up()
  tab.finger_up(finger: 2)
  wait(200ms)
}

fn zoom(tab: BrowserTab, width: Int) -> F64 { tab.bounding_box(css(".field")).width / F64(width) }

// A box is in the screen's pixels, even during a zoom.
fn expect_readable_message(tab: BrowserTab, width: Int, height: Int) {
  box = tab.bounding_box(message())
  expect box.x >= 0.0 and box.x + box.width <= F64(width)
  expect box.y >= 0.0 and box.y + box.height <= F64(height)
  expect box.width > 200.0 and box.height > 20.0 and not tab.overflows_horizontally(message())
}

test "zoomed in on a corner, the hunt waits, and the whole message about it is on the screen" {
  set_time_limit(2m)
  (selector, x, y, spread) = each((".panel", 5.0, 5.0, 295.0), ("#trunk", 385.0, 594.0, -295.0))
  tab = hunt_on_phone(390, 760)
  pinch(tab, selector, x, y, spread, spread)
  expect zoom(tab, 390).is_near(4.0, 0.5)
  left = time_left(tab)
  wait(2s)
  expect time_left(tab) == left and left.starts_with("29.")
  expect_readable_message(tab, 390, 760)

  let_go(tab)
  expect tab.count(message()) == 0 and time_left(tab) == left
  start_hunt(tab, "Keep hunting")
  expect time_left(tab) == left and tab.texts(css(".tally")) == ["0 of 12 caught"]
  wait(1s)
  expect time_left(tab).starts_with("28.")
}

// Drags both fingers together, which moves the screen over the page without zooming.
fn pan(tab: BrowserTab, from: (F64, F64), to: (F64, F64), by: F64) {
  for finger, (x, y) in [from, to] {
    field = tab.bounding_box(css(".field"))
    tab.finger_move(css(".field"), x + by - field.x, y + by - field.y, finger: finger + 1)
  }

  wait(200ms)
}

test "wherever and however far you pinch, it costs nothing, and the message follows the screen" {
  set_time_limit(4m)
  (width, height) = each((390, 760), (760, 390), (320, 480))
  tab = hunt_on_phone(width, height)
  for step in 0..9 {
    (column, row) = (step % 3, step / 3)
    (x, y) = (F64(width) * [0.05, 0.5, 0.95][column], F64(height) * [0.03, 0.5, 0.9][row])
    spread = [130.0, 190.0, 300.0][(column + row) % 3]
    (across, down) =
      (if column == 2 { -spread } else { spread }, if row == 2 { -spread } else { spread })
    pinch(tab, ".field", x, y, across, down)
    expect zoom(tab, width) > 1.1 and tab.texts(css(".tally")) == ["0 of 12 caught"]
    expect_readable_message(tab, width, height)
    before = tab.bounding_box(css(".field"))
    pan(tab, (x, y), (x + across, y + down), if row == 2 { 25.0 } else { -8.0 })
    expect tab.bounding_box(css(".field")) != before
    expect_readable_message(tab, width, height)

    let_go(tab)
    expect tab.count(message()) == 0
    start_hunt(tab, "Keep hunting")
  }
}
