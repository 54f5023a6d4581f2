import test_tabs { BrowserTab, css, wait }
import ../helpers { fits, open_game, start_hunt, time_left }

with test_tabs

data Phone { tab: BrowserTab, width: Int, height: Int }

// A box is in the screen's pixels, even during a zoom.
fn Phone.zoom(self) -> F64 { @tab.bounding_box(css(".field")).width / F64(@width) }

// Holds a finger at a point, and slides another toward the far corner. How much one slide zooms
// varies from run to run, so this goes on until it's enough. The zoom lasts while they're down.
fn Phone.pinch(self, x: F64, y: F64, zoom: F64) {
  (width, height) = (F64(@width), F64(@height))
  across = (if x > width / 2.0 { 0.0 } else { width }) - x
  down = (if y > height / 2.0 { 0.0 } else { height }) - y
  @tab.finger_down(css(".field"), x, y)
  @tab.finger_down(css(".field"), x + across / 10.0, y + down / 10.0, finger: 2)
  for step in 3..20 {
    part = F64(step) / 20.0
    @tab.finger_move(css(".field"), x + across * part, y + down * part, finger: 2)
    if @zoom() >= zoom { break }
  }

  wait(200ms)
  expect @zoom() >= zoom
}

fn Phone.let_go(self) {
  @tab.finger_up()
  @tab.finger_up(finger: 2)
  wait(200ms)
  expect @tab.count(message()) == 0
}

fn message() -> Text { css("p", showing: "Zoom out") }

fn Phone.expect_readable_message(self) {
  box = @tab.bounding_box(message())
  expect fits(box, @width, @height, slack: 0.0)
  expect box.width > 200.0 and box.height > 20.0 and not @tab.overflows_horizontally(message())
}

test "zoomed in on a corner, the hunt waits, and the whole message about it is on the screen" {
  set_time_limit(2m)

  // These are the panel's top left corner, and the trunk's bottom right.
  (x, y) = each((5.0, 5.0), (385.0, 730.0))
  tab = open_game(device: helpers.phone(width: 390, height: 760))
  start_hunt(tab)
  phone = Phone { tab, width: 390, height: 760 }
  phone.pinch(x, y, 3.7)
  wait(2s)
  expect time_left(tab) == "29.9 s"
  phone.expect_readable_message()

  phone.let_go()
  start_hunt(tab, "Keep hunting")
  expect time_left(tab) == "29.9 s" and tab.texts(css(".tally")) == ["0 of 12 caught"]
  wait(1s)
  expect time_left(tab) == "29.0 s"  // The clock starts at the next frame.
}

test "wherever and however far you pinch, it costs nothing, and the whole message is on screen" {
  set_time_limit(4m)
  (width, height) = each((390, 760), (760, 390), (320, 480))
  tab = open_game(device: helpers.phone(width: width, height: height))
  start_hunt(tab)
  phone = Phone { tab, width, height }
  for step in 0..9 {
    (column, row) = (step % 3, step / 3)
    (x, y) = (F64(width) * [0.05, 0.5, 0.95][column], F64(height) * [0.03, 0.5, 0.9][row])

    // The fingers have most room to spread from a corner.
    phone.pinch(x, y, [2.5, 1.5, 1.1][column % 2 + row % 2])
    expect tab.texts(css(".tally")) == ["0 of 12 caught"]
    phone.expect_readable_message()
    phone.let_go()
    start_hunt(tab, "Keep hunting")
  }
}

test "the message follows the screen over the page" {
  set_time_limit(2m)
  tab = open_game(device: helpers.phone(width: 390, height: 760))
  start_hunt(tab)
  phone = Phone { tab, width: 390, height: 760 }
  phone.pinch(5.0, 5.0, 3.7)
  before = tab.bounding_box(css(".field"))

  // The focus moves the screen without changing the zoom.
  tab.focus("Sound")
  wait(200ms)
  expect tab.bounding_box(css(".field")).y < before.y - 100.0
  phone.expect_readable_message()
}

test "whenever the trunk goes blank, the clock and pecks wait until it's back" {
  set_time_limit(2m)
  tab = open_game()

  // The hunt has a new canvas, so it doesn't wait for this one.
  tab.fire_event(css("#trunk"), "contextlost")
  start_hunt(tab)
  left = time_left(tab)
  tab.fire_event(css("#trunk"), "contextlost")
  if each(false, true) {
    for button in ["Pause", "Keep hunting"] { tab.click(button) }
  }

  wait(5s)
  helpers.peck(tab, helpers.bare_bark)
  expect time_left(tab) == left and tab.is_visible("The clock waits until the trunk is redrawn.")

  tab.fire_event(css("#trunk"), "contextrestored")
  wait(1s)
  helpers.peck(tab, helpers.first_spots[0])
  expect time_left(tab) != left and tab.texts(css(".tally > *")) == ["1 of 12 caught"]
  expect tab.texts(css(".cover p")).is_empty()
}
