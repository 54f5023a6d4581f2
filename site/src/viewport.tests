import test_tabs { BrowserTab, css, wait }
import ./helpers { fits, open_game, phone, start_hunt, time_left }

with test_tabs

test "going to another tab pauses the hunt" {
  set_time_limit(2m)
  tab = open_game()
  start_hunt(tab)
  tab.hide()
  wait(1m)
  tab.show()
  expect tab.is_visible("Paused") and time_left(tab) == "29.9 s"
}

test "a hunt never starts or goes on in a tab that's out of sight" {
  set_time_limit(2m)
  tab = open_game()
  tab.click("Start hunting")
  wait(500ms)
  expect not tab.is_visible(css("#trunk"))
  tab.hide()
  wait(1m)
  tab.show()
  wait(1s)
  expect tab.is_visible("Paused") and time_left(tab) == "30.0 s"

  // The tab is left again during the short wait before the clock would start.
  tab.click("Keep hunting")
  tab.hide()
  wait(1m)
  tab.show()
  wait(1s)
  expect tab.is_visible("Paused") and time_left(tab) == "30.0 s"
}

// In a test, a pinch's zoom lasts only while the fingers are down.
fn zoom_in(tab: BrowserTab) {
  tab.finger_down(css(".panel"), 40.0, 25.0)
  tab.finger_down(css(".panel"), 140.0, 25.0, finger: 2)
  tab.finger_move(css(".panel"), 340.0, 25.0, finger: 2)
}

test "after zooming in on the missed larvae, the next hunt waits with its clock stopped" {
  set_time_limit(2m)
  tab = open_game(device: phone())
  start_hunt(tab)
  tab.click("Give up")
  wait(1s)
  zoom_in(tab)
  tab.press_in("Hunt their young", "enter")
  wait(3s)
  expect time_left(tab) == "30.0 s" and tab.is_visible("Paused")
}

type Stop = title | flying | hunting | paused | resuming

fn go_to(tab: BrowserTab, stop: Stop) {
  if stop == :flying { tab.click("Start hunting") }
  if stop is :title | :flying { return }
  start_hunt(tab)
  if stop != :hunting { tab.press("p") }
  if stop == :resuming { tab.press("p") }
}

test "whenever the page is zoomed in, the clock waits until the whole trunk is back on screen" {
  set_time_limit(4m)
  stop = each(Stop.title, Stop.flying, Stop.hunting, Stop.paused, Stop.resuming)
  tab = open_game(device: phone())
  go_to(tab, stop)
  zoom_in(tab)
  if stop == :title { tab.press_in("Start hunting", "enter") }
  left = time_left(tab)
  for _ in 0..2 {
    wait(2s)
    expect time_left(tab) == left and not tab.is_visible(css("#trunk"))
    expect tab.has_text(css(".field"), "Zoom out")
    tab.press("p")
  }

  wait(1s)
  tab.finger_up()
  tab.finger_up(finger: 2)
  wait(1s)
  expect time_left(tab) == left and not tab.has_text(css(".field"), "Zoom out")
  start_hunt(tab, "Keep hunting")
  wait(1s)
  expect time_left(tab) != left and tab.texts(css(".tally")) == ["0 of 12 caught"]
}

data Screen { tab: BrowserTab, width: Int, height: Int }

// A box is in the screen's pixels, even during a zoom.
fn Screen.zoom(self) -> F64 { @tab.bounding_box(css(".field")).width / F64(@width) }

// Holds a finger at a point, and slides another toward the far corner. How much one slide zooms
// varies from run to run, so this goes on until it's enough. The zoom lasts while they're down.
fn Screen.pinch(self, x: F64, y: F64, zoom: F64) {
  (width, height) = (F64(@width), F64(@height))
  across = (if x > width / 2.0 { 0.0 } else { width }) - x
  down = (if y > height / 2.0 { 0.0 } else { height }) - y
  @tab.finger_down(css(".field"), x, y)
  @tab.finger_down(css(".field"), x + across / 10.0, y + down / 10.0, finger: 2)
  for step in 3..20 {
    part = F64(step) / 20.0
    @tab.finger_move(css(".field"), x + across * part, y + down * part, finger: 2)
    if @zoom() >= zoom { break }
  }

  wait(200ms)
  expect @zoom() >= zoom
}

fn Screen.let_go(self) {
  @tab.finger_up()
  @tab.finger_up(finger: 2)
  wait(200ms)
  expect @tab.count(message()) == 0
}

fn message() -> Text { css("p", showing: "Zoom out") }

fn Screen.expect_readable_message(self) {
  box = @tab.bounding_box(message())
  expect fits(box, @width, @height, slack: 0.0)
  expect box.width > 200.0 and box.height > 20.0 and not @tab.overflows_horizontally(message())
}

test "zoomed in on a corner, the hunt waits, and the whole message about it is on the screen" {
  set_time_limit(2m)

  // These are the panel's top left corner, and the trunk's bottom right.
  (x, y) = each((5.0, 5.0), (385.0, 730.0))
  tab = open_game(device: phone(width: 390, height: 760))
  start_hunt(tab)
  screen = Screen { tab, width: 390, height: 760 }
  screen.pinch(x, y, 3.7)
  wait(2s)
  expect time_left(tab) == "29.9 s"
  screen.expect_readable_message()

  screen.let_go()
  start_hunt(tab, "Keep hunting")
  expect time_left(tab) == "29.9 s" and tab.texts(css(".tally")) == ["0 of 12 caught"]
  wait(1s)
  expect time_left(tab) == "29.0 s"  // The clock starts at the next frame.
}

test "wherever and however far you pinch, it costs nothing, and the whole message is on screen" {
  set_time_limit(4m)
  (width, height) = each((390, 760), (760, 390), (320, 480))
  tab = open_game(device: phone(width: width, height: height))
  start_hunt(tab)
  screen = Screen { tab, width, height }
  for step in 0..9 {
    (column, row) = (step % 3, step / 3)
    (x, y) = (F64(width) * [0.05, 0.5, 0.95][column], F64(height) * [0.03, 0.5, 0.9][row])

    // The fingers have most room to spread from a corner.
    screen.pinch(x, y, [2.5, 1.5, 1.1][column % 2 + row % 2])
    expect tab.texts(css(".tally")) == ["0 of 12 caught"]
    screen.expect_readable_message()
    screen.let_go()
    start_hunt(tab, "Keep hunting")
  }
}

test "the message follows the screen over the page" {
  set_time_limit(2m)
  tab = open_game(device: phone(width: 390, height: 760))
  start_hunt(tab)
  screen = Screen { tab, width: 390, height: 760 }
  screen.pinch(5.0, 5.0, 3.7)
  before = tab.bounding_box(css(".field"))

  // The focus moves the screen without changing the zoom.
  tab.focus("Sound")
  wait(200ms)
  expect tab.bounding_box(css(".field")).y < before.y - 100.0
  screen.expect_readable_message()
}
