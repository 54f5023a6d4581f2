import test_tabs { BrowserTab, css, wait }
import ./helpers {
  bare_bark, first_spots, give_up_on, kept, open_game, other_bare_bark, phone, same_hunts,
  start_hunt, time_left,
}

with test_tabs

test "the clock counts down, a catch is free, and wrong pecks cost two seconds and then four" {
  set_time_limit(2m)
  tab = open_game()
  start_hunt(tab)
  expect time_left(tab) == "29.9 s"
  wait(3s)
  helpers.peck(tab, first_spots[5])
  expect time_left(tab) == "26.9 s" and tab.texts(css(".tally")) == ["1 of 12 caught"]
  helpers.peck(tab, bare_bark)
  helpers.peck(tab, other_bare_bark)
  expect time_left(tab) == "20.9 s" and tab.is_visible("2 wrong, −6 s")
  expect tab.texts(css(".cost")) == ["−2 s", "−4 s"]
  expect tab.count(css(".crop canvas")) == 1
  expect helpers.portrays(tab, ".crop", helpers.founders[5])
}

test "the clock keeps real time at any frame rate, but charges a stall only a quarter second" {
  set_time_limit(2m)
  (frames_a_second, charged) = each((50, 2.0), (25, 2.0), (5, 2.0), (1, 0.5))
  tab = open_game()
  start_hunt(tab)
  tab.set_frame_rate(frames_a_second)

  // A wait has some short frames of its own, so this compares two that differ by 2 seconds.
  shorter = charge_for(tab, 2s)
  expect (charge_for(tab, 4s) - shorter).is_near(charged, 0.01)
}

fn charge_for(tab: BrowserTab, time: Duration) -> F64 {
  before = seconds_left(tab)
  wait(time)
  before - seconds_left(tab)
}

fn seconds_left(tab: BrowserTab) -> F64 {
  time_left(tab).strip_suffix(" s")?.to_float() else panic("the clock shows no time")
}

test "going to another tab pauses the hunt" {
  set_time_limit(2m)
  tab = open_game()
  start_hunt(tab)
  tab.hide()
  wait(1m)
  tab.show()
  expect tab.is_visible("Paused") and time_left(tab) == "29.9 s"
}

test "a hunt never starts or goes on in a tab that's out of sight" {
  set_time_limit(2m)
  tab = open_game()
  tab.click("Start hunting")
  wait(500ms)
  expect not tab.is_visible(css("#trunk"))
  tab.hide()
  wait(1m)
  tab.show()
  wait(1s)
  expect tab.is_visible("Paused") and time_left(tab) == "30.0 s"

  // The tab is left again during the short wait before the clock would start.
  tab.click("Keep hunting")
  tab.hide()
  wait(1m)
  tab.show()
  wait(1s)
  expect tab.is_visible("Paused") and time_left(tab) == "30.0 s"
}

// In a test, a pinch's zoom lasts only while the fingers are down.
fn zoom_in(tab: BrowserTab) {
  tab.finger_down(css(".panel"), 40.0, 25.0)
  tab.finger_down(css(".panel"), 140.0, 25.0, finger: 2)
  tab.finger_move(css(".panel"), 340.0, 25.0, finger: 2)
}

test "after zooming in on the missed larvae, the next hunt waits with its clock stopped" {
  set_time_limit(2m)
  tab = open_game(device: phone())
  start_hunt(tab)
  tab.click("Give up")
  wait(1s)
  zoom_in(tab)
  tab.press_in("Hunt their young", "enter")
  wait(3s)
  expect time_left(tab) == "30.0 s" and tab.is_visible("Paused")
}

type Stop = title | flying | hunting | paused | resuming

fn go_to(tab: BrowserTab, stop: Stop) {
  if stop == :flying { tab.click("Start hunting") }
  if stop is :title | :flying { return }
  start_hunt(tab)
  if stop != :hunting { tab.press("p") }
  if stop == :resuming { tab.press("p") }
}

test "whenever the page is zoomed in, the clock waits until the whole trunk is back on screen" {
  set_time_limit(4m)
  stop = each(Stop.title, Stop.flying, Stop.hunting, Stop.paused, Stop.resuming)
  tab = open_game(device: phone())
  go_to(tab, stop)
  zoom_in(tab)
  if stop == :title { tab.press_in("Start hunting", "enter") }
  left = time_left(tab)
  for _ in 0..2 {
    wait(2s)
    expect time_left(tab) == left and not tab.is_visible(css("#trunk"))
    expect tab.has_text(css(".field"), "Zoom out")
    tab.press("p")
  }

  wait(1s)
  tab.finger_up()
  tab.finger_up(finger: 2)
  wait(1s)
  expect time_left(tab) == left and not tab.has_text(css(".field"), "Zoom out")
  start_hunt(tab, "Keep hunting")
  wait(1s)
  expect time_left(tab) != left and tab.texts(css(".tally")) == ["0 of 12 caught"]
}

test "a wrong peck that uses up the clock ends the hunt, which is recorded once" {
  set_time_limit(2m)
  tab = open_game()
  start_hunt(tab)
  helpers.peck(tab, first_spots[3])

  // The clock's own task is running too, and would also end the hunt.
  for turn in 0..7 { helpers.peck(tab, [bare_bark, other_bare_bark][turn % 2]) }
  helpers.peck(tab, first_spots[4])
  expect tab.is_visible("1 of 12 caught") and tab.is_visible("4 wrong, −30 s")
  wait(2s)
  expect tab.is_visible("The brood lasted 27.5 s on average, and you made 4 wrong pecks.")
  tab.reload()
  expect tab.is_visible("Continue: Generation 2")
}

test "after the report of a save with no shape, a new season goes on from its own hunts" {
  set_time_limit(4m)
  tab = open_game(diary: same_hunts(7, none))
  for button in ["See your last family tree", "Hunt on a new tree", "Start hunting"] {
    tab.click(button)
    wait(1s)
  }

  for button in ["Replace it"] + List.filled(5, "Hunt their young") + ["Start the rematch"] {
    give_up_on(tab, button)
  }

  tab.click("See the family tree")
  expect tab.texts(css("h1")) == ["They stayed about as hard to find."]
  give_up_on(tab, "Breed four more generations")
  expect kept(tab).frame == :wide
  expect kept(tab).records.map(record => record.missed_count()) == List.filled(8, 12)
}
