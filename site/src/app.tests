import json
import math { tau }
import random { Rng }
import test_tabs { BrowserTab, css, role, wait }
import ./helpers {
  Device, bare_bark, color_at, fits, open_game, open_report, peck, phone, setup, start_hunt,
  steady_season,
}
import ./paint/pen { Point }
import ./rules/hunt { Time }
import ./rules/layout { Frame, Spot, margin }
import ./rules/season { Record, Season, Setup }
import ./saved { Diary }

with test_tabs

test "a practice peck takes the larva that's drawn under it, and a wrong one shows its cost" {
  set_time_limit(2m)
  tab = open_game()
  spots = Season(Setup { ..setup, seed: ~setup.seed }).scene(0).layout.spots
  before = spots.map(spot => color_at(tab, spot))
  peck(tab, spots[4])
  for larva, spot in spots {
    expect (color_at(tab, spot) != before[larva]) == (larva == 4)
  }

  expect tab.count(css(".cost")) == 0
  peck(tab, bare_bark)
  expect tab.count(css(".cost")) == 1
}

test "choosing birch paints a pale trunk" {
  set_time_limit(2m)
  tab = open_game()
  row = List.filled_by(20, i => Spot { x: 100 + 35 * i, y: 14 })
  expect row.sum(spot => color_at(tab, spot).r) < 20 * 120
  tab.click("Birch")
  expect row.sum(spot => color_at(tab, spot).r) > 20 * 120
}

test "on a phone the trunk is tall, a tap catches a larva, and no screen is too wide" {
  set_time_limit(2m)
  tab = open_game(device: phone())
  expect not tab.overflows_horizontally(css("html, .panel"))

  start_hunt(tab)
  box = tab.bounding_box(css("#trunk"))
  expect box.width > 350.0 and fits(box, 360, 700, slack: 0.0)
  spot = Season(Setup { ..setup, frame: :tall }).scene(0).layout.spots[0]
  tab.finger_down(css("#trunk"), F64(spot.x) * box.width / 560.0, F64(spot.y) * box.width / 560.0)
  tab.finger_up()
  helpers.peck(tab, bare_bark, frame: :tall)
  expect tab.is_visible("1 of 12 caught") and tab.is_visible("1 wrong, −2 s")
  expect tab.bounding_box(css("#trunk")) == box

  tab.click("Give up")
  wait(1s)
  expect tab.is_visible("You missed 11.") and not tab.overflows_horizontally(css("html, .panel"))
}

test "the notice that a hunt wasn't saved doesn't cover the next hunt's larvae" {
  set_time_limit(2m)
  tab = open_game()
  tab.resize(360, 640)
  tab.set_storage_full(true)
  start_hunt(tab)
  tab.click("Give up")
  wait(1s)
  tab.press_in("Hunt their young", "enter")
  wait(2s)
  expect tab.is_enabled("Pause") and tab.has_text(role(:alert), "couldn't be saved")
  expect not tab.bounding_box(role(:alert)).overlaps(tab.bounding_box(css("#trunk")))
}

test "wherever a larva can lie, nothing is over the trunk, in any window and with any notice" {
  set_time_limit(4m)
  (first_width, frame) = each((1280, Frame.wide), (400, Frame.tall))
  tab = open_game(device: Device { width: first_width })
  tab.set_storage_full(true)
  tab.click("Sound")
  start_hunt(tab)
  expect tab.is_visible(role(:alert))
  for (width, height) in [(1280, 800), (844, 390), (700, 700), (320, 480)] {
    tab.resize(width, height)
    box = tab.bounding_box(css("#trunk"))
    expect fits(box, width, height)
    scale = box.width / F64(frame.width)
    for step in 0..25 {
      x = margin + (frame.width - 2 * margin) * (step % 5) / 4
      y = margin + (frame.height - 2 * margin) * (step / 5) / 4

      // This fails if something else is at that point.
      tab.point_at(css("#trunk"), F64(x) * scale, F64(y) * scale)
    }
  }
}

test "the report fits a phone" {
  set_time_limit(2m)
  tab = open_report(Diary.of(steady_season()))
  tab.resize(360, 700)
  expect not tab.overflows_horizontally(css("html"))
}

test "the page survives random use" {
  set_time_limit(4m)
  tab = open_game()
  start_hunt(tab)
  tab.run_random_steps(30)
}

fn tall_season(hunts: Int) -> Diary {
  survival: List<Time> = List.filled_by(12, i => if i == 11 { 30_000 } else { 1000 * (i + 1) })
  Diary { frame: :tall, seed: 7, records: List.filled(hunts, Record { survival, wrong_pecks: 0 }) }
}

// Presses a pixel of the window, whatever is there.
fn press_at(tab: BrowserTab, x: F64, y: F64, by_finger: Bool) {
  top = css(if tab.count(css("dialog")) > 0 { "dialog" } else { "html" })
  box = tab.bounding_box(top)
  if by_finger {
    tab.finger_down(top, x - box.x, y - box.y)
    tab.finger_up()
  } else {
    tab.point_at(top, x - box.x, y - box.y)
    tab.pointer_down()
    tab.pointer_up()
  }
}

fn middle_of(tab: BrowserTab, button: Str) -> (F64, F64) {
  tab.hover(button)  // This brings it onto the screen.
  box = tab.bounding_box(button)
  (box.x + box.width / 2.0, box.y + box.height / 2.0)
}

test "a double tap on See your last family tree shows the report, and starts no hunt" {
  set_time_limit(2m)
  (height, by_finger) = each((844, true), (760, true), (844, false))
  tab = open_game(device: phone(width: 390, height: height), diary: tall_season(7))
  (x, y) = middle_of(tab, "See your last family tree")
  press_at(tab, x, y, by_finger)
  wait(200ms)
  press_at(tab, x, y, by_finger)
  expect tab.is_visible("The family tree")
  wait(35s)
  expect tab.is_visible("The family tree") and helpers.kept(tab) == tall_season(7)
  tab.tap("Breed four more generations")
  expect tab.texts(css("h1")) == ["Generation 7"]
}

test "a slow double click on Keep hunting goes on with no charge" {
  set_time_limit(2m)
  tab = open_game()
  start_hunt(tab)
  tab.click("Pause")
  (x, y) = middle_of(tab, "Keep hunting")
  press_at(tab, x, y, false)
  wait(480ms)
  press_at(tab, x, y, false)
  wait(1s)
  expect tab.is_enabled("Pause") and tab.texts(css(".tally > *")) == ["0 of 12 caught"]
}

// Presses a button somewhere along its width, and then all round that point within half a second.
fn expect_only_first_press(tab: BrowserTab, button: Str, by_finger: Bool, edit rng: Rng) {
  (middle, y) = middle_of(tab, button)
  x = middle + (rng.float() - 0.5) * 0.7 * tab.bounding_box(button).width
  press_at(tab, x, y, by_finger)
  for (gap, distance) in [(10ms, 20.0), (190ms, 0.0), (150ms, 20.0), (149ms, 20.0)] {
    wait(gap)
    before = (button, tab.screen(), tab.count(css(".mark")))
    off = Point.at_angle(rng.float() * tau, distance)
    press_at(tab, x + off.x, y + off.y, by_finger)
    expect (button, tab.screen(), tab.count(css(".mark"))) == before
  }

  wait(1s)
}

test "whichever button changes the screen, a second press does nothing to what has appeared" {
  set_time_limit(4m)
  (width, height, by_finger) =
    each((390, 844, false), (375, 560, true), (760, 390, true), (1280, 800, false))
  var rng = random.new(u32(width))
  tab = open_game(device: phone(width: width, height: height), diary: tall_season(6))
  for button in [
    "Start hunting", "Keep it", "Continue: Rematch", "Pause", "Keep hunting", "Give up",
    "Save this one instead", "See the family tree", "Hunt on a new tree",
    "See your last family tree", "Hunt on a new tree", "Start hunting", "Replace it", "Give up",
    "Hunt their young",
  ] {
    // Another tab's save makes the review offer to replace it.
    if button == "Pause" { tab.store(:local, "season", json.encode(tall_season(1))) }
    expect_only_first_press(tab, button, by_finger, edit rng)
  }

  expect tab.texts(css("h1")) == ["Generation 2"]
}

test "a second press counts if it's half a second later, further away, or on the same switch" {
  set_time_limit(2m)
  (gap, distance) = each((500ms, 0.0), (200ms, 22.0))
  tab = open_game(device: phone(width: 390, height: 844), diary: tall_season(7))
  tab.double_click("Sound")
  expect tab.attribute("Sound", "aria-pressed") == "true" and tab.stored(:local, "muted") == "false"

  (x, y) = middle_of(tab, "See your last family tree")
  press_at(tab, x, y, false)
  wait(gap)
  press_at(tab, x + distance, y, false)
  expect tab.texts(css("h1")) == ["Generation 7"]
}
