import json
import math { tau }
import random { Rng }
import test_tabs { BrowserTab, css, wait }
import ../helpers { give_up_on, open_game, phone, same_hunts, shapeless_diary, start_hunt }

with test_tabs

// Presses a pixel of the window, whatever is there.
fn press_at(tab: BrowserTab, x: F64, y: F64, by_finger: Bool) {
  top = css(if tab.count(css("dialog")) > 0 { "dialog" } else { "html" })
  box = tab.bounding_box(top)
  if by_finger {
    tab.finger_down(top, x - box.x, y - box.y)
    tab.finger_up()
  } else {
    tab.point_at(top, x - box.x, y - box.y)
    tab.pointer_down()
    tab.pointer_up()
  }
}

fn middle_of(tab: BrowserTab, button: Str) -> (F64, F64) {
  tab.hover(button)  // This brings it onto the screen.
  box = tab.bounding_box(button)
  (box.x + box.width / 2.0, box.y + box.height / 2.0)
}

test "a double tap on See your last family tree shows the report, and starts no hunt" {
  set_time_limit(2m)
  (height, by_finger) = each((844, true), (760, true), (844, false))
  tab = open_game(device: phone(width: 390, height: height), diary: same_hunts(7, :tall))
  (x, y) = middle_of(tab, "See your last family tree")
  press_at(tab, x, y, by_finger)
  wait(200ms)
  press_at(tab, x, y, by_finger)
  expect tab.is_visible("The family tree")
  wait(35s)
  expect tab.is_visible("The family tree") and helpers.kept(tab) == same_hunts(7, :tall)
  tab.tap("Breed four more generations")
  expect tab.texts(css("h1")) == ["Generation 7"]
}

test "a double click on Keep hunting, quick or slow, goes on with no charge" {
  set_time_limit(2m)
  is_slow = each(false, true)
  tab = open_game()
  start_hunt(tab)
  tab.click("Pause")
  if is_slow {
    (x, y) = middle_of(tab, "Keep hunting")
    press_at(tab, x, y, false)
    wait(480ms)
    press_at(tab, x, y, false)
  } else {
    tab.double_click("Keep hunting")
  }

  wait(1s)
  expect tab.is_enabled("Pause") and tab.is_visible(css("#trunk"))
  expect tab.texts(css(".tally > *")) == ["0 of 12 caught"]
}

test "a double click on Hunt their young skips no generation" {
  set_time_limit(2m)
  tab = open_game()
  give_up_on(tab, "Start hunting")
  tab.double_click("Hunt their young")
  wait(2s)
  expect tab.texts(css("h1")) == ["Generation 2"] and tab.is_visible("0 of 12 caught")
  expect tab.is_enabled("Pause")
}

test "the second half of a double click doesn't choose Replace it, which appears under it" {
  set_time_limit(2m)
  tab = open_game(diary: shapeless_diary(3))
  tab.resize(390, 760)
  start = tab.bounding_box("Start hunting")
  tab.click("Start hunting")
  replace_it = tab.bounding_box("Replace it")
  tab.press("escape")
  tab.point_at("Start hunting", replace_it.x + 20.0 - start.x, replace_it.y + 20.0 - start.y)
  tab.double_click("Start hunting")
  wait(2s)
  expect tab.count(css(".hud")) == 0 and tab.is_visible("Replace it")
}

// Presses a button somewhere along its width, and then all round that point within half a second.
fn expect_only_first_press(tab: BrowserTab, button: Str, by_finger: Bool, edit rng: Rng) {
  (middle, y) = middle_of(tab, button)
  x = middle + (rng.float() - 0.5) * 0.7 * tab.bounding_box(button).width
  press_at(tab, x, y, by_finger)
  for (gap, distance) in [(10ms, 20.0), (190ms, 0.0), (150ms, 20.0), (149ms, 20.0)] {
    wait(gap)
    before = (button, tab.screen(), tab.count(css(".mark")))
    off = Point.at_angle(rng.float() * tau, distance)
    press_at(tab, x + off.x, y + off.y, by_finger)
    expect (button, tab.screen(), tab.count(css(".mark"))) == before
  }

  wait(1s)
}

test "whichever button changes the screen, a second press does nothing to what has appeared" {
  set_time_limit(4m)
  (width, height, by_finger) =
    each((390, 844, false), (375, 560, true), (760, 390, true), (1280, 800, false))
  var rng = random.new(u32(width))
  tab = open_game(device: phone(width: width, height: height), diary: same_hunts(6, :tall))
  for button in [
    "Start hunting", "Keep it", "Continue: Rematch", "Pause", "Keep hunting", "Give up",
    "Save this one instead", "See the family tree", "Hunt on a new tree",
    "See your last family tree", "Hunt on a new tree", "Start hunting", "Replace it", "Give up",
    "Hunt their young",
  ] {
    // Another tab's save makes the review offer to replace it.
    if button == "Pause" {
      tab.store(:local, "season", json.encode(same_hunts(1, :tall)))
    }

    expect_only_first_press(tab, button, by_finger, edit rng)
  }

  expect tab.texts(css("h1")) == ["Generation 2"]
}

test "a second press counts if it's half a second later, further away, or on the same switch" {
  set_time_limit(2m)
  (gap, distance) = each((500ms, 0.0), (200ms, 22.0))
  tab = open_game(device: phone(width: 390, height: 844), diary: same_hunts(7, :tall))
  tab.double_click("Sound")
  expect tab.attribute("Sound", "aria-pressed") == "true" and tab.stored(:local, "muted") == "false"

  (x, y) = middle_of(tab, "See your last family tree")
  press_at(tab, x, y, false)
  wait(gap)
  press_at(tab, x + distance, y, false)
  expect tab.texts(css("h1")) == ["Generation 7"]
}
