// Double clicks and taps on the trunk of the first hunt.
import math { tau }
import random { Rng }
import test_tabs { BrowserTab, css, wait }
import ../helpers { first_spots, open_game, peck, phone, start_hunt, time_left }
import ../paint/pen { Point }
import ../rules/layout { Frame, Spot }
import ../rules/season { Season, Setup }

with test_tabs

const flake = Spot { x: 700, y: 600 }
const other_flake = Spot { x: 300, y: 700 }
const larvas_edge = Spot { x: 634, y: 338 }
const beside_larva = Spot { x: 644, y: 338 }

// The page counts larvae from 1.
const larva_2 = 1

expect first_spots[larva_2] == Spot { x: 614, y: 338 }

// The ring starts on a larva, so to use the keys, that second goes on steering it to bare bark.
fn after_one_second(steering: Bool = false) -> BrowserTab {
  tab = open_game()
  start_hunt(tab)
  if steering { tab.key_down("left") }
  wait(900ms)
  if steering { tab.key_up("left") }
  expect time_left(tab) == "29.0 s"
  tab
}

fn peck_twice(tab: BrowserTab, first: Spot, second: Spot, gap: Duration = 200ms) {
  peck(tab, first)
  wait(gap)
  peck(tab, second)
}

fn panel(tab: BrowserTab) -> List<Text> { tab.texts(css("[role=timer], .tally > *")) }

type Input = mouse | finger | keys

test "a double click on bare bark is one wrong peck, by mouse, finger or keys" {
  set_time_limit(2m)
  input = each(Input.mouse, Input.finger, Input.keys)
  tab = after_one_second(steering: input == :keys)
  for half, spot in [flake, Spot { x: 705, y: 603 }] {
    if half == 1 { wait(200ms) }
    match input {
      :mouse => peck(tab, spot)
      :finger => helpers.tap(tab, spot, :wide)
      :keys => tab.press("space")
    }
  }

  expect panel(tab) == ["26.8 s", "0 of 12 caught", "1 wrong, −2 s"]
  expect tab.texts(css(".cost")) == ["−2 s"] and tab.count(css(".beak")) == 1
}

test "two double clicks are two wrong pecks in the panel, the review and the save" {
  set_time_limit(2m)
  tab = after_one_second()
  peck_twice(tab, flake, Spot { x: 705, y: 603 })
  wait(1s)
  peck_twice(tab, other_flake, other_flake)
  expect panel(tab) == ["21.6 s", "0 of 12 caught", "2 wrong, −6 s"]
  tab.click("Give up")
  wait(1s)
  expect tab.is_visible("The brood lasted 30.0 s on average, and you made 2 wrong pecks.")
  expect helpers.kept(tab).records[0].wrong_pecks == 2
}

test "a second peck is charged if it's half a second late, or over 12 units away" {
  set_time_limit(2m)
  (second, gap, costs, left) = each(
    (Spot { x: 712, y: 600 }, 499ms, "−2 s", "26.5 s"),
    (flake, 500ms, "−2 s, −4 s", "22.5 s"),
    (Spot { x: 709, y: 609 }, 200ms, "−2 s, −4 s", "22.8 s"),
  )
  tab = after_one_second()
  peck_twice(tab, flake, second, gap: gap)
  expect tab.texts(css(".cost")).join(", ") == costs and time_left(tab) == left
}

test "after a catch, a second half is free beside the larva, or anywhere on it" {
  set_time_limit(2m)
  (first, second) = each((larvas_edge, beside_larva), (Spot { x: 594, y: 338 }, larvas_edge))
  tab = after_one_second()
  peck_twice(tab, first, second)
  expect panel(tab) == ["28.8 s", "1 of 12 caught"] and tab.count(css(".beak")) == 1
  tab.click("Give up")
  expect helpers.kept(tab).records[0].survival[larva_2] == 1000
}

test "a second half catches a hiding larva, and its wrong first half stays charged" {
  set_time_limit(2m)
  tab = after_one_second()
  peck_twice(tab, beside_larva, larvas_edge)
  expect panel(tab) == ["26.8 s", "1 of 12 caught", "1 wrong, −2 s"]
  tab.click("Give up")
  expect helpers.kept(tab).records[0].survival[larva_2] == 3200
}

test "the first half of a fourth double click ends the hunt" {
  set_time_limit(2m)
  tab = after_one_second()
  for turn, spot in [flake, other_flake, flake] {
    if turn > 0 { wait(1s) }
    peck_twice(tab, spot, spot)
  }

  expect panel(tab) == ["12.4 s", "0 of 12 caught", "3 wrong, −14 s"]
  wait(1s)
  peck(tab, other_flake)
  expect tab.is_visible("The hunt is over")
  wait(200ms)
  peck(tab, other_flake)
  wait(1s)
  expect tab.is_visible("You missed 12.") and tab.has_text(css(".summary"), "made 4 wrong pecks")
}

test "wrong pecks cost 2, 4 and 8 seconds, and a fourth ends the hunt, as single or double clicks" {
  set_time_limit(2m)
  clicks = each(1, 2)
  tab = after_one_second()
  for turn, spot in [flake, other_flake, flake] {
    if turn > 0 { wait(1s) }
    for _ in 0..clicks { peck(tab, spot) }
  }

  expect tab.texts(css(".cost")) == ["−2 s", "−4 s", "−8 s"]
  expect panel(tab) == ["13.0 s", "0 of 12 caught", "3 wrong, −14 s"]
  wait(1s)
  for _ in 0..clicks { peck(tab, other_flake) }
  wait(1s)
  expect tab.is_visible("You missed 12.") and tab.has_text(css(".summary"), "made 4 wrong pecks")
}

test "a peck on a larva that's only just been caught begins no burst, but may continue one" {
  set_time_limit(2m)
  (first, second, shown) =
    each((594, 634, "26.6 s, 1 of 12 caught, 1 wrong, −2 s"), (634, 636, "28.6 s, 1 of 12 caught"))
  tab = after_one_second()
  peck_twice(tab, Spot { x: first, y: 338 }, Spot { x: second, y: 338 })
  wait(200ms)
  peck(tab, beside_larva)
  expect panel(tab).join(", ") == shown
}

test "a pause takes nothing from the half second" {
  set_time_limit(2m)
  tab = after_one_second()
  peck(tab, flake)
  tab.click("Pause")
  wait(5s)
  start_hunt(tab, "Keep hunting")
  peck(tab, flake)
  expect tab.is_visible("1 wrong, −2 s")
}

test "taps catch larvae while a thumb that has slid rests beside the trunk" {
  set_time_limit(2m)
  (x, y) = each((150.0, 70.0), (30.0, 750.0))
  tab = open_game(device: phone(width: 390, height: 760))
  start_hunt(tab)
  tab.finger_down(css(".field"), x, y, finger: 2)
  tab.finger_move(css(".field"), x, y - 20.0, finger: 2)
  for spot in [Spot { x: 439, y: 360 }, Spot { x: 499, y: 238 }, Spot { x: 256, y: 772 }] {
    helpers.tap(tab, spot, :tall)
    wait(600ms)
  }

  tab.finger_up(finger: 2)
  expect tab.texts(css(".tally > *")) == ["3 of 12 caught"]
}

// A thumb beside the trunk, which drifts about a point by up to 20 pixels.
data Thumb { tab: BrowserTab, x: F64, y: F64 }

fn Thumb.shift(self, edit rng: Rng) {
  to = Point.at_angle(rng.float() * tau, 20.0)
  @tab.finger_move(css(".field"), @x + to.x, @y + to.y, finger: 3)
}

fn touch(tab: BrowserTab, spot: Spot, frame: Frame, finger: Int) {
  (x, y) = helpers.on_screen(tab, spot, frame)
  tab.finger_down(css("#trunk"), x, y, finger: finger)
}

fn slide(tab: BrowserTab, spot: Spot, frame: Frame, finger: Int) {
  (x, y) = helpers.on_screen(tab, spot, frame)
  tab.finger_move(css("#trunk"), x, y, finger: finger)
}

type Gesture = tap | slipping_tap | two_taps | wrong_tap | pinch_inward
type Grip = in_flight | in_hunt

test "whatever a thumb does beside the trunk, each gesture on the trunk does what it always does" {
  set_time_limit(4m)
  (width, height, frame) = each((390, 760, Frame.tall), (760, 390, Frame.wide))
  (grip, is_restless) = (each(Grip.in_flight, Grip.in_hunt), each(false, true))
  var rng = random.new(u32(width + 2 * Int(grip) + Int(is_restless)))
  var gestures = Gesture.all.list()
  rng.shuffle(edit gestures)

  tab = open_game(device: phone(width: width, height: height))
  thumb = Thumb { tab, x: 30.0, y: 30.0 }
  tab.click("Start hunting")
  if grip == :in_hunt { wait(2s) }
  tab.finger_down(css(".field"), thumb.x, thumb.y, finger: 3)
  if grip == :in_flight { thumb.shift(edit rng) }
  wait(2s)

  spots = Season(Setup { ..helpers.setup, frame }).scene(0).layout.spots
  var caught = 0, wrong = List<Text>()
  for gesture in gestures {
    touch(tab, if gesture == :wrong_tap { helpers.bare_bark } else { spots[caught] }, frame, 1)
    if is_restless { thumb.shift(edit rng) }
    if gesture is :two_taps | :pinch_inward { touch(tab, spots[caught + 1], frame, 2) }

    // Neither of these spreads the fingers, which would zoom.
    if gesture == :slipping_tap { slide(tab, helpers.bare_bark, frame, 1) }
    if gesture == :pinch_inward { slide(tab, spots[caught + 1], frame, 1) }
    tab.finger_up()
    if gesture is :two_taps | :pinch_inward { tab.finger_up(finger: 2) }
    match gesture {
      :tap | :slipping_tap => caught += 1
      :two_taps => caught += 2
      :wrong_tap => wrong.push("1 wrong, −2 s")
      :pinch_inward => {}
    }

    wait(600ms)
    expect tab.texts(css(".tally > *")) == ["{caught} of 12 caught"] + wrong
  }

  // Spreading the thumb and a finger is still a pinch.
  touch(tab, Spot { x: 100, y: 100 }, frame, 1)
  slide(tab, Spot { x: 500, y: 700 }, frame, 1)
  wait(200ms)
  tab.finger_up()
  expect tab.is_visible("Paused") and tab.texts(css(".tally > *")) == ["4 of 12 caught"] + wrong
}

test "in practice, a finger that scrolls the page doesn't peck, and a tap beside a thumb does" {
  set_time_limit(2m)
  tab = open_game(device: phone(width: 390, height: 760))
  touch(tab, helpers.bare_bark, :tall, 1)
  tab.finger_move(css("#trunk"), 14.0, -40.0)
  tab.finger_up()
  expect tab.count(css(".beak")) == 0

  tab.finger_down(css(".rules"), 30.0, 5.0, finger: 3)
  tab.finger_move(css(".rules"), 30.0, -15.0, finger: 3)
  helpers.tap(tab, helpers.bare_bark, :tall)
  expect tab.texts(css(".cost")) == ["−2 s"]
}
