import math { tau }
import random { Rng }
import test_tabs { BrowserTab, css, wait }
import ../helpers { bare_bark, open_game, phone, start_hunt }
import ../rules/layout { Frame }
import ../rules/season { Season, Setup }

with test_tabs

fn touch(tab: BrowserTab, spot: Spot, frame: Frame, finger: Int) {
  (x, y) = helpers.on_screen(tab, spot, frame)
  tab.finger_down(css("#trunk"), x, y, finger: finger)
}

fn slide_to(tab: BrowserTab, spot: Spot, frame: Frame, finger: Int) {
  (x, y) = helpers.on_screen(tab, spot, frame)
  tab.finger_move(css("#trunk"), x, y, finger: finger)
}

test "a finger pecks where it came down, even if it slips, and two taps that overlap both count" {
  set_time_limit(2m)
  tab = open_game(device: phone())
  start_hunt(tab)
  spots = Season(Setup { ..helpers.setup, frame: :tall }).scene(0).layout.spots
  touch(tab, spots[0], :tall, 1)
  tab.finger_move(css("#trunk"), 5.0, 5.0)
  tab.finger_up()
  expect tab.texts(css(".tally")) == ["1 of 12 caught"]

  for finger in 1..=2 { touch(tab, spots[finger], :tall, finger) }
  for finger in 1..=2 { tab.finger_up(finger: finger) }
  helpers.tap(tab, bare_bark, :tall)
  expect tab.is_visible("3 of 12 caught") and tab.is_visible("1 wrong, −2 s")
}

test "a touch that the browser cancels doesn't peck, and the next tap does" {
  set_time_limit(2m)
  tab = open_game(device: phone(width: 390, height: 760))
  start_hunt(tab)
  larva = Spot { x: 439, y: 360 }
  touch(tab, larva, :tall, 1)
  tab.cancel_touch()
  expect tab.texts(css(".tally > *")) == ["0 of 12 caught"]
  wait(600ms)
  helpers.tap(tab, larva, :tall)
  expect tab.texts(css(".tally > *")) == ["1 of 12 caught"]
}

test "taps catch larvae while a thumb that has slid rests beside the trunk" {
  set_time_limit(2m)
  (x, y) = each((150.0, 70.0), (30.0, 750.0))
  tab = open_game(device: phone(width: 390, height: 760))
  start_hunt(tab)
  tab.finger_down(css(".field"), x, y, finger: 2)
  tab.finger_move(css(".field"), x, y - 20.0, finger: 2)
  for spot in [Spot { x: 439, y: 360 }, Spot { x: 499, y: 238 }, Spot { x: 256, y: 772 }] {
    helpers.tap(tab, spot, :tall)
    wait(600ms)
  }

  tab.finger_up(finger: 2)
  expect tab.texts(css(".tally > *")) == ["3 of 12 caught"]
}

// A thumb beside the trunk, which drifts about a point by up to 20 pixels.
data Thumb { tab: BrowserTab, x: F64, y: F64 }

fn Thumb.shift(self, edit rng: Rng) {
  to = Point.at_angle(rng.float() * tau, 20.0)
  @tab.finger_move(css(".field"), @x + to.x, @y + to.y, finger: 3)
}

type Gesture = tap | slipping_tap | two_taps | wrong_tap | pinch_inward
type Grip = in_flight | in_hunt

test "whatever a thumb does beside the trunk, each gesture on the trunk does what it always does" {
  set_time_limit(4m)
  (width, height, frame) = each((390, 760, Frame.tall), (760, 390, Frame.wide))
  (grip, is_restless) = (each(Grip.in_flight, Grip.in_hunt), each(false, true))
  var rng = random.new(u32(width + 2 * Int(grip) + Int(is_restless)))
  var gestures = Gesture.all.list()
  rng.shuffle(edit gestures)

  tab = open_game(device: phone(width: width, height: height))
  thumb = Thumb { tab, x: 30.0, y: 30.0 }
  tab.click("Start hunting")
  if grip == :in_hunt { wait(2s) }
  tab.finger_down(css(".field"), thumb.x, thumb.y, finger: 3)
  if grip == :in_flight { thumb.shift(edit rng) }
  wait(2s)

  spots = Season(Setup { ..helpers.setup, frame }).scene(0).layout.spots
  var caught = 0, wrong = List<Text>()
  for gesture in gestures {
    touch(tab, if gesture == :wrong_tap { helpers.bare_bark } else { spots[caught] }, frame, 1)
    if is_restless { thumb.shift(edit rng) }
    if gesture is :two_taps | :pinch_inward { touch(tab, spots[caught + 1], frame, 2) }

    // Neither of these spreads the fingers, which would zoom.
    if gesture == :slipping_tap { slide_to(tab, helpers.bare_bark, frame, 1) }
    if gesture == :pinch_inward { slide_to(tab, spots[caught + 1], frame, 1) }
    tab.finger_up()
    if gesture is :two_taps | :pinch_inward { tab.finger_up(finger: 2) }
    match gesture {
      :tap | :slipping_tap => caught += 1
      :two_taps => caught += 2
      :wrong_tap => wrong.push("1 wrong, −2 s")
      :pinch_inward => {}
    }

    wait(600ms)
    expect tab.texts(css(".tally > *")) == ["{caught} of 12 caught"] + wrong
  }

  // Spreading the thumb and a finger is still a pinch.
  touch(tab, Spot { x: 100, y: 100 }, frame, 1)
  slide_to(tab, Spot { x: 500, y: 700 }, frame, 1)
  wait(200ms)
  tab.finger_up()
  expect tab.is_visible("Paused") and tab.texts(css(".tally > *")) == ["4 of 12 caught"] + wrong
}

test "a finger that scrolls the first screen doesn't peck, and a tap beside a thumb does" {
  set_time_limit(2m)
  tab = open_game(device: phone(width: 390, height: 760))
  touch(tab, helpers.bare_bark, :tall, 1)
  tab.finger_move(css("#trunk"), 14.0, -40.0)
  tab.finger_up()
  expect tab.count(css(".beak")) == 0

  tab.finger_down(css(".rules"), 30.0, 5.0, finger: 3)
  tab.finger_move(css(".rules"), 30.0, -15.0, finger: 3)
  helpers.tap(tab, helpers.bare_bark, :tall)
  expect tab.texts(css(".cost")) == ["−2 s"]
}
