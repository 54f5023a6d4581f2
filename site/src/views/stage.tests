import test_tabs { css, role, wait }
import ../helpers { Device, fits, open_game, start_hunt, time_left, trunk_shape }
import ../rules/layout { Frame, margin }

with test_tabs

test "the whole trunk is in the window during a hunt, however the window changes" {
  set_time_limit(2m)
  (first_width, frame, narrowest) = each((1280, Frame.wide, 300.0), (400, Frame.tall, 200.0))
  tab = open_game(device: Device { width: first_width })
  start_hunt(tab)
  for (width, height) in [
    (1280, 800), (1920, 700), (390, 700), (844, 390), (320, 480), (700, 700),
  ] {
    tab.resize(width, height)
    box = tab.bounding_box(css("#trunk"))
    expect fits(box, width, height) and trunk_shape(tab) == frame and box.width > narrowest
    expect not box.overlaps(tab.bounding_box(css(".hud")))
  }
}

test "wherever a larva can lie, nothing is over the trunk, in any window and with any notice" {
  set_time_limit(4m)
  (first_width, frame) = each((1280, Frame.wide), (400, Frame.tall))
  tab = open_game(device: Device { width: first_width })
  tab.set_storage_full(true)
  tab.click("Sound")
  start_hunt(tab)
  expect tab.is_visible(role(:alert))
  for (width, height) in [(1280, 800), (844, 390), (700, 700), (320, 480)] {
    tab.resize(width, height)
    box = tab.bounding_box(css("#trunk"))
    expect fits(box, width, height)
    scale = box.width / F64(frame.width)
    for step in 0..25 {
      x = margin + (frame.width - 2 * margin) * (step % 5) / 4
      y = margin + (frame.height - 2 * margin) * (step / 5) / 4

      // This fails if something else is at that point.
      tab.point_at(css("#trunk"), F64(x) * scale, F64(y) * scale)
    }
  }
}

test "the notice that a hunt wasn't saved doesn't cover the next hunt's larvae" {
  set_time_limit(2m)
  tab = open_game()
  tab.resize(360, 640)
  tab.set_storage_full(true)
  start_hunt(tab)
  tab.click("Give up")
  wait(1s)
  tab.press_in("Hunt their young", "enter")
  wait(2s)
  expect tab.is_enabled("Pause") and tab.has_text(role(:alert), "couldn't be saved")
  expect not tab.bounding_box(role(:alert)).overlaps(tab.bounding_box(css("#trunk")))
}

test "a pause stops the clock, and hides the trunk so that it can't be studied" {
  set_time_limit(2m)
  tab = open_game()
  start_hunt(tab)
  expect tab.is_visible(css("#trunk"))
  tab.click("Pause")
  wait(1m)
  expect time_left(tab) == "29.9 s" and not tab.is_visible(css("#trunk"))
  tab.click("Keep hunting")
  wait(1600ms)  // The clock starts at the first frame after a short wait.
  expect time_left(tab) == "28.9 s" and tab.is_visible(css("#trunk"))
}
