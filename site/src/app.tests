import test_tabs { css, role, wait }
import ./helpers {
  Device, bare_bark, color_at, fits, open_game, open_report, peck, phone, setup, start_hunt,
  steady_season,
}
import ./rules/layout { Frame, Spot, margin }
import ./rules/season { Season, Setup }
import ./saved { Diary }

with test_tabs

test "a practice peck takes the larva that's drawn under it, and a wrong one shows its cost" {
  set_time_limit(2m)
  tab = open_game()
  spots = Season(Setup { ..setup, seed: ~setup.seed }).scene(0).layout.spots
  before = spots.map(spot => color_at(tab, spot))
  peck(tab, spots[4])
  for larva, spot in spots {
    expect (color_at(tab, spot) != before[larva]) == (larva == 4)
  }

  expect tab.count(css(".cost")) == 0
  peck(tab, bare_bark)
  expect tab.count(css(".cost")) == 1
}

test "choosing birch paints a pale trunk" {
  set_time_limit(2m)
  tab = open_game()
  row = List.filled_by(20, i => Spot { x: 100 + 35 * i, y: 14 })
  expect row.sum(spot => color_at(tab, spot).r) < 20 * 120
  tab.click("Birch")
  expect row.sum(spot => color_at(tab, spot).r) > 20 * 120
}

test "on a phone the trunk is tall, a tap catches a larva, and no screen is too wide" {
  set_time_limit(2m)
  tab = open_game(device: phone())
  expect not tab.overflows_horizontally(css("html, .panel"))

  start_hunt(tab)
  box = tab.bounding_box(css("#trunk"))
  expect box.width > 350.0 and fits(box, 360, 700, slack: 0.0)
  spot = Season(Setup { ..setup, frame: :tall }).scene(0).layout.spots[0]
  tab.finger_down(css("#trunk"), F64(spot.x) * box.width / 560.0, F64(spot.y) * box.width / 560.0)
  tab.finger_up()
  helpers.peck(tab, bare_bark, frame: :tall)
  expect tab.is_visible("1 of 12 caught") and tab.is_visible("1 wrong, −2 s")
  expect tab.bounding_box(css("#trunk")) == box

  tab.click("Give up")
  wait(1s)
  expect tab.is_visible("You missed 11.") and not tab.overflows_horizontally(css("html, .panel"))
}

test "the notice that a hunt wasn't saved doesn't cover the next hunt's larvae" {
  set_time_limit(2m)
  tab = open_game()
  tab.resize(360, 640)
  tab.set_storage_full(true)
  start_hunt(tab)
  tab.click("Give up")
  wait(1s)
  tab.press_in("Hunt their young", "enter")
  wait(2s)
  expect tab.is_enabled("Pause") and tab.has_text(role(:alert), "couldn't be saved")
  expect not tab.bounding_box(role(:alert)).overlaps(tab.bounding_box(css("#trunk")))
}

test "wherever a larva can lie, nothing is over the trunk, in any window and with any notice" {
  set_time_limit(4m)
  (first_width, frame) = each((1280, Frame.wide), (400, Frame.tall))
  tab = open_game(device: Device { width: first_width })
  tab.set_storage_full(true)
  tab.click("Sound")
  start_hunt(tab)
  expect tab.is_visible(role(:alert))
  for (width, height) in [(1280, 800), (844, 390), (700, 700), (320, 480)] {
    tab.resize(width, height)
    box = tab.bounding_box(css("#trunk"))
    expect fits(box, width, height)
    scale = box.width / F64(frame.width)
    for step in 0..25 {
      x = margin + (frame.width - 2 * margin) * (step % 5) / 4
      y = margin + (frame.height - 2 * margin) * (step / 5) / 4

      // This fails if something else is at that point.
      tab.point_at(css("#trunk"), F64(x) * scale, F64(y) * scale)
    }
  }
}

test "the report fits a phone" {
  set_time_limit(2m)
  tab = open_report(Diary.of(steady_season()))
  tab.resize(360, 700)
  expect not tab.overflows_horizontally(css("html"))
}

test "the page survives random use" {
  set_time_limit(4m)
  tab = open_game()
  start_hunt(tab)
  tab.run_random_steps(30)
}
