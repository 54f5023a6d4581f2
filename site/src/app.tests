import test_tabs { css, wait }
import ./helpers { bare_bark, fits, open_game, phone, setup, start_hunt }
import ./rules/season { Season, Setup }

with test_tabs

test "on a phone the trunk is tall, a tap catches a larva, and no screen is too wide" {
  set_time_limit(2m)
  tab = open_game(device: phone())
  expect not tab.overflows_horizontally(css("html, .panel"))

  start_hunt(tab)
  box = tab.bounding_box(css("#trunk"))
  expect box.width > 350.0 and fits(box, 360, 700, slack: 0.0)
  spot = Season(Setup { ..setup, frame: :tall }).scene(0).layout.spots[0]
  helpers.tap(tab, spot, :tall)
  helpers.peck(tab, bare_bark, frame: :tall)
  expect tab.is_visible("1 of 12 caught") and tab.is_visible("1 wrong, −2 s")
  expect tab.bounding_box(css("#trunk")) == box

  tab.click("Give up")
  wait(1s)
  expect tab.is_visible("You missed 11.") and not tab.overflows_horizontally(css("html, .panel"))
}

test "the page survives random use" {
  set_time_limit(4m)
  tab = open_game()
  start_hunt(tab)
  tab.run_random_steps(30)
}
