import test_tabs { css, wait }
import ./helpers { open_game, start_hunt, time_left }

with test_tabs

test "whenever the trunk goes blank, the clock and pecks wait until it's back" {
  set_time_limit(2m)
  tab = open_game()

  // The hunt has a new canvas, so it doesn't wait for this one.
  tab.fire_event(css("#trunk"), "contextlost")
  start_hunt(tab)
  left = time_left(tab)
  tab.fire_event(css("#trunk"), "contextlost")
  if each(false, true) {
    for button in ["Pause", "Keep hunting"] { tab.click(button) }
  }

  wait(5s)
  helpers.peck(tab, helpers.bare_bark)
  expect time_left(tab) == left and tab.is_visible("The clock waits until the trunk is redrawn.")

  tab.fire_event(css("#trunk"), "contextrestored")
  wait(1s)
  helpers.peck(tab, helpers.first_spots[0])
  expect time_left(tab) != left and tab.texts(css(".tally > *")) == ["1 of 12 caught"]
  expect tab.texts(css(".cover p")).is_empty()
}
