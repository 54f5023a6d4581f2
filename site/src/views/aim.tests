import test_tabs { BrowserTab, becomes_true, css, wait }
import ../helpers { first_spots, open_game, start_hunt }

with test_tabs

fn ring_at(tab: BrowserTab, axis: Str) -> Int {
  tab.attribute(css(".ring circle"), axis)?.to_int() else panic("there's no ring")
}

// Taps a key until the ring is close to `goal`.
fn steer_to(tab: BrowserTab, axis: Str, goal: Int, back: Str, forth: Str) {
  while (ring_at(tab, axis) - goal).abs() > 12 {
    (from, key) = (ring_at(tab, axis), if ring_at(tab, axis) < goal { forth } else { back })
    tab.key_down(key)
    expect becomes_true(1s, () => ring_at(tab, axis) != from)
    tab.key_up(key)
  }
}

test "a larva can be caught with the keys alone, and a held Space pecks just once" {
  set_time_limit(2m)
  tab = open_game()
  start_hunt(tab)

  // The first press only shows the ring.
  tab.press("space")
  expect (ring_at(tab, "cx"), ring_at(tab, "cy")) == (440, 390)
  prey = first_spots.min_by(spot => (spot.x - 440).abs() + (spot.y - 390).abs()) else return
  steer_to(tab, "cx", prey.x, "left", "right")
  steer_to(tab, "cy", prey.y, "up", "down")
  tab.key_down("space")
  wait(1s)
  tab.key_repeat("space")
  tab.key_up("space")
  expect tab.texts(css(".tally")) == ["1 of 12 caught"]
}

test "the ring stops at the edge, and a key that's let go during a pause doesn't stick" {
  set_time_limit(2m)
  tab = open_game()
  start_hunt(tab)
  tab.key_down("left")
  wait(2s)
  tab.key_up("left")
  expect ring_at(tab, "cx") == 0

  tab.key_down("down")
  tab.press("p")
  expect tab.is_visible("Paused")
  tab.key_up("down")
  tab.press("escape")
  wait(1s)
  expect not tab.is_visible("Paused") and ring_at(tab, "cy") == 390
  expect tab.is_focused(css("#trunk"))
}

test "Enter shows the ring and then pecks, an arrow with Ctrl leaves it, and a click puts it away" {
  set_time_limit(2m)
  tab = open_game()
  start_hunt(tab)
  tab.press("enter")
  expect (ring_at(tab, "cx"), ring_at(tab, "cy")) == (440, 390)
  expect tab.texts(css(".tally")) == ["0 of 12 caught"]

  for key in ["ctrl", "right"] { tab.key_down(key) }
  wait(500ms)
  for key in ["right", "ctrl"] { tab.key_up(key) }
  expect (ring_at(tab, "cx"), ring_at(tab, "cy")) == (440, 390)
  tab.press("enter")
  expect tab.texts(css(".tally")) == ["1 of 12 caught"]

  wait(1s)
  helpers.peck(tab, Spot { x: 614, y: 338 })
  expect tab.texts(css(".tally")) == ["2 of 12 caught"] and tab.count(css(".ring")) == 0
}
