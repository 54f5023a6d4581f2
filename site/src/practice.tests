// Practice on the first screen, as the page shows it.
import test_tabs { css, wait }
import ./helpers { bare_bark, color_at, open_game, peck, setup, start_hunt, time_left }
import ./rules/layout { Spot }
import ./rules/season { Season, Setup }

with test_tabs

const spots: List<Spot> = Season(Setup { ..setup, seed: ~setup.seed }).scene(0).layout.spots

test "a practice peck takes the larva that's drawn under it, and a wrong one shows its cost" {
  set_time_limit(2m)
  tab = open_game()
  before = spots.map(spot => color_at(tab, spot))
  peck(tab, spots[4])
  for larva, spot in spots {
    expect (color_at(tab, spot) != before[larva]) == (larva == 4)
  }

  expect tab.count(css(".cost")) == 0
  peck(tab, bare_bark)
  expect tab.count(css(".cost")) == 1
}

test "practice pecks don't count in the first hunt" {
  set_time_limit(2m)
  tab = open_game()
  peck(tab, bare_bark)
  start_hunt(tab)
  expect time_left(tab) == "29.9 s" and tab.texts(css(".tally")) == ["0 of 12 caught"]
}

test "in practice too, a second half is free for just under half a second" {
  set_time_limit(2m)
  tab = open_game()
  peck(tab, bare_bark)
  wait(499ms)
  peck(tab, bare_bark)
  expect tab.texts(css(".cost")) == ["−2 s"]
  wait(500ms)
  peck(tab, bare_bark)
  expect tab.texts(css(".cost")) == ["−2 s", "−4 s"]

  // Practice still has no time limit, which would start the prices again.
  wait(1m)
  peck(tab, bare_bark)
  expect tab.texts(css(".cost")) == ["−2 s", "−4 s", "−8 s"]
}

test "a second half is free even when the first made the practice start again" {
  set_time_limit(2m)
  tab = open_game()
  for _ in 0..6 {
    peck(tab, bare_bark)
    wait(200ms)
    peck(tab, bare_bark)
    wait(1s)
  }

  expect tab.texts(css(".cost")) == ["−2 s", "−4 s", "−8 s", "−16 s", "−2 s", "−4 s"]
}

test "in practice, a double click on the last larva catches it once, and all 12 come back" {
  set_time_limit(2m)
  tab = open_game()
  last = Spot { x: 492, y: 679 }
  hiding = spots.map(spot => color_at(tab, spot))
  for spot in spots.filter(spot => spot != last) + [last] { peck(tab, spot) }
  wait(200ms)
  peck(tab, last)
  expect spots.map(spot => color_at(tab, spot)) == hiding and tab.count(css(".cost")) == 0

  wait(1s)
  peck(tab, last)
  expect spots.filter(spot => not hiding.has(color_at(tab, spot))) == [last]
}
