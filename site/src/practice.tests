// Practice on the first screen, as the page shows it.
import test_tabs { BrowserTab, TestColor, css, wait }
import ./helpers { bare_bark, color_at, open_game, peck, setup, start_hunt, time_left }
import ./rules/layout { Spot }
import ./rules/season { Season, Setup }

with test_tabs

const spots: List<Spot> = Season(Setup { ..setup, seed: ~setup.seed }).scene(0).layout.spots
const a_larva = Spot { x: 631, y: 446 }
const flake = Spot { x: 800, y: 700 }

// The color in the middle of each larva's spot.
fn colors(tab: BrowserTab) -> List<TestColor> { spots.map(spot => color_at(tab, spot)) }

// The spots that have changed since they had the colors of their larvae.
fn missing(tab: BrowserTab, hiding: [TestColor]) -> List<Spot> {
  var gone = List<Spot>()
  for larva, spot in spots {
    if color_at(tab, spot) != hiding[larva] { gone.push(spot) }
  }

  gone
}

test "a practice peck takes the larva that's drawn under it, and a wrong one shows its cost" {
  set_time_limit(2m)
  tab = open_game()
  hiding = colors(tab)
  peck(tab, spots[4])
  expect missing(tab, hiding) == [spots[4]] and tab.count(css(".cost")) == 0
  peck(tab, bare_bark)
  expect tab.count(css(".cost")) == 1
}

test "practice pecks don't count in the first hunt" {
  set_time_limit(2m)
  tab = open_game()
  peck(tab, bare_bark)
  start_hunt(tab)
  expect time_left(tab) == "29.9 s" and tab.texts(css(".tally")) == ["0 of 12 caught"]
}

test "in practice too, a second half is free for just under half a second" {
  set_time_limit(2m)
  tab = open_game()
  peck(tab, bare_bark)
  wait(499ms)
  peck(tab, bare_bark)
  expect tab.texts(css(".cost")) == ["−2 s"]
  wait(500ms)
  peck(tab, bare_bark)
  expect tab.texts(css(".cost")) == ["−2 s", "−4 s"]

  // Practice still has no time limit, which would start the prices again.
  wait(1m)
  peck(tab, bare_bark)
  expect tab.texts(css(".cost")) == ["−2 s", "−4 s", "−8 s"]
}

test "a second half is free even when the first made the practice start again" {
  set_time_limit(2m)
  tab = open_game()
  for _ in 0..6 {
    peck(tab, bare_bark)
    wait(200ms)
    peck(tab, bare_bark)
    wait(1s)
  }

  expect tab.texts(css(".cost")) == ["−2 s", "−4 s", "−8 s", "−16 s", "−2 s", "−4 s"]
}

test "in practice, a double click on the last larva catches it once, and all 12 come back" {
  set_time_limit(2m)
  tab = open_game()
  last = Spot { x: 492, y: 679 }
  hiding = colors(tab)
  for spot in spots.filter(spot => spot != last) + [last] { peck(tab, spot) }
  wait(200ms)
  peck(tab, last)
  expect colors(tab) == hiding and tab.count(css(".cost")) == 0

  wait(1s)
  peck(tab, last)
  expect spots.filter(spot => not hiding.has(color_at(tab, spot))) == [last]
}

test "choosing the same wood again brings back the larvae, and clears the marks and their price" {
  set_time_limit(2m)
  tab = open_game()
  bark: List<Spot> = [flake, Spot { x: 100, y: 700 }]
  (hiding, first_bark) = (colors(tab), bark.map(spot => color_at(tab, spot)))
  for spot in [a_larva] + bark {
    peck(tab, spot)
    wait(1s)
  }

  expect missing(tab, hiding) == [a_larva] and tab.texts(css(".cost")) == ["−2 s", "−4 s"]
  tab.click("Oak")
  expect tab.count(css(".mark")) == 0
  expect colors(tab) == hiding and bark.map(spot => color_at(tab, spot)) == first_bark
  peck(tab, flake)
  expect tab.texts(css(".cost")) == ["−2 s"]
}

test "while the trunk is blank a practice peck does nothing, and then practice goes on as it was" {
  set_time_limit(2m)
  tab = open_game()
  hiding = colors(tab)
  peck(tab, a_larva)
  tab.fire_event(css("#trunk"), "contextlost")
  for spot in [Spot { x: 551, y: 471 }, flake] {
    wait(1s)
    peck(tab, spot)

    // The one mark is the catch's, which has faded.
    expect tab.count(css(".mark")) == 1 and tab.count(css(".morsel")) == 1
  }

  tab.fire_event(css("#trunk"), "contextrestored")
  wait(1s)
  expect missing(tab, hiding) == [a_larva]
  peck(tab, flake)
  expect tab.texts(css(".cost")) == ["−2 s"]
}
