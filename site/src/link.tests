import test_tabs { css }
import ./helpers { first_spots, open_game, start_hunt }

with test_tabs

test "a link that names no wood gives that tree's first hunt on oak" {
  set_time_limit(2m)
  tab = open_game(address: "/?tree=7")
  expect tab.attribute("Oak", "aria-pressed") == "true"
  start_hunt(tab)
  for spot in first_spots[..3] { helpers.peck(tab, spot) }
  expect tab.texts(css(".tally")) == ["3 of 12 caught"]
}

test "a link that's been mangled still opens a game" {
  set_time_limit(2m)
  tab = open_game(address: "/?wood=elm&tree=-99999999999")
  expect tab.attribute("Oak", "aria-pressed") == "true" and tab.is_visible(css("#trunk"))
}
