import test_tabs { css }
import ./helpers { bare_bark, color_at, open_game, peck, setup }
import ./rules/layout { Spot }
import ./rules/season { Season, Setup }

with test_tabs

test "a practice peck takes the larva that's drawn under it, and a wrong one shows its cost" {
  tab = open_game()
  spots = Season(Setup { ..setup, seed: ~setup.seed }).scene(0).layout.spots
  before = spots.map(spot => color_at(tab, spot))
  peck(tab, spots[4])
  for larva, spot in spots {
    expect (color_at(tab, spot) != before[larva]) == (larva == 4)
  }

  expect tab.count(css(".cost")) == 0
  peck(tab, bare_bark)
  expect tab.count(css(".cost")) == 1
}

test "choosing birch paints a pale trunk" {
  tab = open_game()
  row = List.filled_by(20, i => Spot { x: 100 + 35 * i, y: 14 })
  expect row.sum(spot => color_at(tab, spot).r) < 20 * 120
  tab.click("Birch")
  expect row.sum(spot => color_at(tab, spot).r) > 20 * 120
}
