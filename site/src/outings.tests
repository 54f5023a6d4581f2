import test_tabs { BrowserTab, TestColor, css }
import ./helpers { first_spots, open_game, start_hunt }
import ./rules/layout { Spot }

with test_tabs

test "a reload doesn't give back the larvae that were found, in the same places" {
  set_time_limit(2m)
  tab = open_game()
  start_hunt(tab)
  for spot in first_spots[..4] { helpers.peck(tab, spot) }
  helpers.peck(tab, helpers.bare_bark)
  expect tab.texts(css(".tally strong")) == ["4 of 12 caught"]

  tab.reload()
  start_hunt(tab)
  for spot in first_spots[..4] { helpers.peck(tab, spot) }
  expect tab.texts(css(".tally strong")) == ["0 of 12 caught"]
}

// Starts a hunt, and adds its bark to those that have been seen. No larva reaches the top edge.
fn expect_new_stretch(tab: BrowserTab, button: Str, edit seen: List<List<TestColor>>) {
  start_hunt(tab, button)
  bark = List.filled_by(4, i => helpers.color_at(tab, Spot { x: 200 + 150 * i, y: 14 }))
  expect not seen.has(bark)
  seen.push(bark)
}

test "however a hunt is reached, it's on a stretch of trunk that this browser hasn't shown" {
  set_time_limit(4m)
  (hunted, button) = each(
    (0, "Start hunting"),
    (3, "Continue: Generation 4"),
    (6, "Continue: Rematch"),
    (11, "Continue: Second rematch"),
  )
  tab = open_game(
    diary: if hunted < 7 { helpers.shapeless_diary(hunted) } else { helpers.wide_diary(hunted) }
  )

  // The hunt is begun, begun again after a reload, and begun in a second tab.
  var seen = List<List<TestColor>>()
  expect_new_stretch(tab, button, edit seen)
  tab.reload()
  expect_new_stretch(tab, button, edit seen)
  other = open_game()
  expect_new_stretch(other, button, edit seen)

  // Then it's finished, and the same link is played from the start.
  other.click("Give up")
  other.reload()
  other.click("Start hunting")
  expect_new_stretch(other, "Replace it", edit seen)
}
