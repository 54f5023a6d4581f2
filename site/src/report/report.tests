import test_tabs { css }
import ../helpers { catch_only, open_game, setup, start_hunt }
import ../rules/hunt { Time }
import ../rules/season { Record, Season }

with test_tabs

test "a whole season, played by hand, ends with the rematch's verdict" {
  set_time_limit(4m)
  tab = open_game()

  // The test keeps a season of its own, to know where each round's larvae should be.
  var season = Season(setup)
  buttons = ["Start hunting"] + List.filled(5, "Hunt their young") + ["Start the rematch"]
  for round, catches in [6, 2, 1, 1, 1, 3, 9] {
    start_hunt(tab, buttons[round])
    catch_only(tab, season.scene(round).layout.spots, List.filled_by(catches, i => i), 200ms)
    expect tab.is_visible("You missed {12 - catches}.")
    survival: List<Time> = List.filled_by(12, i => if i < catches { 200 * (i + 1) } else { 30_000 })
    season.add(Record { survival, wrong_pecks: 0 })
  }

  tab.click("See the family tree")
  expect tab.texts(css("h1")) == ["They became 2.7× as hard to find."]
  expect tab.texts(css(".bouts p")) == [
    "Generation 1, at first sight 6 missed 15.4 s",
    "Generation 6 9 missed 22.6 s",
    "Generation 1, in the rematch 3 missed 8.3 s",
  ]

  tab.click("Hunt on a new tree")
  tab.click("Start hunting")
  start_hunt(tab, "Replace it")
  expect tab.texts(css("h1")) == ["Generation 1"]
}
