import test_tabs { css }
import ../helpers { open_report, steady_season }

with test_tabs

test "the verdict doesn't claim that they got harder when they didn't" {
  set_time_limit(2m)
  (last_pace, headline) = each(
    (2000, "They became 1.7× as hard to find."),
    (1000, "They stayed about as hard to find."),
    (500, "You kept ahead: they got easier to find."),
  )
  tab = open_report(steady_season(last_pace: last_pace, rematch_pace: 1000))
  expect tab.texts(css("h1")) == [headline]
}

test "the three hunts show the founders, the last generation and the founders again" {
  set_time_limit(2m)
  season = steady_season()
  tab = open_report(season)
  for row, generation in [0, 5, 0] {
    for number in 0..4 {
      portrait = ".bouts li:nth-child({row + 1}) .brood > :nth-child({number + 1})"
      expect helpers.portrays(tab, portrait, season.broods[generation][number])
    }
  }
}
