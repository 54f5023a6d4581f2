import test_tabs { css }
import ../helpers { open_report, steady_season, wide_season }
import ../rules/diary { Diary }

with test_tabs

test "the verdict doesn't claim that they got harder when they didn't" {
  set_time_limit(2m)
  (last_pace, headline) = each(
    (2000, "They became 1.7× as hard to find."),
    (1000, "They stayed about as hard to find."),
    (500, "You kept ahead: they got easier to find."),
  )
  season = steady_season(last_pace: last_pace, rematch_pace: 1000)
  tab = open_report(Diary.of(season))
  expect tab.texts(css("h1")) == [headline]
}

test "the headline, bars and portraits are of the founders, the newest generation and its rematch" {
  set_time_limit(2m)
  (hunts, newest, headline, evolved, founders) = each(
    (7, 5, "They became 2.6× as hard to find.", "6 1 missed 13.5 s", "rematch 1 missed 5.3 s"),
    (
      12,
      9,
      "They became 4.0× as hard to find.",
      "10 5 missed 24.0 s",
      "second rematch 0 missed 6.0 s",
    ),
    (
      17,
      13,
      "They stayed about as hard to find.",
      "14 0 missed 21.0 s",
      "third rematch 0 missed 20.0 s",
    ),
  )
  season = wide_season(hunts)
  tab = open_report(Diary.of(season))
  expect tab.texts(css("h1")) == [headline]
  expect tab.texts(css(".bouts p")) == [
    "Generation 1, at first sight 1 missed 8.0 s",
    "Generation {evolved}",
    "Generation 1, in the {founders}",
  ]
  expect tab.has_text(css(".lead"), "Generation {newest + 1} lasted")
  for row, generation in [0, newest, 0] {
    for number in 0..4 {
      portrait = ".bouts li:nth-child({row + 1}) .brood > :nth-child({number + 1})"
      expect helpers.portrays(tab, portrait, season.broods[generation][number])
    }
  }
}
