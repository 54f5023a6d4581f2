import test_tabs { css }
import ../helpers { open_game, open_report, steady_season, wide_diary }
import ../rules/diary { Diary }

with test_tabs

test "the notes give each hunt's figures, and rank the places" {
  set_time_limit(2m)
  season = steady_season()
  tab = open_report(Diary.of(season))
  expect tab.texts(css("tbody tr")) == [
    "Generation 1 11 0 8.0 s",
    "Generation 2 11 1 8.0 s",
    "Generation 3 11 2 8.0 s",
    "Generation 4 11 3 8.0 s",
    "Generation 5 11 4 8.0 s",
    "Generation 6 11 5 13.5 s",
    "Rematch 11 6 5.3 s",
  ]
  expect tab.texts(css(".refuges li")) == trends.refuges(season)
    .map(it => "{it.place.label} {it.larvae} larvae {wording.seconds(it.mean_survival)}")
}

test "a longer season lists its hunts as they were played, and counts each larva once" {
  set_time_limit(2m)
  (hunts, larvae) = each((12, 120), (17, 168))
  tab = open_report(wide_diary(hunts))
  later: List<Text> = [
    "Generation 6 11 5 13.5 s",
    "Rematch 11 0 5.3 s",
    "Generation 7 12 0 7.2 s",
    "Generation 8 12 0 7.8 s",
    "Generation 9 12 0 8.5 s",
    "Generation 10 7 0 24.0 s",
    "Second rematch 12 0 6.0 s",
    "Generation 11 12 0 9.1 s",
    "Generation 12 12 0 9.8 s",
    "Generation 13 12 0 10.4 s",
    "Generation 14 12 0 21.0 s",
    "Third rematch 12 0 20.0 s",
  ]
  expect tab.texts(css("tbody tr"))[5..] == later[..hunts - 5]
  counts = tab.texts(css(".refuges .muted")).filter_map(text => text.cut(' ').0.to_int())
  expect counts.sum() == larvae
}

test "pressing Lasted sorts the hunts by their times as numbers, and again reverses them" {
  set_time_limit(2m)
  records = [9, 12, 2, 20, 10, 25, 5].map(time => helpers.lasting(List.filled(12, 1000 * time)))
  tab = open_game(diary: Diary { frame: :wide, seed: 7, records })
  tab.click("See your last family tree")
  expect tab.texts(css("h1")) == ["They became 5.0× as hard to find."]

  shortest_first: List<Text> = [
    "Generation 3", "Rematch", "Generation 1", "Generation 5", "Generation 2", "Generation 4",
    "Generation 6",
  ]
  for names in [shortest_first, shortest_first.reversed()] {
    tab.click(css("th button", showing: "Lasted"))
    expect tab.texts(css("tbody tr > :first-child")) == names
  }
}
