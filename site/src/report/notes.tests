import test_tabs { css }
import ../helpers { open_report, steady_season }

with test_tabs

test "the notes give each hunt's figures, and rank the places" {
  set_time_limit(2m)
  season = steady_season()
  tab = open_report(season)
  expect tab.texts(css("tbody tr")) == [
    "Generation 1 11 0 8.0 s",
    "Generation 2 11 1 8.0 s",
    "Generation 3 11 2 8.0 s",
    "Generation 4 11 3 8.0 s",
    "Generation 5 11 4 8.0 s",
    "Generation 6 11 5 13.5 s",
    "Rematch 11 6 5.3 s",
  ]
  expect tab.texts(css(".refuges li")) == trends.refuges(season)
    .map(it => "{it.place.label} {it.larvae} larvae {wording.seconds(it.mean_survival)}")
}
