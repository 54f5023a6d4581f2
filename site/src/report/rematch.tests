import test_tabs { css }
import ../helpers { open_report, steady_season }

with test_tabs

test "the verdict doesn't claim that they got harder when they didn't" {
  set_time_limit(2m)
  (last_pace, headline) = each(
    (2000, "They became 1.7× as hard to find."),
    (1000, "They stayed about as hard to find."),
    (500, "You kept ahead: they got easier to find."),
  )
  tab = open_report(steady_season(last_pace: last_pace, rematch_pace: 1000))
  expect tab.texts(css("h1")) == [headline]
}
