import test_tabs { css }
import ../helpers { open_game, start_hunt, wide_diary }

with test_tabs

test "the longest name of a round fits its place in any window" {
  set_time_limit(2m)
  tab = open_game(diary: wide_diary(11))
  start_hunt(tab, "Continue: Second rematch")
  for (width, height) in [(360, 780), (390, 760), (320, 480), (760, 390), (800, 790), (1280, 800)] {
    tab.resize(width, height)
    expect not tab.overflows_horizontally(css(".panel, .progress, h1"))
    expect not tab.bounding_box(css("h1")).overlaps(tab.bounding_box(css(".clock")))
  }
}
