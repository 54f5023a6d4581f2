import test_tabs { BrowserTab, css, wait }
import ../helpers { open_game, peck, start_hunt, time_left }
import ../rules/layout { Spot }

with test_tabs

fn is_warning(tab: BrowserTab) -> Bool { tab.count(css(".clock.low")) == 1 }

test "the clock warns of the last five seconds, and the panel is fresh for all of the next flight" {
  set_time_limit(2m)
  tab = open_game()
  start_hunt(tab)
  peck(tab, Spot { x: 614, y: 338 })
  wait(1s)
  peck(tab, Spot { x: 700, y: 600 })
  wait(21800ms)
  expect time_left(tab) == "5.1 s" and not is_warning(tab)
  wait(200ms)
  expect time_left(tab) == "4.9 s" and is_warning(tab)
  expect tab.texts(css(".tally > *")) == ["1 of 12 caught", "1 wrong, −2 s"]
  expect tab.count(css(".crop canvas")) == 1

  tab.click("Give up")
  wait(1s)
  tab.click("Hunt their young")
  for _ in 0..10 {
    expect tab.is_visible("Flying to a new stretch of the trunk…")
    expect tab.texts(css("h1, [role=timer], .tally > *"))
      == ["Generation 2", "30.0 s", "0 of 12 caught"]
    expect tab.count(css(".crop canvas")) == 0 and not is_warning(tab)
    wait(100ms)
  }
}
