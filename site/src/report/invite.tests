import test_tabs { css, open_tab }
import ../helpers { first_spots, open_report, start_hunt, steady_season }

with test_tabs

test "the copied link gives a friend who's new to the game the same first hunt" {
  set_time_limit(2m)
  tab = open_report(steady_season())
  tab.click("Copy link")
  link = tab.copied() else ""
  expect tab.is_visible("The link is copied.") and link == tab.value("Link to this tree")
  expect link.ends_with("/?wood=oak&tree=7")

  friend = open_tab("/?wood=oak&tree=7", browser: "friend")
  friend.set_frame_rate(10)
  start_hunt(friend)
  for spot in first_spots[..3] { helpers.peck(friend, spot) }
  expect friend.texts(css(".tally")) == ["3 of 12 caught"]
}

test "a link that's been mangled still opens a game" {
  set_time_limit(2m)
  tab = open_tab("/?wood=elm&tree=-99999999999")
  expect tab.attribute("Oak", "aria-pressed") == "true" and tab.is_visible(css("#trunk"))
}
