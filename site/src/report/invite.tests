import test_tabs { css }
import ../helpers { first_spots, open_game, open_report, start_hunt, steady_season }
import ../saved { Diary }

with test_tabs

test "the copied link gives a friend who's new to the game the same first hunt" {
  set_time_limit(2m)
  tab = open_report(Diary.of(steady_season()))
  tab.click("Copy link")
  link = tab.copied() else ""
  expect tab.is_visible("The link is copied.") and link == tab.value("Link to this tree")
  expect link.ends_with("/?wood=oak&tree=7")

  friend = open_game(address: "/?wood=oak&tree=7", browser: "friend")
  start_hunt(friend)
  for spot in first_spots[..3] { helpers.peck(friend, spot) }
  expect friend.texts(css(".tally")) == ["3 of 12 caught"]
}

test "a link that's been mangled still opens a game" {
  set_time_limit(2m)
  tab = open_game(address: "/?wood=elm&tree=-99999999999")
  expect tab.attribute("Oak", "aria-pressed") == "true" and tab.is_visible(css("#trunk"))
}

test "a link that names no wood gives that tree's first hunt on oak" {
  set_time_limit(2m)
  tab = open_game(address: "/?tree=7")
  expect tab.attribute("Oak", "aria-pressed") == "true"
  start_hunt(tab)
  for spot in first_spots[..3] { helpers.peck(tab, spot) }
  expect tab.texts(css(".tally")) == ["3 of 12 caught"]
}
