import test_tabs { css }
import ../helpers { first_spots, open_game, open_report, start_hunt, steady_season }
import ../rules/diary { Diary }

with test_tabs

test "the copied link gives a friend who's new to the game the same first hunt" {
  set_time_limit(2m)
  tab = open_report(Diary.of(steady_season()))
  tab.click("Copy link")
  link = tab.copied() else ""
  expect tab.is_visible("The link is copied.") and link == tab.value("Link to this tree")
  expect link.ends_with("/?wood=oak&tree=7")

  friend = open_game(address: "/?wood=oak&tree=7", browser: "friend")
  start_hunt(friend)
  for spot in first_spots[..3] { helpers.peck(friend, spot) }
  expect friend.texts(css(".tally")) == ["3 of 12 caught"]
}
