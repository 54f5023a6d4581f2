import test_tabs { css }
import ./helpers { catch_only, first_spots, give_up_on, kept, open_game, setup, start_hunt }
import ./rules/hunt { Time }
import ./rules/season { Record, Season, Setup }

with test_tabs

test "after a reload, the season goes on with the young of the same parents" {
  set_time_limit(2m)
  tab = open_game()
  expect not tab.is_visible("Continue: Generation 2")
  start_hunt(tab)
  catch_only(tab, first_spots, [0, 1], 1s)
  tab.visit("/?wood=birch")
  start_hunt(tab, "Continue: Generation 2")

  var season = Season(Setup { ..setup, outing: 1 })
  survival: List<Time> = List.filled_by(12, i => if i < 2 { 1000 * (i + 1) } else { 30_000 })
  season.add(Record { survival, wrong_pecks: 0 })
  for spot in season.scene(1).layout.spots[..4] { helpers.peck(tab, spot) }
  expect tab.texts(css(".tally")) == ["4 of 12 caught"]
}

test "a damaged diary is ignored" {
  set_time_limit(2m)
  record = `{"survival":[1,2,3,4,5,6,7,8,9,10,11,12],"wrong_pecks":0}`
  records = each(record.replace("1,2,", ""), List.filled(18, record).join(","), "oops")
  tab = open_game(raw_save: "\{\"wood\":\"oak\",\"seed\":7,\"records\":[{records}]}", address: "/")
  expect tab.texts(css(".panel > button")) == ["Start hunting"]
  tab.store(:local, "season", "\{\"wood\":\"oak\",\"seed\":7,\"records\":[{record}]}")
  expect tab.texts(css(".panel > button")) == ["Start hunting", "Continue: Generation 2"]
  tab.store(:local, "season", "\{\"wood\":\"oak\",\"seed\":7,\"records\":[{records}]}")
  expect tab.texts(css(".panel > button")) == ["Start hunting"]
}

test "the backup replaces a save that a crash has undone, but none that was made after it" {
  set_time_limit(2m)
  tab = open_game()
  give_up_on(tab, "Start hunting")
  on_disk = ["season", "save-number"].map(key => (key, tab.stored(:local, key)))
  give_up_on(tab, "Hunt their young")
  latest = kept(tab)
  for (key, text) in on_disk { tab.store(:local, key, text) }
  tab.reload()
  expect tab.is_visible("Continue: Generation 3") and kept(tab) == latest

  // An older version of the page saves with no number.
  tab.store(:local, "season", json.encode(helpers.shapeless_diary(1)))
  tab.reload()
  expect tab.is_visible("Continue: Generation 2") and kept(tab) == helpers.shapeless_diary(1)
}
