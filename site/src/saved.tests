import json
import test_tabs { css, open_blank_tab, open_tab, wait }
import ./helpers { catch_only, first_spots, open_game, setup, start_hunt }
import ./rules/hunt { Time }

with test_tabs

test "after a reload, the season goes on with the young of the same parents" {
  set_time_limit(2m)
  tab = open_game()
  expect not tab.is_visible("Continue: Generation 2")
  start_hunt(tab)
  catch_only(tab, first_spots, [0, 1], 1s)
  tab.visit("/?wood=birch")
  tab.set_frame_rate(10)
  start_hunt(tab, "Continue: Generation 2")

  var season = Season(setup)
  survival: List<Time> = List.filled_by(12, i => if i < 2 { 1000 * (i + 1) } else { 30_000 })
  season.add(Record { survival, wrong_pecks: 0 })
  for spot in season.scene(1).layout.spots[..4] { helpers.peck(tab, spot) }
  expect tab.texts(css(".tally")) == ["4 of 12 caught"]
}

test "a reload doesn't give back the larvae that were found, in the same places" {
  set_time_limit(2m)
  tab = open_game()
  start_hunt(tab)
  for spot in first_spots[..4] { helpers.peck(tab, spot) }
  helpers.peck(tab, helpers.bare_bark)
  expect tab.texts(css(".tally strong")) == ["4 of 12 caught"]

  tab.reload()
  tab.set_frame_rate(10)
  start_hunt(tab)
  for spot in first_spots[..4] { helpers.peck(tab, spot) }
  expect tab.texts(css(".tally strong")) == ["0 of 12 caught"]
}

test "a damaged diary is ignored" {
  set_time_limit(2m)
  record = `{"survival":[1,2,3,4,5,6,7,8,9,10,11,12],"wrong_pecks":0}`
  records = each(record.replace("1,2,", ""), List.filled(8, record).join(","), "oops")
  tab = open_blank_tab()
  tab.store(:local, "season", "\{\"wood\":\"oak\",\"seed\":7,\"records\":[{records}]}")
  tab.visit("/")
  expect tab.texts(css(".panel > button")) == ["Start hunting"]
  tab.store(:local, "season", "\{\"wood\":\"oak\",\"seed\":7,\"records\":[{record}]}")
  expect tab.texts(css(".panel > button")) == ["Start hunting", "Continue: Generation 2"]
}

test "two tabs that hunt at once keep to their own seasons, and the later one is saved whole" {
  set_time_limit(2m)
  (oak, pine) = (open_game(), open_tab("/?wood=pine&tree=42"))
  pine.set_frame_rate(10)
  start_hunt(oak)
  start_hunt(pine)
  helpers.peck(oak, first_spots[0])
  for (tab, expected) in [(oak, (Wood.oak, 7, 11)), (pine, (Wood.pine, 42, 12))] {
    tab.click("Give up")
    kept = json.decode<Diary>(tab.stored(:local, "season") else "")
    expect kept.records.size == 1
    expect (kept.wood, Int(kept.seed), Int(kept.records[0].missed_count())) == expected
  }

  wait(1s)
  start_hunt(oak, "Hunt their young")
  oak.click("Give up")
  kept = json.decode<Diary>(pine.stored(:local, "season") else "")
  expect kept.seed == 7 and kept.records.map(record => record.missed_count()) == [11, 12]
}
