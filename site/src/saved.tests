import json
import test_tabs { BrowserTab, TestColor, css, open_blank_tab, open_tab, wait }
import ./helpers { catch_only, first_spots, open_game, setup, start_hunt }
import ./rules/hunt { Time }
import ./rules/layout { Spot }

with test_tabs

test "after a reload, the season goes on with the young of the same parents" {
  set_time_limit(2m)
  tab = open_game()
  expect not tab.is_visible("Continue: Generation 2")
  start_hunt(tab)
  catch_only(tab, first_spots, [0, 1], 1s)
  tab.visit("/?wood=birch")
  tab.set_frame_rate(10)
  start_hunt(tab, "Continue: Generation 2")

  var season = Season(Setup { ..setup, outing: 1 })
  survival: List<Time> = List.filled_by(12, i => if i < 2 { 1000 * (i + 1) } else { 30_000 })
  season.add(Record { survival, wrong_pecks: 0 })
  for spot in season.scene(1).layout.spots[..4] { helpers.peck(tab, spot) }
  expect tab.texts(css(".tally")) == ["4 of 12 caught"]
}

test "a reload doesn't give back the larvae that were found, in the same places" {
  set_time_limit(2m)
  tab = open_game()
  start_hunt(tab)
  for spot in first_spots[..4] { helpers.peck(tab, spot) }
  helpers.peck(tab, helpers.bare_bark)
  expect tab.texts(css(".tally strong")) == ["4 of 12 caught"]

  tab.reload()
  tab.set_frame_rate(10)
  start_hunt(tab)
  for spot in first_spots[..4] { helpers.peck(tab, spot) }
  expect tab.texts(css(".tally strong")) == ["0 of 12 caught"]
}

// Starts a hunt, and adds its bark to those that have been seen. No larva reaches the top edge.
fn expect_new_stretch(tab: BrowserTab, button: Str, edit seen: List<List<TestColor>>) {
  tab.set_frame_rate(10)
  start_hunt(tab, button)
  bark = List.filled_by(4, i => helpers.color_at(tab, Spot { x: 200 + 150 * i, y: 14 }))
  expect not seen.has(bark)
  seen.push(bark)
}

test "however a hunt is reached, it's on a stretch of trunk that this browser hasn't shown" {
  set_time_limit(4m)
  (hunted, button) =
    each((0, "Start hunting"), (3, "Continue: Generation 4"), (6, "Continue: Rematch"))
  kept = Diary { seed: setup.seed, records: helpers.steady_season().records[..hunted] }
  tab = open_blank_tab()
  tab.store(:local, "season", json.encode(kept))
  tab.visit("/?tree=7")

  // The hunt is begun, begun again after a reload, and begun in a second tab.
  var seen = List<List<TestColor>>()
  expect_new_stretch(tab, button, edit seen)
  tab.reload()
  expect_new_stretch(tab, button, edit seen)
  other = open_tab("/?tree=7")
  expect_new_stretch(other, button, edit seen)

  // Then it's finished, and the same link is played from the start.
  other.click("Give up")
  other.reload()
  other.click("Start hunting")
  expect_new_stretch(other, "Replace it", edit seen)
}

test "a damaged diary is ignored" {
  set_time_limit(2m)
  record = `{"survival":[1,2,3,4,5,6,7,8,9,10,11,12],"wrong_pecks":0}`
  records = each(record.replace("1,2,", ""), List.filled(8, record).join(","), "oops")
  tab = open_blank_tab()
  tab.store(:local, "season", "\{\"wood\":\"oak\",\"seed\":7,\"records\":[{records}]}")
  tab.visit("/")
  expect tab.texts(css(".panel > button")) == ["Start hunting"]
  tab.store(:local, "season", "\{\"wood\":\"oak\",\"seed\":7,\"records\":[{record}]}")
  expect tab.texts(css(".panel > button")) == ["Start hunting", "Continue: Generation 2"]
}

test "two tabs that hunt at once keep to their own seasons, and the later one is saved whole" {
  set_time_limit(2m)
  (oak, pine) = (open_game(), open_tab("/?wood=pine&tree=42"))
  pine.set_frame_rate(10)
  start_hunt(oak)
  start_hunt(pine)
  helpers.peck(oak, first_spots[0])
  for (tab, expected) in [(oak, (Wood.oak, 7, 11)), (pine, (Wood.pine, 42, 12))] {
    tab.click("Give up")
    kept = json.decode<Diary>(tab.stored(:local, "season") else "")
    expect kept.records.size == 1
    expect (kept.wood, Int(kept.seed), Int(kept.records[0].missed_count())) == expected
  }

  wait(1s)
  start_hunt(oak, "Hunt their young")
  oak.click("Give up")
  kept = json.decode<Diary>(pine.stored(:local, "season") else "")
  expect kept.seed == 7 and kept.records.map(record => record.missed_count()) == [11, 12]
}
