import json
import random
import test_tabs { BrowserTab, css, role, wait }
import ./helpers { first_spots, give_up_on, kept, open_game, start_hunt }
import ./rules/season { Record }

with test_tabs

fn warning(tab: BrowserTab) -> List<Text> { tab.texts(css(".unsaved p")) }

fn warning_of(name: Str) -> List<Text> {
  ["Another tab has saved {name}, so this one isn’t saved."]
}

test "an older tab leaves a season that another has finished, until it's told to save its own" {
  set_time_limit(4m)
  older = open_game()
  give_up_on(older, "Start hunting")
  newer = open_game()
  buttons = ["Continue: Generation 2"] + List.filled(4, "Hunt their young") + ["Start the rematch"]
  for button in buttons { give_up_on(newer, button) }
  finished = kept(newer)
  expect finished.records.size == 7

  for _ in 0..2 {
    give_up_on(older, "Hunt their young")
    expect kept(older).records.size == 7 and kept(older) == finished
    expect warning(older) == warning_of("a finished oak season")
  }

  older.click("Save this one instead")
  expect kept(older).records.size == 3 and warning(older).is_empty()
  give_up_on(older, "Hunt their young")
  expect kept(older).records.size == 4 and warning(older).is_empty()
}

test "two tabs that hunt at once keep to their own seasons, and the first to finish stays saved" {
  set_time_limit(2m)
  (oak, pine) = (open_game(), open_game(address: "/?wood=pine&tree=42"))
  start_hunt(oak)
  start_hunt(pine)
  helpers.peck(oak, first_spots[0])
  for tab in [oak, pine] {
    tab.click("Give up")
    expect summary(kept(tab)) == "oak 7, missed 11"
  }

  wait(1s)
  expect warning(pine) == warning_of("an oak season (next: Generation 2)")
  expect pine.is_visible("Save this one instead") and warning(oak).is_empty()
  give_up_on(oak, "Hunt their young")
  expect summary(kept(pine)) == "oak 7, missed 11 12"

  expect warning(pine) == warning_of("an oak season (next: Generation 3)")
  pine.click("Save this one instead")
  expect summary(kept(oak)) == "pine 42, missed 12"
}

fn summary(diary: Diary) -> Text {
  missed = diary.records.map(record => "{record.missed_count()}").join(" ")
  "{diary.wood.name} {diary.seed}, missed {missed}"
}

// What can become of the save behind a tab's back.
type Meddling = nothing | another_season | another_hunt | other_times | put_back | cleared | damaged

fn meddle(meddling: Meddling, stored: Text?, own: Diary) -> Text? {
  extra = Record { survival: List.filled(12, 5), wrong_pecks: 0 }
  match meddling {
    :nothing => stored
    :another_season => json.encode(Diary { ..own, wood: :birch, records: [extra] })
    :another_hunt => json.encode(Diary { ..own, records: own.records + [extra] })
    :other_times =>
      json.encode(Diary { ..own, records: List.filled(max(own.records.size, 1), extra) })
    :put_back => json.encode(own)
    :cleared => none
    :damaged => "oops"
  }
}

fn has_hunts(stored: Text?) -> Bool {
  json.try_decode<Diary>(stored else "") is some(diary) and not diary.records.is_empty()
}

test "whatever happens to the save, a tab writes only over nothing or what it has a right to" {
  set_time_limit(4m)
  seed = each(0..4)
  var rng = random.new(u32(seed)), meddlings = Meddling.all.list()
  rng.shuffle(edit meddlings)

  // `own` is the season that the tab last saved, continued or was told to replace.
  (hunted, way_in) =
    [(0, "Start hunting"), (1, "Continue: Generation 2"), (3, "Replace it")][seed % 3]
  var own = helpers.shapeless_diary(hunted), button = way_in
  tab = open_game(diary: own)
  if way_in == "Replace it" { tab.click("Start hunting") }
  for round in (if hunted == 1 { 1 } else { 0 })..=6 {
    start_hunt(tab, button)
    before = meddle(meddlings[round], tab.stored(:local, "season"), own)
    tab.store(:local, "season", before, is_heard: rng.below(2) == 0)
    is_anothers = has_hunts(before) and kept(tab) != own
    is_full = rng.below(4) == 0
    tab.set_storage_full(is_full)
    tab.click("Give up")
    wait(1s)
    tab.set_storage_full(false)
    expect tab.is_visible("Save this one instead") == is_anothers
    if is_anothers or is_full { expect tab.stored(:local, "season") == before }

    insists = is_anothers and rng.below(2) == 0
    if insists { tab.click("Save this one instead") }
    if insists or not (is_anothers or is_full) {
      own = kept(tab)
      expect own.wood == :oak and own.records.size == round + 1 and warning(tab).is_empty()
      expect own.records[round].missed_count() == 12
    }

    button = if round == 5 { "Start the rematch" } else { "Hunt their young" }
  }
}

test "a yes covers the season that was named, and not one that's saved while the question shows" {
  set_time_limit(2m)
  tab = open_game(diary: helpers.shapeless_diary(2))
  tab.click("Start hunting")
  tab.store(:local, "season", json.encode(helpers.shapeless_diary(3)))
  give_up_on(tab, "Replace it")
  expect kept(tab) == helpers.shapeless_diary(3)
  expect warning(tab) == warning_of("an oak season (next: Generation 4)")

  tab.store(:local, "season", json.encode(helpers.shapeless_diary(4)), is_heard: false)
  tab.click("Save this one instead")
  expect kept(tab) == helpers.shapeless_diary(4)
  expect warning(tab) == warning_of("an oak season (next: Generation 5)")
}

test "after a save has failed, a tab still sees what another saves, and can still replace it" {
  set_time_limit(2m)
  tab = open_game()
  tab.set_storage_full(true)
  give_up_on(tab, "Start hunting")
  tab.set_storage_full(false)
  tab.store(:local, "season", json.encode(helpers.shapeless_diary(7)))
  give_up_on(tab, "Hunt their young")
  expect kept(tab) == helpers.shapeless_diary(7)

  // The offer stays until it has worked.
  for is_full in [true, false] {
    expect warning(tab) == warning_of("a finished oak season")
    tab.set_storage_full(is_full)
    tab.click("Save this one instead")
    expect tab.is_visible(role(:alert)) == is_full
  }

  expect summary(kept(tab)) == "oak 7, missed 12 12" and warning(tab).is_empty()
}
