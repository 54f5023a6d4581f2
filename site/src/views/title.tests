import json
import test_tabs { BrowserTab, css, wait }
import ../helpers { color_at, give_up_on, kept, open_game, shapeless_diary, start_hunt }
import ../rules/diary { Diary }
import ../rules/layout { Spot }
import ../rules/trunk { Wood }

with test_tabs

const friends_link = "/?wood=pine&tree=42"

test "a friend's link asks before it replaces a finished season, and Enter keeps that" {
  set_time_limit(2m)
  tab = open_game(diary: shapeless_diary(7), address: friends_link)
  tab.click("Start hunting")
  wait(2s)
  expect tab.count(css(".hud")) == 0
  expect tab.has_text(css("dialog"), "a finished oak season") and tab.is_focused("Keep it")

  tab.press("enter")
  expect tab.count(css("dialog")) == 0 and tab.attribute("Pine", "aria-pressed") == "true"
  tab.click("See your last family tree")
  expect tab.value("Link to this tree").ends_with("/?wood=oak&tree=7")
}

test "a season that's to be replaced stays saved until the new one's first hunt ends" {
  set_time_limit(2m)
  tab = open_game(diary: shapeless_diary(7), address: friends_link)
  tab.click("Start hunting")
  start_hunt(tab, "Replace it")
  tab.reload()
  expect kept(tab) == shapeless_diary(7)

  tab.click("Start hunting")
  give_up_on(tab, "Replace it")
  expect kept(tab).wood == :pine and kept(tab).seed == 42 and kept(tab).records.size == 1
  tab.reload()
  expect tab.is_visible("Continue: Generation 2")
}

// The ways to be on the first screen with a season saved. A frozen tab misses other tabs' saves.
type Arrival = link | own_link | after_report | saved_meanwhile | saved_while_frozen

fn arrive(arrival: Arrival, diary: Diary) -> BrowserTab {
  match arrival {
    :link => open_game(diary: diary, address: friends_link)
    :own_link => open_game(diary: diary, address: "/?wood={diary.wood.name}&tree={diary.seed}")
    :after_report => {
      tab = helpers.open_report(diary)
      tab.click("Hunt on a new tree")
      tab
    }
    :saved_meanwhile | :saved_while_frozen => {
      tab = open_game()
      tab.store(:local, "season", json.encode(diary), is_heard: arrival == :saved_meanwhile)
      tab
    }
  }
}

test "however a season came to be saved, nothing but Replace it begins another" {
  set_time_limit(4m)
  (arrival, wood, hunts, name) = each(
    (Arrival.link, Wood.birch, 1, "a birch season (next: Generation 2)"),
    (Arrival.own_link, Wood.oak, 5, "an oak season (next: Generation 6)"),
    (Arrival.after_report, Wood.pine, 7, "a finished pine season"),
    (Arrival.saved_meanwhile, Wood.pine, 6, "a pine season (next: Rematch)"),
    (Arrival.saved_while_frozen, Wood.birch, 7, "a finished birch season"),
  )
  diary = Diary { ..shapeless_diary(hunts), wood }
  tab = arrive(arrival, diary)
  outings = tab.stored(:local, "outings")
  for key in ["enter", "space", "escape"] {
    tab.click("Start hunting")
    wait(2s)
    expect tab.count(css(".hud")) == 0 and tab.has_text(css("dialog"), name)
    tab.press(key)
    wait(2s)
    expect tab.count(css(".hud, dialog")) == 0 and tab.is_focused("Start hunting")
    expect kept(tab) == diary and tab.stored(:local, "outings") == outings
  }

  tab.click("Start hunting")
  tab.click("Replace it")
  expect tab.texts(css("h1")) == ["Generation 1"] and kept(tab) == diary
}

test "with nothing saved, or a damaged save, nothing is asked and the first hunt is saved" {
  set_time_limit(2m)
  save: Text? = each(none, some(`{"records":[oops]}`), some(`{"records":[]}`))
  tab = open_game(raw_save: save, address: friends_link)
  give_up_on(tab, "Start hunting")
  expect kept(tab).seed == 42 and kept(tab).records.size == 1
}

test "the small print says how far a season can go" {
  set_time_limit(2m)
  tab = open_game()
  expect tab.has_text(css(".rules"), "6 generations of 12 larvae, 30 seconds a hunt.")
  expect tab.has_text(css(".rules"), "Then you can go on to 10 generations, and to 14.")
}

test "choosing birch paints a pale trunk" {
  set_time_limit(2m)
  tab = open_game()
  row = List.filled_by(20, i => Spot { x: 100 + 35 * i, y: 14 })
  expect row.sum(spot => color_at(tab, spot).r) < 20 * 120
  tab.click("Birch")
  expect row.sum(spot => color_at(tab, spot).r) > 20 * 120
}
