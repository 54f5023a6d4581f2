import test_tabs { BrowserTab, css, wait }
import ./helpers {
  Device, bare_bark, first_spots, fits, give_up_on, kept, open_game, open_report, other_bare_bark,
  phone, same_hunts, setup, start_hunt, time_left, trunk_shape, wide_diary,
}

with test_tabs

test "the clock counts down, a catch is free, and wrong pecks cost two seconds and then four" {
  set_time_limit(2m)
  tab = open_game()
  start_hunt(tab)
  expect time_left(tab) == "29.9 s"
  wait(3s)
  helpers.peck(tab, first_spots[5])
  expect time_left(tab) == "26.9 s" and tab.texts(css(".tally")) == ["1 of 12 caught"]
  helpers.peck(tab, bare_bark)
  helpers.peck(tab, other_bare_bark)
  expect time_left(tab) == "20.9 s" and tab.is_visible("2 wrong, −6 s")
  expect tab.texts(css(".cost")) == ["−2 s", "−4 s"]
  expect tab.count(css(".crop canvas")) == 1
  expect helpers.portrays(tab, ".crop", helpers.founders[5])
}

test "the clock keeps real time at any frame rate, but charges a stall only a quarter second" {
  set_time_limit(2m)
  (frames_a_second, charged) = each((50, 2.0), (25, 2.0), (5, 2.0), (1, 0.5))
  tab = open_game()
  start_hunt(tab)
  tab.set_frame_rate(frames_a_second)

  // A wait has some short frames of its own, so this compares two that differ by 2 seconds.
  shorter = charge_for(tab, 2s)
  expect (charge_for(tab, 4s) - shorter).is_near(charged, 0.01)
}

fn charge_for(tab: BrowserTab, time: Duration) -> F64 {
  before = seconds_left(tab)
  wait(time)
  before - seconds_left(tab)
}

fn seconds_left(tab: BrowserTab) -> F64 {
  time_left(tab).strip_suffix(" s")?.to_float() else panic("the clock shows no time")
}

test "a wrong peck that uses up the clock ends the hunt, which is recorded once" {
  set_time_limit(2m)
  tab = open_game()
  start_hunt(tab)
  helpers.peck(tab, first_spots[3])

  // The clock's own task is running too, and would also end the hunt.
  for turn in 0..7 { helpers.peck(tab, [bare_bark, other_bare_bark][turn % 2]) }
  helpers.peck(tab, first_spots[4])
  expect tab.is_visible("1 of 12 caught") and tab.is_visible("4 wrong, −30 s")
  wait(2s)
  expect tab.is_visible("The brood lasted 27.5 s on average, and you made 4 wrong pecks.")
  tab.reload()
  expect tab.is_visible("Continue: Generation 2")
}

test "a season that began on the wide trunk has its rematch on it, even on an upright phone" {
  set_time_limit(4m)
  tab = open_game(device: phone(width: 760, height: 390))
  for button in ["Start hunting"] + List.filled(5, "Hunt their young") { give_up_on(tab, button) }

  tab.resize(390, 760)
  tab.reload()
  start_hunt(tab, "Continue: Rematch")
  expect trunk_shape(tab) == :wide and fits(tab.bounding_box(css("#trunk")), 390, 760)

  var expected = Season(Setup { ..setup, outing: 1 })
  for record in kept(tab).records { expected.add(record) }
  for spot in expected.scene(6).layout.spots { helpers.tap(tab, spot, :wide) }
  expect tab.texts(css(".tally")) == ["12 of 12 caught"]

  // The first two of these are at the same place, so with no wait they'd be a double click.
  for button in ["See the family tree", "Hunt on a new tree", "Start hunting"] {
    wait(1s)
    tab.click(button)
  }

  start_hunt(tab, "Replace it")
  expect trunk_shape(tab) == :tall
}

test "a season that was saved without a shape takes the window's, and then keeps it" {
  set_time_limit(2m)
  times: List<Time> = [1, 2, 3, 4, 5, 6, 7, 8, 9, 10, 11, 30_000]
  record = `{"survival":[1,2,3,4,5,6,7,8,9,10,11,30000],"wrong_pecks":1}`
  save = `{"wood":"oak","seed":7,"records":[` + "{record},{record},{record}]}"
  tab = open_game(device: Device { width: 390, height: 760 }, raw_save: save, address: "/")
  start_hunt(tab, "Continue: Generation 4")

  var expected = Season(Setup { ..setup, frame: :tall })
  for _ in 0..3 { expected.add(Record { survival: times, wrong_pecks: 1 }) }
  for spot in expected.scene(3).layout.spots { helpers.peck(tab, spot, frame: :tall) }
  expect tab.texts(css(".tally")) == ["12 of 12 caught"]
  expect kept(tab).records.size == 4 and kept(tab).records[..3] == expected.records
  wait(1s)
  for larva in 0..12 {
    expect helpers.portrays(tab, ".parents li:nth-child({larva + 1})", expected.broods[3][larva])
  }

  tab.resize(1280, 800)
  tab.reload()
  start_hunt(tab, "Continue: Generation 5")
  expect trunk_shape(tab) == :tall
}

test "a season that was saved without a shape takes the one that the window has as it goes on" {
  set_time_limit(2m)
  tab = open_report(Diary { ..wide_diary(7), frame: none })
  tab.resize(390, 760)
  give_up_on(tab, "Breed four more generations")
  expect trunk_shape(tab) == :tall and kept(tab).frame == :tall and kept(tab).records.size == 8
}

test "after the report of a save with no shape, a new season goes on from its own hunts" {
  set_time_limit(4m)
  tab = open_game(diary: same_hunts(7, none))
  for button in ["See your last family tree", "Hunt on a new tree", "Start hunting"] {
    tab.click(button)
    wait(1s)
  }

  for button in ["Replace it"] + List.filled(5, "Hunt their young") + ["Start the rematch"] {
    give_up_on(tab, button)
  }

  tab.click("See the family tree")
  expect tab.texts(css("h1")) == ["They stayed about as hard to find."]
  give_up_on(tab, "Breed four more generations")
  expect kept(tab).frame == :wide
  expect kept(tab).records.map(record => record.missed_count()) == List.filled(8, 12)
}
