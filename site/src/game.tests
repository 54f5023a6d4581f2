import test_tabs { BrowserTab, css, wait }
import ./helpers {
  bare_bark, first_spots, give_up_on, kept, open_game, other_bare_bark, same_hunts, start_hunt,
  time_left,
}

with test_tabs

test "the clock counts down, a catch is free, and wrong pecks cost two seconds and then four" {
  set_time_limit(2m)
  tab = open_game()
  start_hunt(tab)
  expect time_left(tab) == "29.9 s"
  wait(3s)
  helpers.peck(tab, first_spots[5])
  expect time_left(tab) == "26.9 s" and tab.texts(css(".tally")) == ["1 of 12 caught"]
  helpers.peck(tab, bare_bark)
  helpers.peck(tab, other_bare_bark)
  expect time_left(tab) == "20.9 s" and tab.is_visible("2 wrong, −6 s")
  expect tab.texts(css(".cost")) == ["−2 s", "−4 s"]
  expect tab.count(css(".crop canvas")) == 1
  expect helpers.portrays(tab, ".crop", helpers.founders[5])
}

test "the clock keeps real time at any frame rate, but charges a stall only a quarter second" {
  set_time_limit(2m)
  (frames_a_second, charged) = each((50, 2.0), (25, 2.0), (5, 2.0), (1, 0.5))
  tab = open_game()
  start_hunt(tab)
  tab.set_frame_rate(frames_a_second)

  // A wait has some short frames of its own, so this compares two that differ by 2 seconds.
  shorter = charge_for(tab, 2s)
  expect (charge_for(tab, 4s) - shorter).is_near(charged, 0.01)
}

fn charge_for(tab: BrowserTab, time: Duration) -> F64 {
  before = seconds_left(tab)
  wait(time)
  before - seconds_left(tab)
}

fn seconds_left(tab: BrowserTab) -> F64 {
  time_left(tab).strip_suffix(" s")?.to_float() else panic("the clock shows no time")
}

test "a wrong peck that uses up the clock ends the hunt, which is recorded once" {
  set_time_limit(2m)
  tab = open_game()
  start_hunt(tab)
  helpers.peck(tab, first_spots[3])

  // The clock's own task is running too, and would also end the hunt.
  for turn in 0..7 { helpers.peck(tab, [bare_bark, other_bare_bark][turn % 2]) }
  helpers.peck(tab, first_spots[4])
  expect tab.is_visible("1 of 12 caught") and tab.is_visible("4 wrong, −30 s")
  wait(2s)
  expect tab.is_visible("The brood lasted 27.5 s on average, and you made 4 wrong pecks.")
  tab.reload()
  expect tab.is_visible("Continue: Generation 2")
}

test "after the report of a save with no shape, a new season goes on from its own hunts" {
  set_time_limit(4m)
  tab = open_game(diary: same_hunts(7, none))
  for button in ["See your last family tree", "Hunt on a new tree", "Start hunting"] {
    tab.click(button)
    wait(1s)
  }

  for button in ["Replace it"] + List.filled(5, "Hunt their young") + ["Start the rematch"] {
    give_up_on(tab, button)
  }

  tab.click("See the family tree")
  expect tab.texts(css("h1")) == ["They stayed about as hard to find."]
  give_up_on(tab, "Breed four more generations")
  expect kept(tab).frame == :wide
  expect kept(tab).records.map(record => record.missed_count()) == List.filled(8, 12)
}
