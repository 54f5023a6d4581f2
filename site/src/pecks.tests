// What pecks catch and cost in a hunt, one at a time and as double clicks.
import test_tabs { BrowserTab, css, wait }
import ./helpers { color_at, first_spots, open_game, peck, start_hunt, time_left }
import ./rules/layout { Spot }

with test_tabs

const flake = Spot { x: 700, y: 600 }
const other_flake = Spot { x: 300, y: 700 }
const larvas_edge = Spot { x: 634, y: 338 }
const beside_larva = Spot { x: 644, y: 338 }

// The page counts larvae from 1.
const larva_2 = 1

expect first_spots[larva_2] == Spot { x: 614, y: 338 }

// The ring starts on a larva, so to use the keys, that second goes on steering it to bare bark.
fn after_one_second(steering: Bool = false) -> BrowserTab {
  tab = open_game()
  start_hunt(tab)
  if steering { tab.key_down("left") }
  wait(900ms)
  if steering { tab.key_up("left") }
  expect time_left(tab) == "29.0 s"
  tab
}

fn peck_twice(tab: BrowserTab, first: Spot, second: Spot, gap: Duration = 200ms) {
  peck(tab, first)
  wait(gap)
  peck(tab, second)
}

fn panel(tab: BrowserTab) -> List<Text> { tab.texts(css("[role=timer], .tally > *")) }

type Input = mouse | finger | keys

test "a double click on bare bark is one wrong peck, by mouse, finger or keys" {
  set_time_limit(2m)
  input = each(Input.mouse, Input.finger, Input.keys)
  tab = after_one_second(steering: input == :keys)
  for half, spot in [flake, Spot { x: 705, y: 603 }] {
    if half == 1 { wait(200ms) }
    match input {
      :mouse => peck(tab, spot)
      :finger => helpers.tap(tab, spot, :wide)
      :keys => tab.press("space")
    }
  }

  expect panel(tab) == ["26.8 s", "0 of 12 caught", "1 wrong, −2 s"]
  expect tab.texts(css(".cost")) == ["−2 s"] and tab.count(css(".beak")) == 1
}

test "two double clicks are two wrong pecks in the panel, the review and the save" {
  set_time_limit(2m)
  tab = after_one_second()
  peck_twice(tab, flake, Spot { x: 705, y: 603 })
  wait(1s)
  peck_twice(tab, other_flake, other_flake)
  expect panel(tab) == ["21.6 s", "0 of 12 caught", "2 wrong, −6 s"]
  tab.click("Give up")
  wait(1s)
  expect tab.is_visible("The brood lasted 30.0 s on average, and you made 2 wrong pecks.")
  expect helpers.kept(tab).records[0].wrong_pecks == 2
}

test "a second peck is charged if it's half a second late, or over 12 units away" {
  set_time_limit(2m)
  (second, gap, costs, left) = each(
    (Spot { x: 712, y: 600 }, 499ms, "−2 s", "26.5 s"),
    (flake, 500ms, "−2 s, −4 s", "22.5 s"),
    (Spot { x: 709, y: 609 }, 200ms, "−2 s, −4 s", "22.8 s"),
  )
  tab = after_one_second()
  peck_twice(tab, flake, second, gap: gap)
  expect tab.texts(css(".cost")).join(", ") == costs and time_left(tab) == left
}

test "after a catch, a second half is free beside the larva, or anywhere on it" {
  set_time_limit(2m)
  (first, second) = each((larvas_edge, beside_larva), (Spot { x: 594, y: 338 }, larvas_edge))
  tab = after_one_second()
  peck_twice(tab, first, second)
  expect panel(tab) == ["28.8 s", "1 of 12 caught"] and tab.count(css(".beak")) == 1
  tab.click("Give up")
  expect helpers.kept(tab).records[0].survival[larva_2] == 1000
}

test "a second half catches a hiding larva, and its wrong first half stays charged" {
  set_time_limit(2m)
  tab = after_one_second()
  peck_twice(tab, beside_larva, larvas_edge)
  expect panel(tab) == ["26.8 s", "1 of 12 caught", "1 wrong, −2 s"]
  tab.click("Give up")
  expect helpers.kept(tab).records[0].survival[larva_2] == 3200
}

test "wrong pecks cost 2, 4 and 8 seconds, and a fourth ends the hunt, as single or double clicks" {
  set_time_limit(2m)

  // `gap` is the time between the halves of each click, or none if it's a single one.
  (gap, left) = each((none, "13.0 s"), (some(0ms), "13.0 s"), (some(200ms), "12.4 s"))
  tab = after_one_second()
  for turn, spot in [flake, other_flake, flake] {
    if turn > 0 { wait(1s) }
    if gap is some(time) { peck_twice(tab, spot, spot, gap: time) } else { peck(tab, spot) }
  }

  expect tab.texts(css(".cost")) == ["−2 s", "−4 s", "−8 s"]
  expect panel(tab) == [left, "0 of 12 caught", "3 wrong, −14 s"]
  wait(1s)
  peck(tab, other_flake)
  expect tab.is_visible("The hunt is over")
  if gap is some(time) {
    wait(time)
    peck(tab, other_flake)
  }

  wait(1s)
  expect tab.is_visible("You missed 12.") and tab.has_text(css(".summary"), "made 4 wrong pecks")
}

test "a peck on a larva that's only just been caught begins no burst, but may continue one" {
  set_time_limit(2m)
  (first, second, shown) =
    each((594, 634, "26.6 s, 1 of 12 caught, 1 wrong, −2 s"), (634, 636, "28.6 s, 1 of 12 caught"))
  tab = after_one_second()
  peck_twice(tab, Spot { x: first, y: 338 }, Spot { x: second, y: 338 })
  wait(200ms)
  peck(tab, beside_larva)
  expect panel(tab).join(", ") == shown
}

test "a pause takes nothing from the half second" {
  set_time_limit(2m)
  tab = after_one_second()
  peck(tab, flake)
  tab.click("Pause")
  wait(5s)
  start_hunt(tab, "Keep hunting")
  peck(tab, flake)
  expect tab.is_visible("1 wrong, −2 s")
}

test "a double click on a larva and a right click on bark cost nothing" {
  set_time_limit(2m)
  tab = open_game()
  start_hunt(tab)
  peck(tab, first_spots[0])
  peck(tab, first_spots[0])
  tab.point_at(css("#trunk"), 20.0, 20.0)
  tab.right_click(css("#trunk"))
  expect time_left(tab) == "29.9 s" and tab.texts(css(".tally")) == ["1 of 12 caught"]
}

test "every larva is drawn where a peck takes it, and the last one ends the hunt" {
  set_time_limit(2m)
  tab = open_game()
  start_hunt(tab)
  for number, spot in first_spots {
    before = color_at(tab, spot)
    expect helpers.is_scrap_of(before, helpers.founders[number])
    peck(tab, spot)
    expect color_at(tab, spot) != before
  }

  expect tab.is_visible("Picked clean!") and tab.is_visible("12 of 12 caught")
}

test "once time is up, a peck takes nothing" {
  set_time_limit(2m)
  tab = open_game()
  start_hunt(tab)
  wait(29800ms)
  expect not tab.is_visible("The hunt is over")
  wait(200ms)
  peck(tab, first_spots[0])
  expect tab.is_visible("The hunt is over") and tab.is_visible("0 of 12 caught")
}
