import json
import test_tabs { BoundingBox, BrowserTab, css, wait }
import ../helpers { catch_only, first_spots, fits, open_game, start_hunt }
import ../rules/season { Season, Setup }

with test_tabs

test "the larvae that were missed are ringed where they lie, and they all breed" {
  set_time_limit(2m)
  tab = open_game()
  start_hunt(tab)
  catch_only(tab, first_spots, [0, 1, 3, 4, 6, 9, 10], 1s)
  expect tab.is_visible("You missed 5.")

  // The times are 1 to 7 seconds and five of 30, which come to 178.
  expect tab.is_visible("The brood lasted 14.8 s on average, and you made 0 wrong pecks.")
  expect tab.is_visible("Every one that you missed becomes a parent.")
  expect tab.texts(css(".parents small")) == ["3 young", "3 young", "2 young", "2 young", "2 young"]
  expect tab.texts(css(".trunk text")) == List.filled_by(7, i => "{i + 1}.0 s")
  expect tab.count(css("circle.missed")) == 5
  for larva in [2, 5, 7, 8, 11] {
    spot = first_spots[larva]
    expect tab.count(css("circle.missed[cx='{spot.x}'][cy='{spot.y}']")) == 1
  }
}

test "when only one is missed, the last two to be caught breed with it" {
  set_time_limit(2m)
  tab = open_game()
  start_hunt(tab)
  catch_only(tab, first_spots, [11, 10, 9, 8, 7, 6, 5, 4, 2, 1, 0], 500ms)
  expect tab.is_visible("The 3 that lasted longest become parents.")
  expect tab.texts(css(".parents li")) == ["Missed 4 young", "5.5 s 4 young", "5.0 s 4 young"]
  for rank, parent in [3, 0, 1] {
    expect helpers.portrays(tab, ".parents li:nth-child({rank + 1})", helpers.founders[parent])
  }
}

test "a late Space doesn't skip the review" {
  set_time_limit(2m)
  tab = open_game()
  start_hunt(tab)
  catch_only(tab, first_spots, [], 1s)
  tab.press("space")
  expect tab.is_visible("You missed 12.")
}

test "generations 6, 10 and 14 lead to a rematch with the founders, and only 14 is called the last" {
  set_time_limit(4m)
  (hunted, generation, rematch, steps) =
    each((5, 6, "Rematch", 7), (10, 10, "Second rematch", 5), (15, 14, "Third rematch", 5))
  tab = open_game(diary: helpers.wide_diary(hunted))
  helpers.give_up_on(tab, "Continue: Generation {generation}")
  expect tab.name_of(css(".steps")) == "Round {steps - 1} of {steps}"
  expect tab.count(css(".steps span")) == steps and tab.count(css(".steps .reached")) == steps - 1
  expect tab.count(css(".parents")) == 0
  expect tab.has_text(css(".panel"), "last generation") == (generation == 14)

  tab.click("Start the rematch")
  expect tab.texts(css(".cover")) == ["{rematch} The first generation is back, just as it was."]
  wait(2s)
  expect tab.texts(css("h1")) == [rematch] and tab.count(css(".steps .rematch.reached")) == 1
  spots = helpers.kept(tab).season(:wide, 0).scene(hunted + 1).layout.spots
  for number, spot in spots {
    expect helpers.is_scrap_of(helpers.color_at(tab, spot), helpers.founders[number])
  }

  catch_only(tab, spots, [0, 1], 200ms)
  expect tab.is_visible("You missed 10.") and tab.count(css(".parents")) == 0
  expect tab.is_visible("See the family tree") and helpers.kept(tab).records.size == hunted + 2
}

fn parts(tab: BrowserTab) -> List<BoundingBox> {
  tab.bounding_boxes(css("#trunk, .panel :is(h1, h2, p, li, button)"))
}

fn expect_no_overlap(tab: BrowserTab) {
  boxes = parts(tab)
  for i, box in boxes { expect not boxes[..i].any(other => other.overlaps(box)) }
}

// Scrolls to the end, and expects each part to be on the screen, whole, at some point.
fn expect_all_reachable(tab: BrowserTab, width: Int, height: Int) {
  var unseen = List.filled_by(parts(tab).size, i => i)
  tab.scroll_by(css(".panel"), 0.0, -2000.0)
  for _ in 0..12 {
    expect_no_overlap(tab)
    boxes = parts(tab)
    unseen.retain(i => not fits(boxes[i], width, height))
    if unseen.is_empty() { return }
    tab.scroll_by(css(".panel"), 0.0, 100.0)
  }

  expect unseen == []
}

test "on a phone, the trunk, three parents and the button all show at once, and twelve by scrolling" {
  set_time_limit(2m)
  tab = open_game()
  tab.resize(390, 760)
  start_hunt(tab)
  spots = Season(Setup { ..helpers.setup, frame: :tall }).scene(0).layout.spots
  catch_only(tab, spots, List.filled_by(10, i => i), 200ms, frame: :tall)
  expect tab.is_visible("The 3 that lasted longest become parents.")
  expect tab.texts(css(".parents small")) == List.filled(3, "4 young")
  expect tab.count(css("circle.missed")) == 2 and tab.count(css(".parents canvas")) == 3
  expect_no_overlap(tab)
  expect tab.is_visible("Hunt their young") and parts(tab).all(box => fits(box, 390, 760))
  expect tab.bounding_box(css("#trunk")).height > 380.0

  helpers.give_up_on(tab, "Hunt their young")
  expect tab.count(css(".parents li")) == 12
  expect_all_reachable(tab, 390, 760)
}

test "in any review and any window, nothing lies over anything else, and all of it can be seen" {
  set_time_limit(4m)
  (hunted, button, catches, is_unsaved) = each(
    (0, "Start hunting", 10, true),
    (0, "Start hunting", 6, false),
    (2, "Continue: Generation 3", 0, true),
    (5, "Continue: Generation 6", 0, false),
    (6, "Continue: Rematch", 0, true),
  )
  tab = open_game(diary: helpers.shapeless_diary(hunted))
  start_hunt(tab, button)
  if is_unsaved {
    tab.store(:local, "season", json.encode(helpers.shapeless_diary(4)))
  }

  catch_only(tab, first_spots, List.filled_by(catches, i => i), 200ms)
  expect tab.is_visible("Save this one instead") == is_unsaved
  for (width, height) in [
    (390, 760), (320, 480), (760, 390), (700, 700), (800, 1100), (1280, 800),
  ] {
    tab.resize(width, height)
    expect_all_reachable(tab, width, height)
    expect not tab.overflows_horizontally(css("html, .panel, .parents li"))
  }

  tab.resize(390, 760)
  if catches == 10 { expect parts(tab).all(box => fits(box, 390, 760)) }
}
