import test_tabs { BoundingBox, BrowserTab, css, wait }
import ../helpers { catch_only, fits, open_game, setup, start_hunt }
import ../rules/diary { Diary }
import ../rules/hunt { Time }
import ../rules/season { Record, Season }

with test_tabs

test "a whole season, played by hand, ends with the rematch's verdict" {
  set_time_limit(4m)
  tab = open_game()

  // The test keeps a season of its own, to know where each round's larvae should be.
  var season = Season(setup)
  buttons = ["Start hunting"] + List.filled(5, "Hunt their young") + ["Start the rematch"]
  for round, catches in [6, 2, 1, 1, 1, 3, 9] {
    start_hunt(tab, buttons[round])
    catch_only(tab, season.scene(round).layout.spots, List.filled_by(catches, i => i), 200ms)
    expect tab.is_visible("You missed {12 - catches}.")
    survival: List<Time> = List.filled_by(12, i => if i < catches { 200 * (i + 1) } else { 30_000 })
    season.add(Record { survival, wrong_pecks: 0 })
  }

  tab.click("See the family tree")
  expect tab.texts(css("h1")) == ["They became 2.7× as hard to find."]
  expect tab.texts(css(".bouts p")) == [
    "Generation 1, at first sight 6 missed 15.4 s",
    "Generation 6 9 missed 22.6 s",
    "Generation 1, in the rematch 3 missed 8.3 s",
  ]

  tab.click("Hunt on a new tree")
  tab.click("Start hunting")
  start_hunt(tab, "Replace it")
  expect tab.texts(css("h1")) == ["Generation 1"]
}

test "the report fits a phone" {
  set_time_limit(2m)
  tab = helpers.open_report(Diary.of(helpers.steady_season()))
  tab.resize(360, 700)
  expect not tab.overflows_horizontally(css("html"))
}

const words = "h1, h2, h3, p:not(.reading), .reading > *, .parents :is(strong, small), .numeral, "
  + "dt, dd, text, th, td, footer button, .onward button"

test "a long report doesn't scroll sideways, and no words or numbers overlap" {
  set_time_limit(4m)
  tab = helpers.open_report(helpers.wide_diary(each(12, 17)))
  for (width, height) in [(1280, 800), (390, 760), (320, 480), (760, 390), (800, 1100)] {
    tab.resize(width, height)
    tab.click("Generation 4, larva 1")
    expect not tab.overflows_horizontally(css("html, .specimen, .verdicts li, div:has(> table)"))
    boxes = tab.bounding_boxes(css(".report :is({words})")).map(shrunk)
    for i, box in boxes { expect not boxes[..i].any(other => other.overlaps(box)) }

    // The charts' numbers are still large enough to read.
    expect tab.bounding_boxes(css(".charts text")).all(box => box.height >= 9.0)
  }
}

// Boxes that only share an edge can seem to overlap by a fraction of a pixel.
fn shrunk(box: BoundingBox) -> BoundingBox {
  BoundingBox { ..box, width: box.width - 0.1, height: box.height - 0.1 }
}

data Screen { tab: BrowserTab, width: Int, height: Int }

fn node(name: Str) -> Text { css("label:has([aria-label='{name}'])") }

// The larva and the whole card with its close-up and fate are on the screen, and apart.
fn Screen.expect_picked(self, name: Str) {
  wait(200ms)
  expect @tab.is_checked(name) and @tab.texts(css(".specimen h3")) == [name]
  (larva, card) = (@tab.bounding_box(node(name)), @tab.bounding_box(css(".specimen")))
  for box in [larva, card] { expect fits(box, @width, @height, slack: 0.0) }
  expect not larva.overlaps(card)
}

// Scrolls until the top of a larva is this far down the window.
fn Screen.put(self, name: Str, y: Int) {
  @tab.hover(css(".specimen"))  // This can scroll too, so it comes before the measuring.
  @tab.scroll_by(css(".specimen"), 0.0, @tab.bounding_box(node(name)).y - F64(y))
  wait(200ms)
  expect @tab.bounding_box(node(name)).y.is_near(F64(y), 2.0)
}

test "whichever larva is picked, and however, both it and its close-up are on the screen" {
  set_time_limit(4m)
  (width, height) = each((1280, 800), (390, 760), (320, 480), (760, 390), (800, 1100), (1280, 690))
  tab = helpers.open_report(helpers.wide_diary(17))
  tab.resize(width, height)
  screen = Screen { tab, width, height }
  (first, last) =
    ("Generation 1, larva 1", tab.name_of(css(".generation:last-child label:last-child input")))
  for name in [first, last] {
    tab.click(name)
    screen.expect_picked(name)
  }

  expect tab.count(css(".line canvas")) == 14

  // The arrow keys go round from one end of the tree to the other, and then down it.
  tab.press("right")
  screen.expect_picked(first)
  tab.press("left")
  screen.expect_picked(last)
  for _ in 0..14 {
    tab.press("right")
    screen.expect_picked(tab.name_of(css(".tree :checked")))
    for _ in 0..11 { tab.press("right") }
  }

  // A larva is picked while only its own end of the tree is in the window.
  card = tab.bounding_box(css(".specimen"))
  is_below = card.x < F64(width) / 2.0
  for (name, y) in [(last, 5), (first, height - if is_below { 260 } else { 70 })] {
    screen.put(name, y)
    tab.click(name)
    screen.expect_picked(name)
  }

  // Tab comes back to the picked larva from far away.
  tab.click("Generation 7, larva 1")
  tab.press_in(css("th:first-child button"), "shift+tab")
  for _ in 0..3 {
    if not tab.is_focused("Generation 7, larva 1") { tab.press("shift+tab") }
  }

  expect tab.is_focused("Generation 7, larva 1")
  screen.expect_picked("Generation 7, larva 1")
}
