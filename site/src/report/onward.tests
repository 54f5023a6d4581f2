import test_tabs { BrowserTab, css, wait }
import ../helpers {
  Device, catch_only, fits, give_up_on, kept, open_game, open_report, start_hunt, trunk_shape,
  wide_diary, wide_season,
}
import ../rules/diary { Diary }
import ../rules/hunt { Time }
import ../rules/layout { Spot }
import ../rules/season { Record }

with test_tabs

const offer = "Breed four more generations"

fn buttons(tab: BrowserTab) -> List<Text> { tab.texts(css(".panel > button, .onward button")) }

test "the offer shows generation 6's parents, and starts their young, whatever the rematch was" {
  set_time_limit(2m)
  var diary = wide_diary(7)
  if each(false, true) { diary.records[6].survival = List.filled(12, 30_000) }
  tab = open_report(diary)
  var season = wide_season(7)
  expect tab.texts(css(".parents li")) == ["Missed 4 young", "22.0 s 4 young", "20.0 s 4 young"]
  for rank, parent in [11, 10, 9] {
    expect helpers.portrays(tab, ".parents li:nth-child({rank + 1})", season.broods[5][parent])
  }

  // Nothing is asked, or the hunt wouldn't start.
  start_hunt(tab, offer)
  expect tab.texts(css("h1")) == ["Generation 7"] and tab.name_of(css(".steps")) == "Round 1 of 5"
  season.breed_on()
  for number, spot in season.scene(7).layout.spots {
    expect season.broods[6][number].parent == 11 - number % 3
    expect helpers.is_scrap_of(helpers.color_at(tab, spot), season.broods[6][number])
    helpers.peck(tab, spot)
  }

  expect tab.is_visible("12 of 12 caught") and kept(tab).records[..7] == diary.records
}

test "after ten generations the offer shows the tenth's parents, and after fourteen there's none" {
  set_time_limit(2m)
  tab = open_report(wide_diary(12))
  expect tab.texts(css(".parents li")) == [3, 3, 2, 2, 2].map(young => "Missed {young} young")
  tenth = wide_season(12).broods[9]
  for rank, parent in [1, 4, 5, 8, 11] {
    expect helpers.portrays(tab, ".parents li:nth-child({rank + 1})", tenth[parent])
  }

  start_hunt(tab, offer)
  expect tab.texts(css("h1")) == ["Generation 11"] and kept(tab) == wide_diary(12)

  last = open_report(wide_diary(17))
  expect last.texts(css(".onward")) == ["Fourteen generations is the most that a season can have."]
}

test "a season, played by hand from its sixth generation to its fourteenth, survives a reload" {
  set_time_limit(6m)
  tab = open_report(wide_diary(7))
  var season = wide_season(7), stretches = List<List<Int>>()
  for catches in [[1, 2, 3, 2, 9], [3, 1, 2, 4, 6]] {
    season.breed_on()
    for step, button in [offer] + List.filled(3, "Hunt their young") + ["Start the rematch"] {
      start_hunt(tab, button)
      expect tab.name_of(css(".steps")) == "Round {step + 1} of 5"
      bark = List.filled_by(4, i => helpers.color_at(tab, Spot { x: 200 + 150 * i, y: 14 }).r)
      expect not stretches.has(bark)
      stretches.push(bark)

      spots = season.scene(season.records.size).layout.spots
      catch_only(tab, spots, List.filled_by(catches[step], i => i), 200ms)
      survival: List<Time> =
        List.filled_by(12, i => if i < catches[step] { 200 * (i + 1) } else { 30_000 })
      season.add(Record { survival, wrong_pecks: 0 })
      expect kept(tab) == Diary.of(season)
      expect tab.count(css(".parents li")) == (if step < 3 { 12 - catches[step] } else { 0 })
    }

    tab.click("See the family tree")
    expect tab.count(css(".tree input")) == 12 * season.broods.size
  }

  // Generation 14 averaged 20.2 seconds, and the third rematch 15.4.
  expect tab.texts(css("h1")) == ["They became 1.3× as hard to find."]
  report = tab.screen()
  tab.reload()
  expect buttons(tab) == ["Start hunting", "See your last family tree"]
  tab.click("See your last family tree")
  expect tab.screen() == report
}

test "going on saves nothing until its first hunt ends, and then the last report stays on offer" {
  set_time_limit(4m)
  (hunts, generations, figure) = each((7, 6, "2.6"), (12, 10, "4.0"))
  next = "Generation {generations + 2}"
  tab = open_report(wide_diary(hunts))
  before = tab.stored(:local, "season")
  start_hunt(tab, offer)
  tab.reload()
  expect tab.stored(:local, "season") == before
  expect buttons(tab) == ["Start hunting", "See your last family tree"]

  tab.click("See your last family tree")
  give_up_on(tab, offer)
  tab.reload()
  expect buttons(tab) == ["Start hunting", "Continue: {next}", "See your last family tree"]
  tab.click("Start hunting")
  expect tab.has_text(css("dialog"), "an oak season (next: {next})")
  tab.press("escape")

  tab.click("See your last family tree")
  expect tab.texts(css("h1")) == ["They became {figure}× as hard to find."]
  expect tab.count(css(".generation")) == generations and tab.count(css("tbody tr")) == hunts
  expect tab.texts(css(".onward")) == ["Continue: {next}"]
  give_up_on(tab, "Continue: {next}")
  expect tab.texts(css("h1")) == [next] and kept(tab).records.size == hunts + 2
}

test "until the next rematch has been hunted, the report is just what it was at the last" {
  set_time_limit(2m)
  (finished, hunts) = each((7, 11), (12, 16))
  chapters = css(".verdict > :is(h1, p), .bouts, .chapter")
  earlier = open_report(wide_diary(finished)).texts(chapters)
  expect open_report(wide_diary(hunts)).texts(chapters) == earlier
}

test "before the first rematch, there's no family tree to see" {
  set_time_limit(2m)
  expect buttons(open_game(diary: wide_diary(6))) == ["Start hunting", "Continue: Rematch"]
}

test "when two tabs go on at once, both keep the season's shape, and the first to finish is saved" {
  set_time_limit(2m)
  first = open_report(wide_diary(7))
  second = open_game(device: Device { width: 390, height: 760 }, address: "/")
  second.click("See your last family tree")
  for tab in [first, second] { start_hunt(tab, offer) }
  expect trunk_shape(second) == :wide and fits(second.bounding_box(css("#trunk")), 390, 760)

  helpers.peck(first, helpers.bare_bark)
  for tab in [first, second] { tab.click("Give up") }
  wait(1s)
  expect kept(second).records.size == 8 and kept(second).records[7].wrong_pecks == 1
  expect second.texts(css(".unsaved p"))
    == ["Another tab has saved an oak season (next: Generation 8), so this one isn’t saved."]
  second.click("Save this one instead")
  expect kept(first).records.size == 8 and kept(first).records[7].wrong_pecks == 0
}
