import test_tabs { css }
import ../helpers { open_report, steady_season, wide_season }
import ../rules/diary { Diary }

with test_tabs

test "the tree has every larva, and joins each child to its parent" {
  set_time_limit(2m)
  tab = open_report(Diary.of(steady_season()))
  expect tab.count(css(".tree input")) == 72 and tab.count(css(".tree path")) == 60
  expect tab.has_text(css("main"), "descends from 3 of the 12 founders")
  expect tab.count(css(".tree .ringed")) == 6

  // The last three founders have four young each, which stand together in the second row.
  for column in 0..12 {
    (from, to) = (2 * (9 + column / 4) + 1, 2 * column + 1)
    expect tab.count(css(".tree path[d='M{from} 1 v0.5 C{from} 2 {to} 2 {to} 2.5 v0.5']")) == 1
  }

  second_row = List.filled_by(12, column => {
    tab.name_of(css(".generation:nth-of-type(2) label:nth-of-type({column + 1}) input"))
  })

  expect second_row == [3, 6, 9, 12, 2, 5, 8, 11, 1, 4, 7, 10].map(n => "Generation 2, larva {n}")
}

test "picking a larva shows its traits and its line" {
  set_time_limit(2m)
  season = steady_season()
  tab = open_report(Diary.of(season))
  expect tab.is_checked("Generation 6, larva 12") and tab.is_visible("never found")
  expect tab.count(css("label.in-line")) == 6 and tab.count(css("path.in-line")) == 5

  tab.click("Generation 3, larva 4")
  disguise = season.broods[2][3].disguise
  expect tab.texts(css(".specimen dd")) == [
    "eaten after 4.0 s",
    "{disguise.size} of 100",
    "{disguise.raggedness} of 100",
    wording.color(disguise),
    disguise.place.phrase,
  ]
  expect tab.count(css("label.in-line")) == 3 and tab.count(css(".line canvas")) == 3
  for name in ["Generation 1, larva 10", "Generation 2, larva 12", "Generation 3, larva 4"] {
    expect tab.count(css(".in-line [aria-label='{name}']")) == 1
  }

  tab.click("Generation 1, larva 1")
  expect tab.is_visible("It was a founder.") and tab.count(css("path.in-line")) == 0
}

test "each place in the tree shows its own larva" {
  set_time_limit(2m)
  season = steady_season()
  tab = open_report(Diary.of(season))
  for generation, brood in season.broods {
    for number in [0, 7] {
      node = "label:has([aria-label='Generation {generation + 1}, larva {number + 1}'])"
      expect helpers.portrays(tab, node, brood[number])
    }
  }

  expect helpers.portrays(tab, ".close-up", season.broods[5][11])
  tab.click("Generation 1, larva 2")
  expect helpers.portrays(tab, ".close-up", season.broods[0][1])
}

test "a longer season's tree has every generation, each with the fates of its own hunt" {
  set_time_limit(2m)
  (hunts, generations, champion, fate) =
    each((12, 10, 2, "never found"), (17, 14, 8, "eaten after 27.0 s"))
  season = wide_season(hunts)
  tab = open_report(Diary.of(season))
  expect tab.count(css(".tree input")) == 12 * generations
  expect tab.count(css(".tree path")) == 12 * (generations - 1)
  expect tab.has_text(css("main"), "Generation {generations} descends from")
  expect tab.is_checked("Generation {generations}, larva {champion}")
  expect tab.texts(css(".specimen :is(h3, dd)"))[..2]
    == ["Generation {generations}, larva {champion}", fate]
  expect tab.count(css(".line canvas")) == generations
  expect helpers.portrays(tab, ".close-up", season.broods[generations - 1][champion - 1])

  // One was missed in each of the first six generations, and five in the tenth. The founder that
  // was missed in the rematch, just before generation 7, earns nobody a ring.
  expect tab.count(css(".tree .ringed")) == 11
  expect tab.count(css(".generation:nth-of-type(10) .ringed")) == 5
  tab.click("Generation 7, larva 1")
  expect tab.texts(css(".specimen :is(h3, dd)"))[..2]
    == ["Generation 7, larva 1", "eaten after 13.2 s"]
  tab.click("Generation 1, larva 4")
  expect tab.texts(css(".specimen dd"))[3] == "pale vivid pink"
}
