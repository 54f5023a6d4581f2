import test_tabs { css }
import ../helpers { open_report, steady_season, wide_season }
import ../rules/diary { Diary }
import ../rules/disguise { Disguise }

with test_tabs

fn mean(season: Season, generation: Int, level: fn(Disguise) -> Int) -> Int {
  total = season.broods[generation].sum(larva => level(larva.disguise))
  (F64(total) / 12.0).round().to_int_clamped()
}

fn change(season: Season, level: fn(Disguise) -> Int) -> Text {
  "from {mean(season, 0, level)} to {mean(season, season.broods.size - 1, level)}"
}

test "each chart shows its own trait, from the first generation to the last" {
  set_time_limit(2m)
  season = steady_season()
  tab = open_report(Diary.of(season))
  places = season.broods[5].map(larva => larva.disguise.place)
  favorite = places.max_by(place => places.count(it => it == place)) else panic("no larvae")
  expect tab.texts(css(".charts figcaption")) == [
    "Scrap size The average went {change(season, it => it.size)}.",
    "Raggedness The average went {change(season, it => it.raggedness)}.",
    "Color Vividness went {change(season, it => it.vividness)}.",
    "Resting place {places.count(it => it == favorite)} of 12 ended up {favorite.phrase}.",
  ]

  // A level of 100 is at the top of a chart that's 120 high.
  line =
    List.filled_by(6, g => "{18 + 36 * g},{120 - mean(season, g, it => it.raggedness) * 6 / 5}")
  expect tab.attribute(css(".charts figure:nth-child(2) polyline"), "points") == line.join(" ")
  for number, larva in season.broods[5] {
    dot = "circle[cx='{192 + number}'][cy='{120 - larva.disguise.size * 6 / 5}']"
    expect tab.count(css(".charts figure:nth-child(1) {dot}")) == 1
  }

  // A quarter of the founders rest on moss.
  expect tab.count(css(".charts figure:nth-child(4) rect[x='3'][fill='hsl(76 44% 29%)']")) == 3
  expect tab.count(css(".charts figure:nth-child(3) rect")) == 72
}

test "a longer season's charts have a column for every generation" {
  set_time_limit(2m)
  (hunts, generations, width) = each((12, 10, 33), (17, 14, 24))
  season = wide_season(hunts)
  tab = open_report(Diary.of(season))
  for chart in 1..=4 {
    figure = ".charts figure:nth-child({chart})"
    expect tab.texts(css("{figure} text")) == List.filled_by(generations, g => "{g + 1}")
    expect tab.count(css("{figure} :is(circle, rect)")) == 12 * generations
  }

  expect tab.texts(css(".charts figcaption p"))[0]
    == "The average went {change(season, it => it.size)}."
  line = List.filled_by(generations, g => {
    "{width / 2 + width * g},{120 - mean(season, g, it => it.raggedness) * 6 / 5}"
  })

  expect tab.attribute(css(".charts figure:nth-child(2) polyline"), "points") == line.join(" ")
}
