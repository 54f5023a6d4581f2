import random

test "the founders try every place equally, and the whole range of hues" (seed: u32) {
  var rng = random.new(seed)
  founders = List.filled_by(12, number => founder(number, 12, edit rng))
  for place in Place.all { expect founders.count(it => it.place == place) == 3 }
  expect founders[0].hue < 10 and founders[11].hue > 90
}

test "the young differ from their parent, but lean no way on average" {
  parent = Disguise {
    size: 30,
    raggedness: 40,
    hue: 50,
    vividness: 60,
    lightness: 70,
    place: :moss,
  }

  var rng = random.new(1)
  young = List.filled_by(2000, _ => parent.passed_on(edit rng))

  expect young.count(it => it == parent) == 0
  expect (young.sum(it => it.size) - 30 * 2000).abs() < 2000
  expect (young.sum(it => it.raggedness) - 40 * 2000).abs() < 2000
  expect (young.sum(it => it.hue) - 50 * 2000).abs() < 2000
  expect (young.sum(it => it.vividness) - 60 * 2000).abs() < 2000
  expect (young.sum(it => it.lightness) - 70 * 2000).abs() < 2000
  expect 1700 < young.count(it => it.place == :moss) < 1850
  for place in Place.all { expect young.any(it => it.place == place) }
}
