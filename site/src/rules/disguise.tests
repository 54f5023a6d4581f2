import random

test "the founders try every place equally, and the whole range of hues" (seed: u32) {
  var rng = random.new(seed)
  founders = List.filled_by(12, number => founder(number, 12, edit rng))
  for place in Place.all { expect founders.count(it => it.place == place) == 3 }
  expect founders[0].hue < 10 and founders[11].hue > 90
}

const parent = Disguise {
  size: 30,
  raggedness: 40,
  hue: 50,
  vividness: 60,
  lightness: 70,
  place: :moss,
}

test "the young differ from their parent, but lean no way on average" {
  var rng = random.new(1)
  young = List.filled_by(2000, _ => parent.passed_on(:loose, edit rng))

  expect young.count(it => it == parent) == 0
  expect (young.sum(it => it.size) - 30 * 2000).abs() < 2000
  expect (young.sum(it => it.raggedness) - 40 * 2000).abs() < 2000
  expect (young.sum(it => it.hue) - 50 * 2000).abs() < 2000
  expect (young.sum(it => it.vividness) - 60 * 2000).abs() < 2000
  expect (young.sum(it => it.lightness) - 70 * 2000).abs() < 2000
  expect 1700 < young.count(it => it.place == :moss) < 1850
  for place in Place.all { expect young.any(it => it.place == place) }
}

test "under close heredity a trait drifts by up to 10, or half of the time by up to 3" {
  var rng = random.new(1)
  young = List.filled_by(4200, _ => parent.passed_on(:close, edit rng))
  for drifts in [
    young.map(it => it.size - 30),
    young.map(it => it.raggedness - 40),
    young.map(it => it.hue - 50),
    young.map(it => it.vividness - 60),
    young.map(it => it.lightness - 70),
  ] {
    expect drifts.min() == -10 and drifts.max() == 10 and drifts.sum().abs() < 1000

    // The large drifts give each of their 21 values to 100, and the small each of their 7 to 300.
    for drift in -10..=10 {
      expected = if drift.abs() <= 3 { 400 } else { 100 }
      expect (drifts.count(it => it == drift) - expected).abs() < 60
    }
  }
}

test "under close heredity one child in twenty draws its resting place again" {
  var rng = random.new(1)
  young = List.filled_by(20_000, _ => parent.passed_on(:close, edit rng))

  // A quarter of those 1,000 draw each place, and that may be the parent's own.
  for place in [Place.lichen, Place.crack, Place.bark] {
    expect 210 < young.count(it => it.place == place) < 290
  }
}
