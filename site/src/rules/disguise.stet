// What a larva inherits: the scrap on its back, and where it likes to rest.
import random { Rng }

// Each trait runs from the least that a larva can have of it to the most.
pub type Level = Int where 0 <= it <= 100

pub table Place | label: Str  | phrase: Str {
  lichen        | "Lichen"    | "on lichen"
  moss          | "Moss"      | "on moss"
  crack         | "Cracks"    | "in cracks"
  bark          | "Open bark" | "on open bark"
}

// A scrap's color is its hue, which runs from rust through yellow and green to blue, together with
// its vividness and its lightness.
pub data Disguise {
  size: Level,
  raggedness: Level,
  hue: Level,
  vividness: Level,
  lightness: Level,
  place: Place,
}

// A season is only a few generations long, so at first the young vary far more than real ones do.
// Later they take after their parents more closely, or no good disguise would last. Either way,
// half of the drifts are small, so that one isn't lost at once.
pub table Heredity | largest_drift: Int | small_drift: Int | chance_of_new_place: F64 {
  loose            | 28                 | 6                | 0.15
  close            | 10                 | 3                | 0.05
}

// The first generation is gaudy and smooth, and tries every hue and every place. `number` is the
// larva's position among the `count` founders.
pub fn founder(number: Int, count: Int, edit rng: Rng) -> Disguise {
  require 0 <= number < count

  Disguise {
    size: rng.between(10, 100),
    raggedness: rng.between(0, 45),
    hue: (number * 100 + rng.below(100)) / count,
    vividness: rng.between(45, 85),
    lightness: rng.between(25, 85),
    place: Place.all[number % Place.all.size],
  }
}

// Chance alone decides how a child differs. So a trend comes from who gets to breed, apart from a
// slight one away from the ends of a scale.
pub fn Disguise.passed_on(self, heredity: Heredity, edit rng: Rng) -> Disguise {
  claim result.resembles(self, heredity)

  is_restless = rng.chance(heredity.chance_of_new_place)
  Disguise {
    size: drifted(@size, heredity, edit rng),
    raggedness: drifted(@raggedness, heredity, edit rng),
    hue: drifted(@hue, heredity, edit rng),
    vividness: drifted(@vividness, heredity, edit rng),
    lightness: drifted(@lightness, heredity, edit rng),
    place: if is_restless { Place.all[rng.below(Place.all.size)] } else { @place },
  }
}

pub fn Disguise.resembles(self, parent: Disguise, heredity: Heredity) -> Bool {
  spec drifts = [
    @size - parent.size,
    @raggedness - parent.raggedness,
    @hue - parent.hue,
    @vividness - parent.vividness,
    @lightness - parent.lightness,
  ]
  spec most = if heredity == :close { 10 } else { 28 }
  claim result == every drift in drifts { -most <= drift <= most }

  (@size - parent.size).abs() <= heredity.largest_drift
    and (@raggedness - parent.raggedness).abs() <= heredity.largest_drift
    and (@hue - parent.hue).abs() <= heredity.largest_drift
    and (@vividness - parent.vividness).abs() <= heredity.largest_drift
    and (@lightness - parent.lightness).abs() <= heredity.largest_drift
}

fn drifted(level: Level, heredity: Heredity, edit rng: Rng) -> Level {
  limit = if rng.chance(0.5) { heredity.largest_drift } else { heredity.small_drift }
  (level + rng.between(-limit, limit)).clamp(0, 100)
}
