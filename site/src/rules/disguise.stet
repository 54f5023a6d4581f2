// What a larva inherits: the scrap on its back, and where it likes to rest.
import random { Rng }

// Each trait runs from the least that a larva can have of it to the most.
pub type Level = Int where 0 <= it <= 100

pub table Place | label: Str  | phrase: Str {
  lichen        | "Lichen"    | "on lichen"
  moss          | "Moss"      | "on moss"
  crack         | "Cracks"    | "in cracks"
  bark          | "Open bark" | "on open bark"
}

// A scrap's color is its hue, which runs from rust through yellow and green to blue, together with
// its vividness and its lightness.
pub data Disguise {
  size: Level,
  raggedness: Level,
  hue: Level,
  vividness: Level,
  lightness: Level,
  place: Place,
}

// A season is only a few generations long, so the young vary far more than real ones do. Half of
// the drifts are small, so that a good disguise isn't lost at once.
pub const largest_drift = 28
const small_drift = 6
const chance_of_new_place = 0.15

// The first generation is gaudy and smooth, and tries every hue and every place. `number` is the
// larva's position among the `count` founders.
pub fn founder(number: Int, count: Int, edit rng: Rng) -> Disguise {
  require 0 <= number < count

  Disguise {
    size: rng.between(10, 100),
    raggedness: rng.between(0, 45),
    hue: (number * 100 + rng.below(100)) / count,
    vividness: rng.between(45, 85),
    lightness: rng.between(25, 85),
    place: Place.all[number % Place.all.size],
  }
}

// Chance alone decides how a child differs. So a trend comes from who gets to breed, apart from a
// slight one away from the ends of a scale.
pub fn Disguise.passed_on(self, edit rng: Rng) -> Disguise {
  claim result.resembles(self)

  is_restless = rng.chance(chance_of_new_place)
  Disguise {
    size: drifted(@size, edit rng),
    raggedness: drifted(@raggedness, edit rng),
    hue: drifted(@hue, edit rng),
    vividness: drifted(@vividness, edit rng),
    lightness: drifted(@lightness, edit rng),
    place: if is_restless { Place.all[rng.below(Place.all.size)] } else { @place },
  }
}

pub fn Disguise.resembles(self, parent: Disguise) -> Bool {
  spec drifts = [
    @size - parent.size,
    @raggedness - parent.raggedness,
    @hue - parent.hue,
    @vividness - parent.vividness,
    @lightness - parent.lightness,
  ]
  claim result == every drift in drifts { -28 <= drift <= 28 }

  (@size - parent.size).abs() <= largest_drift
    and (@raggedness - parent.raggedness).abs() <= largest_drift
    and (@hue - parent.hue).abs() <= largest_drift
    and (@vividness - parent.vividness).abs() <= largest_drift
    and (@lightness - parent.lightness).abs() <= largest_drift
}

fn drifted(level: Level, edit rng: Rng) -> Level {
  limit = if rng.chance(0.5) { largest_drift } else { small_drift }
  (level + rng.between(-limit, limit)).clamp(0, 100)
}
