import ../helpers
import ./hunt { Time }

// Plays all the generations as a bird that needs `time_to_find` to spot each disguise.
fn season_against(seed: u32, time_to_find: fn(Disguise) -> Int) -> Season {
  var season = Season(Setup { wood: :oak, frame: :wide, seed })
  for round in 0..6 {
    survival: List<Time> =
      season.broods[round].map(larva => time_to_find(larva.disguise).clamp(0, time_limit))
    season.add(Record { survival, wrong_pecks: 0 })
  }

  season
}

fn last_mean(season: Season, level: fn(Disguise) -> Int) -> Int {
  season.broods[5].sum(larva => level(larva.disguise)) / brood_size
}

test "birds with opposite blind spots breed opposite larvae from the same founders" {
  seed = u32(each(0..20))
  dark = season_against(seed, it => (100 - it.lightness) * 200)
  pale = season_against(seed, it => it.lightness * 200)
  expect dark.broods[0] == pale.broods[0]
  expect last_mean(dark, it => it.lightness) < 25 and last_mean(pale, it => it.lightness) > 75
}

test "size and raggedness are both selected at once" {
  season = season_against(u32(each(0..20)), it => (100 - it.size + it.raggedness) * 100)
  expect last_mean(season, it => it.raggedness - it.size) > 25
}

test "a bird that never looks in cracks fills them with larvae" {
  var in_cracks = 0
  for seed in 0..20 {
    season = season_against(u32(seed), it => if it.place == :crack { time_limit } else { 900 })
    (elders, young) = (season.broods[4], season.broods[5])
    expect young
      .filter_map(larva => larva.parent)
      .all(parent => elders[parent].disguise.place == :crack)
    in_cracks += young.count(larva => larva.disguise.place == :crack)
  }

  // About one child in nine moves out by chance.
  expect in_cracks >= 200
}

test "a founder's place in the brood says nothing about its hue" {
  firsts = List.filled_by(
    200,
    seed => Season(Setup { wood: :oak, frame: :wide, seed: u32(seed) }).broods[0][0],
  )
  expect 80 < firsts.count(larva => larva.disguise.hue < 50) < 120
}

test "the rematch brings back the founders on new bark, and breeds nobody" {
  var season = season_against(3, it => it.size * 100)
  expect season.next_round() == 6
  expect season.scene(6).brood == season.scene(0).brood
  expect season.scene(6).trunk != season.scene(0).trunk
  season.add(season.records[0])
  expect season.next_round() is none and season.broods.size == 6
}

fn season_of(setup: Setup, hunts: [[Time; 12]], wrong_pecks: Size = 0) -> Season {
  var season = Season(setup)
  for survival in hunts {
    season.add(Record { survival: survival.list(), wrong_pecks })
    if season.next_round() is none and season.leg != :third { season.breed_on() }
  }

  season
}

test "each round has a new stretch of trunk, and each larva rests where it likes to" (
  setup: Setup,
  hunts: [[Time; 12]; 16],
) {
  season = season_of(setup, hunts)
  scenes = List.filled_by(17, round => season.scene(Round(round)))
  for round, scene in scenes {
    expect scene.trunk.wood == setup.wood
    expect scenes[..round].all(earlier => earlier.trunk.patches != scene.trunk.patches)
    expect scene.layout.spots.map(spot => scene.trunk.place_at(F64(spot.x), F64(spot.y)))
      == scene.brood.map(larva => larva.disguise.place)
  }
}

test "a later outing repeats no stretch of trunk, and no layout" (
  setup: Setup,
  hunts: [[Time; 12]; 16],
) {
  (earlier, later) =
    (season_of(setup, hunts), season_of(Setup { ..setup, outing: setup.outing +% 1 }, hunts))
  seen = List.filled_by(17, round => earlier.scene(Round(round)))
  for round in 0..17 {
    scene = later.scene(round)
    for known in seen {
      expect scene.trunk.patches != known.trunk.patches
      expect scene.layout.spots.count(spot => known.layout.spots.has(spot)) < brood_size / 2
    }
  }
}

test "the larvae follow from the seed and the times, whatever the other setup or the wrong pecks" (
  setup: Setup,
  other: Setup,
  hunts: [[Time; 12]; 16],
  wrong_pecks: u8,
) {
  elsewhere = season_of(Setup { ..other, seed: setup.seed }, hunts, wrong_pecks: wrong_pecks)
  expect elsewhere.broods == season_of(setup, hunts).broods
}

test "every rematch has the founders, and its times change no larva" (
  setup: Setup,
  hunts: [[Time; 12]; 17],
  other_times: [Time; 12],
) {
  season = season_of(setup, hunts)
  var other_hunts = hunts
  for round in [6, 11, 16] {
    expect season.scene(round).brood == Season(setup).broods[0]
    other_hunts[round] = other_times
  }

  expect season.broods.size == 14 and season_of(setup, other_hunts).broods == season.broods
}

test "going on changes no earlier larva or time, and parents come from their own hunt" (
  setup: Setup,
  hunts: [[Time; 12]; 17],
) {
  season = season_of(setup, hunts)
  for generation, round in [0, 1, 2, 3, 4, 5, 7, 8, 9, 10, 12, 13, 14] {
    expect season.broods[generation + 1].filter_map(larva => larva.parent)
      == selection.deal_eggs(hunts[round].list())
    earlier = season_of(setup, hunts[..round])
    expect earlier.broods == season.broods[..=generation]
      and earlier.records == season.records[..round]
  }
}

// These values were recorded from the game. A link or a saved season holds only a seed and times,
// so if they change, then so do the larvae of every link that's been sent and every season that's
// kept.
test "a seed still gives the founders and the young that it always has" {
  season = season_against(42, it => it.size * 100)
  expect season.broods[0].map(larva => larva.disguise.hue)
    == [48, 95, 25, 65, 36, 79, 5, 14, 22, 85, 53, 70]
  expect season.broods[0][0] == Larva {
    disguise: Disguise {
      size: 47,
      raggedness: 28,
      hue: 48,
      vividness: 83,
      lightness: 74,
      place: :moss,
    },
    parent: none,
    quirk: 1104561676,
  }

  expect season.broods[5][11] == Larva {
    disguise: Disguise {
      size: 93,
      raggedness: 49,
      hue: 87,
      vividness: 100,
      lightness: 0,
      place: :crack,
    },
    parent: 7,
    quirk: 1624568034,
  }
}

fn fingerprint(larva: Larva) -> Int {
  Disguise { size, raggedness, hue, vividness, lightness, place } = larva.disguise
  Int(larva.quirk)
    + size
    + 2 * raggedness
    + 3 * hue
    + 5 * vividness
    + 7 * lightness
    + 11 * Int(place)
}

// These were recorded before a season could go past six generations.
test "an old save gives the 72 larvae that it did, and an outing the same seven stretches" {
  var season = Season(Setup { ..helpers.setup, outing: 3 })
  for record in helpers.steady_season().records { season.add(record) }
  expect season.broods.map(brood => brood.sum(fingerprint))
    == [26352048325, 23258835944, 25132245256, 22031775501, 24306865959, 27912780305]
  expect List.filled_by(7, round => season.scene(Round(round)).trunk.seed)
    == [1485556681, 3685651821, 193427321, 2976441337, 262808793, 2805978903, 2729800765]
}
