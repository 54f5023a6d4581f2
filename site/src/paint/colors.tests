import ../rules/hunt { Time, time_limit }
import ../rules/rounds
import ../rules/season { Record, Season, Setup }

// How far a scrap's color is from that of the ground under it.
fn contrast(disguise: Disguise, wood: Wood) -> F64 {
  (scrap, ground) = (of_scrap(disguise).rgb(), of_ground(wood, disguise.place).rgb())
  (scrap.red - ground.red).hypot(scrap.green - ground.green).hypot(scrap.blue - ground.blue)
}

// A bird that's quick to see contrast and smooth outlines, and whose eyes wander a little.
fn season_of_sharp_bird(wood: Wood, seed: u32) -> Season {
  var season = Season(Setup { wood, frame: :wide, seed }), rng = random.new(seed)
  for round in 0..=6 {
    survival: List<Time> = season.broods[round % 6].map(larva => {
      glare = 8.0 + contrast(larva.disguise, wood) + 0.3 * F64(100 - larva.disguise.raggedness)
      (50_000_000.0 * (0.6 + 0.8 * rng.float()) / glare.powi(2)).to_int_clamped(0, time_limit)
    })

    season.add(Record { survival, wrong_pecks: 0 })
  }

  season
}

test "six generations are enough to halve the contrast with any tree" {
  wood = each(Wood.oak, Wood.pine, Wood.birch)
  var first = 0.0, last = 0.0
  for seed in 0..30 {
    broods = season_of_sharp_bird(wood, u32(seed)).broods
    for larva in broods[0] { first += contrast(larva.disguise, wood) }
    for larva in broods[5] { last += contrast(larva.disguise, wood) }
  }

  expect last < first / 2.0
}

// A flawless bird takes a scrap each second, from the one that's farthest from its ground's color.
fn season_of_flawless_bird(wood: Wood, seed: u32) -> Season {
  var season = Season(Setup { wood, frame: :wide, seed })
  for round in 0..17 {
    if season.next_round() is none { season.breed_on() }
    contrasts = season.broods[rounds.generation_in(round)].map(it => contrast(it.disguise, wood))
    survival: List<Time> = List.filled_by(12, larva => {
      sooner = contrasts[..larva].count(it => it >= contrasts[larva])
        + contrasts[larva..].count(it => it > contrasts[larva])
      1000 * (sooner + 1)
    })

    season.add(Record { survival, wrong_pecks: 0 })
  }

  season
}

test "four more generations, each close to its parents, leave at most 60% of the contrast" {
  set_time_limit(2m)
  wood = each(Wood.oak, Wood.pine, Wood.birch)
  var sixth = 0.0, tenth = 0.0
  for seed in 0..200 {
    broods = season_of_flawless_bird(wood, u32(seed)).broods
    for larva in broods[5] { sixth += contrast(larva.disguise, wood) }
    for larva in broods[9] { tenth += contrast(larva.disguise, wood) }
    for generation in 6..14 {
      for larva in broods[generation] {
        child = larva.disguise
        parent = broods[generation - 1][larva.parent else panic("a child has no parent")].disguise
        expect [
          child.size - parent.size,
          child.raggedness - parent.raggedness,
          child.hue - parent.hue,
          child.vividness - parent.vividness,
          child.lightness - parent.lightness,
        ].all(drift => drift.abs() <= 10)
      }
    }
  }

  expect tenth <= 0.6 * sixth
}
