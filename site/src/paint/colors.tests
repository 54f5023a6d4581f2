import ../rules/hunt { Time, time_limit }
import ../rules/season { Record, Season, Setup, generations, rematch }

// How far a scrap's color is from that of the ground under it.
fn contrast(disguise: Disguise, wood: Wood) -> F64 {
  (scrap, ground) = (of_scrap(disguise).rgb(), of_ground(wood, disguise.place).rgb())
  (scrap.red - ground.red).hypot(scrap.green - ground.green).hypot(scrap.blue - ground.blue)
}

// A bird that's quick to see contrast and smooth outlines, and whose eyes wander a little.
fn season_of_sharp_bird(wood: Wood, seed: u32) -> Season {
  var season = Season(Setup { wood, frame: :wide, seed }), rng = random.new(seed)
  for round in 0..=rematch {
    survival: List<Time> = season.broods[round % generations].map(larva => {
      glare = 8.0 + contrast(larva.disguise, wood) + 0.3 * F64(100 - larva.disguise.raggedness)
      (50_000_000.0 * (0.6 + 0.8 * rng.float()) / glare.powi(2)).to_int_clamped(0, time_limit)
    })

    season.add(Record { survival, wrong_pecks: 0 })
  }

  season
}

test "six generations are enough to halve the contrast with any tree" {
  wood = each(Wood.oak, Wood.pine, Wood.birch)
  var first = 0.0, last = 0.0
  for seed in 0..30 {
    broods = season_of_sharp_bird(wood, u32(seed)).broods
    for larva in broods[0] { first += contrast(larva.disguise, wood) }
    for larva in broods[generations - 1] { last += contrast(larva.disguise, wood) }
  }

  expect last < first / 2.0
}
