import ./hunt { Time }
import ./season { Larva, Record, Setup }

test "a trait's mean is rounded to the nearest level" {
  brood: Brood = List.filled_by(12, i => Larva {
    disguise: Disguise {
      size: i,
      raggedness: 100 - 2 * i,
      hue: 0,
      vividness: 7,
      lightness: 0,
      place: if i < 5 { :moss } else { :bark },
    },
    parent: none,
    quirk: 0,
  })

  expect Trait.all.map(it => it.mean(brood)) == [6, 89, 7]
  expect Place.all.map(place => resting_in(brood, place)) == [0, 5, 0, 7]
}

table time_in(place: Place) -> Time {
  :lichen => 2000
  :moss   => 9000
  :crack  => 4000
  :bark   => 1000
}

test "the places are ranked by how long larvae lasted there, without any rematch" {
  (hunts, larvae) = each((7, 72), (12, 120), (17, 168))
  var season = Season(Setup { wood: :oak, frame: :wide, seed: 1 })
  for round in 0..hunts {
    if season.next_round() is none { season.breed_on() }
    newest = season.broods[season.broods.size - 1]
    survival: List<Time> = newest.map(larva => {
      if round is 6 | 11 | 16 { 30_000 } else { time_in(larva.disguise.place) }
    })

    season.add(Record { survival, wrong_pecks: 0 })
  }

  ranked = refuges(season)
  expect ranked.map(it => it.place) == [:moss, :crack, :lichen, :bark]
  expect ranked.map(it => it.mean_survival) == [9000, 4000, 2000, 1000]
  expect ranked.sum(it => it.larvae) == larvae
}
