// Blind pecking at its best, against a slow but careful bird. A blind peck can be lucky, so these
// tests compare many hunts.
import math { tau }
import random { Rng }
import ./disguise { Place }
import ./layout { Frame, Layout }
import ./season { Record, Season, Setup }
import ./trunk { Trunk, Wood }

const hunts = 200

// This bird takes 4 seconds over each larva, and never pecks wrongly.
fn hunt_carefully(layout: Layout) -> Hunt {
  var hunt = Hunt(layout)
  for spot in layout.spots {
    hunt.wait(4000)
    _ = hunt.peck(spot)
  }

  hunt
}

test "clicking at random catches under one larva a hunt, and a slow look catches seven" {
  frame = each(Frame.wide, Frame.tall)
  var lucky_catches = 0, rng = random.new(1)
  for seed in 0..200 {
    layout = Season(Setup { wood: :oak, frame, seed: u32(seed) }).scene(0).layout
    var blanket = Hunt(layout)
    while not blanket.is_over() {
      _ = blanket.peck(Spot { x: rng.below(frame.width), y: rng.below(frame.height) })
    }

    expect hunt_carefully(layout).caught_count() == 7 and blanket.caught_count() < 7
    lucky_catches += blanket.caught_count()
  }

  expect lucky_catches < 200
}

// A blind bird knows which kind of place the brood is in. It pecks at least `depth` inside that,
// and `spacing` away from its earlier pecks.
data Habit { depth: F64, spacing: Int }

const casual = Habit { depth: 0.0, spacing: 24 }

// This one has also learned that larvae keep away from a place's edge.
fn shrewd(place: Place) -> Habit {
  Habit { depth: if place == :crack { 8.0 } else { 20.0 }, spacing: 36 }
}

fn distance(a: Spot, b: Spot) -> F64 { F64(a.x - b.x).hypot(F64(a.y - b.y)) }

fn is_inside(trunk: Trunk, place: Place, point: Spot, depth: F64) -> Bool {
  [(0.0, 0.0), (depth, 0.0), (-depth, 0.0), (0.0, depth), (0.0, -depth)].all(
    ((across, down)) => trunk.place_at(F64(point.x) + across, F64(point.y) + down) == place
  )
}

// Pecks five times a second. It sees where each larva that it caught was, and knows that no other
// is right beside that. If it runs out of likely ground, it gets less fussy.
fn hunt_blindly(trunk: Trunk, layout: Layout, place: Place, habit: Habit, edit rng: Rng) -> Hunt {
  var hunt = Hunt(layout), tried = List<Spot>(), eaten = List<Spot>(), rejected = 0
  while not hunt.is_over() {
    point = Spot { x: rng.below(trunk.frame.width), y: rng.below(trunk.frame.height) }
    is_likely = trunk.frame.holds(point)
      and tried.all(other => distance(other, point) > F64(habit.spacing))
      and eaten.all(other => distance(other, point) > 44.0)
      and is_inside(trunk, place, point, habit.depth * 0.5.powi(rejected / 2000))
    rejected += 1
    if not is_likely and rejected < 20_000 { continue }

    rejected = 0
    hunt.wait(200)
    if hunt.peck(point) is :caught(larva) { eaten.push(layout.spots[larva]) }
    tried.push(point)
  }

  hunt
}

test "blind pecking loses to a slow look, even when it knows where the whole brood rests" {
  set_time_limit(2m)
  (wood, frame) = (each(Wood.oak, Wood.pine, Wood.birch), each(Frame.wide, Frame.tall))
  place = each(Place.lichen, Place.moss, Place.crack, Place.bark)
  for habit in [casual, shrewd(place)] {
    var catches = 0, lucky_hunts = 0, blind_survival = 0, careful_survival = 0
    for seed in 0..hunts {
      var rng = random.new(seed + hunts)
      trunk = Trunk(wood, frame, u32(seed))
      layout = trunk.settle(List.filled(brood_size, place), edit rng)
      (careful, blind) =
        (hunt_carefully(layout), hunt_blindly(trunk, layout, place, habit, edit rng))
      expect careful.caught_count() == 7
      catches += blind.caught_count()
      if blind.caught_count() > 7 { lucky_hunts += 1 }
      blind_survival += Record.of(blind).mean_survival()
      careful_survival += Record.of(careful).mean_survival()
    }

    expect catches < 4 * hunts
    expect lucky_hunts <= hunts / 10
    expect blind_survival > careful_survival
  }
}

// The likeliest peck that would be free as part of a burst, if any has a chance.
fn best_free_peck(hunt: Hunt, likely: [Spot]) -> Spot? {
  last = try hunt.burst.points.last()
  nearby = likely.filter(spot => distance(spot, last) <= 36.0)
  List
    .filled_by(25 * 25, i => Spot { x: last.x + i % 25 - 12, y: last.y + i / 25 - 12 })
    .filter(it => hunt.burst.is_continued_by(it) and nearby.any(spot => spot.reaches(it)))
    .max_by(it => nearby.count(spot => spot.reaches(it)))
}

// The likeliest peck just beyond an eaten larva, after one on its rim that's within 12 units of it.
fn pecks_past_rim(eaten: Spot, likely: [Spot]) -> List<Spot> {
  nearby = likely.filter(spot => distance(spot, eaten) <= 60.0)
  pairs = List.filled_by(24, i => [23.0, 33.0].map(radius => {
    angle = tau * F64(i) / 24.0
    Frame.tall.nearest_spot(
      F64(eaten.x) + radius * angle.cos(),
      F64(eaten.y) + radius * angle.sin(),
    )
  }))

  pairs.max_by(pair => nearby.count(spot => spot.reaches(pair[1]))) else []
}

// Which free pecks a bird tries for. Each of these adds to the one before.
type Cunning = single_clicks | double_clicks | rims

// This bird can't see the larvae either, but it knows exactly how they settle. `likely` has the
// spots of many broods that it has imagined on this trunk, and it pecks where most of them lie.
fn hunt_by_odds(layout: Layout, take likely: List<Spot>, cunning: Cunning) -> Hunt {
  var hunt = Hunt(layout), planned = List<Spot>()
  while not hunt.is_over() {
    point = planned.pop()
      else (if cunning == :single_clicks { none } else { best_free_peck(hunt, likely) })
      else likely[..min(likely.size, 100)].max_by(it => likely.count(spot => spot.reaches(it)))
      else break
    hunt.wait(200)
    if hunt.peck(point) is :caught(larva) {
      eaten = layout.spots[larva]
      likely.retain(spot => (spot.x - eaten.x).abs() > 48 or (spot.y - eaten.y).abs() > 48)
      if cunning == :rims { planned = pecks_past_rim(eaten, likely).reversed() }
    }

    likely.retain(spot => not spot.reaches(point))
  }

  hunt
}

// Its catches in all, over five hunts on each tall trunk from `first_trunk` on.
fn catches_by_odds(
  wood: Wood,
  place: Place,
  first_trunk: Int,
  broods: Int,
  cunning: Cunning,
) -> Int {
  likings = List.filled(brood_size, place)
  var catches = 0, rng = random.new(1)
  for seed in first_trunk..first_trunk + hunts / 5 {
    trunk = Trunk(wood, :tall, u32(seed))
    var likely = List<Spot>()
    for _ in 0..broods { likely.extend(trunk.settle(likings, edit rng).spots) }
    for _ in 0..5 {
      catches += hunt_by_odds(trunk.settle(likings, edit rng), likely, cunning).caught_count()
    }
  }

  catches
}

// These are its best grounds. On them it does beat the careful bird's average survival, which is a
// known limit in README.md.
test "even a blind bird that knows the odds of every spot catches fewer than a slow look" {
  set_time_limit(4m)
  (wood, place) = each((Wood.oak, Place.moss), (Wood.birch, Place.crack))
  (cunning, most_catches) = each((Cunning.single_clicks, 6), (Cunning.double_clicks, 7))
  expect catches_by_odds(wood, place, 0, 60, cunning) < most_catches * hunts
}

test "a blind bird that has imagined 300 broods catches fewer than a slow look, by any free pecks" {
  set_time_limit(4m)
  cunning = each(Cunning.double_clicks, Cunning.rims)
  expect catches_by_odds(:oak, :moss, 1000, 300, cunning) < 7 * hunts
}
