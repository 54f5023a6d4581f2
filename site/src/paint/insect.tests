import test_tabs { BrowserTab, TestColor, css }
import ../helpers
import ../rules/diary { Diary }
import ../rules/disguise { Disguise, Level }
import ../rules/hunt { Time }
import ../rules/season { Record, Season }

fn larva_with(size: Level, raggedness: Level, quirk: Int) -> Larva {
  Larva {
    disguise: Disguise { size, raggedness, hue: 60, vividness: 60, lightness: 50, place: :bark },
    parent: none,
    quirk: u32(quirk),
  }
}

fn figure_of(larva: Larva) -> Figure {
  var rng = random.new(larva.quirk)
  Figure.of(larva, edit rng)
}

fn length(point: Point) -> F64 { point.x.hypot(point.y) }

fn between(a: Point, b: Point, share: F64) -> Point {
  Point { x: a.x + (b.x - a.x) * share, y: a.y + (b.y - a.y) * share }
}

fn turned(point: Point, angle: F64) -> Point {
  Point.at_angle(point.y.atan2(point.x) + angle, length(point))
}

// Points along the curve that rounds off the scrap's corners.
fn edge_of(figure: Figure) -> List<Point> {
  (corners, count) = (figure.outline, figure.outline.size)
  List.filled_by(count * 4, step => {
    (i, share) = (step / 4, F64(step % 4) / 4.0)
    from = between(corners[(i + count - 1) % count], corners[i], 0.5)
    to = between(corners[i], corners[(i + 1) % count], 0.5)
    between(between(from, corners[i], share), between(corners[i], to, share), share)
  })
}

// How far a point is outside the scrap, along the line from its center. Inside, that's negative.
fn clearance(edge: [Point], point: Point) -> F64 {
  for i, a in edge {
    b = edge[(i + 1) % edge.size]
    (past_a, short_of_b) = (a.x * point.y - a.y * point.x, point.x * b.y - point.y * b.x)
    if past_a >= 0.0 and short_of_b > 0.0 {
      return length(point) - length(between(a, b, past_a / (past_a + short_of_b)))
    }
  }

  panic("the scrap doesn't surround its center")
}

fn tips_of(figure: Figure) -> List<Point> {
  (figure.legs + figure.jaws).map(limb => turned(limb.tip, figure.heading))
}

test "a scrap's radius goes from 6.5 to 16 with the size that's inherited" (quirk: u32) {
  for (size, radius) in [(0, 6.5), (20, 8.4), (50, 11.25), (100, 16.0)] {
    edge = edge_of(figure_of(larva_with(Level(size), 0, quirk)))
    expect edge.all(point => (length(point) / radius).is_near(1.0, 0.07))
    expect (edge.sum(length) / F64(edge.size)).is_near(radius, 0.15)
  }
}

// How far the edge goes in and out on its way round, in radii.
fn roughness(figure: Figure) -> F64 {
  edge = edge_of(figure)
  List.filled_by(edge.size - 1, i => (length(edge[i + 1]) - length(edge[i])).abs()).sum()
    / figure.cover.radius
}

test "the more raggedness a scrap inherits, the rougher its edge" (size: Level, quirk: u32) {
  levels: List<Level> = [0, 25, 50, 75, 100]
  roughnesses = levels.map(level => roughness(figure_of(larva_with(size, level, quirk))))
  expect roughnesses[0] < 0.5 and roughnesses[4] > 1.0
  for i in 1..levels.size { expect roughnesses[i] > roughnesses[i - 1] }
}

// These allow for the width of each line, and for the scrap's shadow.
fn expect_within_reach(figure: Figure) {
  for limb in figure.legs + figure.jaws {
    expect [limb.root, limb.middle, limb.tip].all(point => length(point) + 1.025 <= 24.0)
  }

  expect edge_of(figure).all(point => length(point) + 1.6 <= 24.0)
}

fn expect_limbs_to_show(figure: Figure) {
  expect figure.legs.size == 6 and figure.jaws.size == 2
  edge = edge_of(figure)
  for tip in tips_of(figure) { expect clearance(edge, tip) >= 1.0 }
}

test "every larva fits within its reach, and shows two jaws and six legs" (larva: Larva) {
  expect_within_reach(figure_of(larva))
  expect_limbs_to_show(figure_of(larva))
}

test "even the largest and most ragged scraps fit, and hide no limb" {
  size = Level(each(50, 75, 100))
  for quirk in 0..3000 {
    figure = figure_of(larva_with(size, 100, quirk))
    expect_within_reach(figure)
    expect_limbs_to_show(figure)
  }
}

// The tests from here on read the canvas, to see that it has the shapes that were checked above.

// A finished season in which large and ragged scraps lasted longest, or else small and smooth ones.
fn season_favoring(is_large: Bool) -> Season {
  var season = Season(helpers.setup)
  for round in 0..=6 {
    survival: List<Time> = season.broods[round % 6].map(larva => {
      bulk = larva.disguise.size + larva.disguise.raggedness
      100 * (if is_large { bulk } else { 200 - bulk })
    })

    season.add(Record { survival, wrong_pecks: 0 })
  }

  season
}

// The color at a point of a canvas, on which a unit is `scale` pixels and the larva is at `center`.
data Lens { tab: BrowserTab, canvas: Text, scale: F64, center: Point }

fn Lens.at(self, point: Point) -> TestColor {
  @tab.color_at(@canvas, (@center.x + point.x) * @scale, (@center.y + point.y) * @scale)
}

fn is_amber(pixel: TestColor) -> Bool { pixel == TestColor { r: 201, g: 154, b: 86, a: 255 } }

// Whether a point is clear of the strip that has the body and jaws, and of every leg.
fn is_clear_of_insect(figure: Figure, point: Point) -> Bool {
  along = turned(point, -figure.heading)
  along.y.abs() > 6.0 and figure.legs.all(leg => {
    List
      .filled_by(21, step => F64(step) / 20.0)
      .flat_map(share => [
        between(leg.root, leg.middle, share),
        between(leg.middle, leg.tip, share),
      ])
      .all(on_leg => (on_leg.x - along.x).hypot(on_leg.y - along.y) > 1.6)
  })
}

test "a portrait shows the scrap's own outline, both jaws and all six legs" with test_tabs {
  set_time_limit(2m)
  is_large = each(true, false)
  season = season_favoring(is_large)
  larva = season.broods[5][0]
  (size, raggedness) = (larva.disguise.size, larva.disguise.raggedness)
  expect if is_large { min(size, raggedness) > 70 } else { max(size, raggedness) < 15 }

  tab = helpers.open_report(Diary.of(season))
  tab.click("Generation 6, larva 1")
  canvas = css(".close-up canvas")
  scale = tab.bounding_box(canvas).width / 48.0
  lens = Lens { tab, canvas, scale, center: Point { x: 24.0, y: 24.0 } }
  figure = figure_of(larva)
  for tip in tips_of(figure) { expect is_amber(lens.at(tip)) }

  // The scrap is solid up to its edge. Just beyond that, there's no more than its shadow.
  var clear_points = 0
  for step, point in edge_of(figure) {
    if step % 4 != 2 { continue }
    expect lens.at(between(Point { x: 0.0, y: 0.0 }, point, 0.9)).a == 255
    beyond = Point.at_angle(point.y.atan2(point.x), length(point) + 2.0)
    if is_clear_of_insect(figure, beyond) {
      expect lens.at(beyond).a < 128
      clear_points += 1
    }
  }

  expect clear_points >= 4

  // Nothing comes up to the rim, so the clip has cut nothing off.
  for step in 0..120 {
    expect lens.at(Point.at_angle(F64(step) / 120.0 * tau, 23.8)).a == 0
  }
}

test "on the trunk, every limb shows, and nothing of a larva is beyond its reach" with test_tabs {
  set_time_limit(2m)
  tab = helpers.open_game()
  helpers.start_hunt(tab)
  canvas = css("#trunk")
  scale = tab.bounding_box(canvas).width / 880.0
  rim = List.filled_by(24, step => Point.at_angle(F64(step) / 24.0 * tau, 24.8))
  for number, spot in helpers.first_spots {
    lens = Lens { tab, canvas, scale, center: Point { x: F64(spot.x), y: F64(spot.y) } }
    tips = tips_of(figure_of(helpers.founders[number]))
    (tips_before, rim_before) = (tips.map(tip => lens.at(tip)), rim.map(point => lens.at(point)))
    helpers.peck(tab, spot)
    for i, tip in tips { expect lens.at(tip) != tips_before[i] }
    expect rim.map(point => lens.at(point)) == rim_before
  }
}
