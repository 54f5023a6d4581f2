import ../rules/disguise { Disguise, Level }

fn larva_with(size: Level, raggedness: Level, quirk: Int) -> Larva {
  Larva {
    disguise: Disguise { size, raggedness, hue: 60, vividness: 60, lightness: 50, place: :bark },
    parent: none,
    quirk: u32(quirk),
  }
}

fn figure_of(larva: Larva) -> Figure {
  var rng = random.new(larva.quirk)
  Figure.of(larva, edit rng)
}

fn length(point: Point) -> F64 { point.x.hypot(point.y) }

fn between(a: Point, b: Point, share: F64) -> Point {
  Point { x: a.x + (b.x - a.x) * share, y: a.y + (b.y - a.y) * share }
}

fn turned(point: Point, angle: F64) -> Point {
  Point.at_angle(point.y.atan2(point.x) + angle, length(point))
}

// Points along the curve that rounds off the scrap's corners.
fn edge_of(figure: Figure) -> List<Point> {
  (corners, count) = (figure.outline, figure.outline.size)
  List.filled_by(count * 4, step => {
    (i, share) = (step / 4, F64(step % 4) / 4.0)
    from = between(corners[(i + count - 1) % count], corners[i], 0.5)
    to = between(corners[i], corners[(i + 1) % count], 0.5)
    between(between(from, corners[i], share), between(corners[i], to, share), share)
  })
}

// How far a point is outside the scrap, along the line from its center. Inside, that's negative.
fn clearance(edge: [Point], point: Point) -> F64 {
  for i, a in edge {
    b = edge[(i + 1) % edge.size]
    (past_a, short_of_b) = (a.x * point.y - a.y * point.x, point.x * b.y - point.y * b.x)
    if past_a >= 0.0 and short_of_b > 0.0 {
      return length(point) - length(between(a, b, past_a / (past_a + short_of_b)))
    }
  }

  panic("the scrap doesn't surround its center")
}

fn tips_of(figure: Figure) -> List<Point> {
  (figure.legs + figure.jaws).map(limb => turned(limb.tip, figure.heading))
}

test "a scrap's radius goes from 6.5 to 16 with the size that's inherited" (quirk: u32) {
  for (size, radius) in [(0, 6.5), (20, 8.4), (50, 11.25), (100, 16.0)] {
    edge = edge_of(figure_of(larva_with(Level(size), 0, quirk)))
    expect edge.all(point => (length(point) / radius).is_near(1.0, 0.07))
    expect (edge.sum(length) / F64(edge.size)).is_near(radius, 0.15)
  }
}

// How far the edge goes in and out on its way round, in radii.
fn roughness(figure: Figure) -> F64 {
  edge = edge_of(figure)
  List.filled_by(edge.size - 1, i => (length(edge[i + 1]) - length(edge[i])).abs()).sum()
    / figure.cover.radius
}

test "the more raggedness a scrap inherits, the rougher its edge" (size: Level, quirk: u32) {
  levels: List<Level> = [0, 25, 50, 75, 100]
  roughnesses = levels.map(level => roughness(figure_of(larva_with(size, level, quirk))))
  expect roughnesses[0] < 0.5 and roughnesses[4] > 1.0
  for i in 1..levels.size { expect roughnesses[i] > roughnesses[i - 1] }
}

// These allow for the width of each line, and for the scrap's shadow.
fn expect_within_reach(figure: Figure) {
  for limb in figure.legs + figure.jaws {
    expect [limb.root, limb.middle, limb.tip].all(point => length(point) + 1.025 <= 24.0)
  }

  expect edge_of(figure).all(point => length(point) + 1.6 <= 24.0)
}

fn expect_limbs_to_show(figure: Figure) {
  expect figure.legs.size == 6 and figure.jaws.size == 2
  edge = edge_of(figure)
  for tip in tips_of(figure) { expect clearance(edge, tip) >= 1.0 }
}

test "every larva fits within its reach, and shows two jaws and six legs" (larva: Larva) {
  expect_within_reach(figure_of(larva))
  expect_limbs_to_show(figure_of(larva))
}

test "even the largest and most ragged scraps fit, and hide no limb" {
  size = Level(each(50, 75, 100))
  for quirk in 0..3000 {
    figure = figure_of(larva_with(size, 100, quirk))
    expect_within_reach(figure)
    expect_limbs_to_show(figure)
  }
}
