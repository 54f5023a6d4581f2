// A scrap of lichen. Those on the bark and those that larvae carry are drawn by the same code, so
// only the insect underneath gives one away.
import browser
import math { tau }
import random { Rng }
import ../rules/disguise { Level }
import ./colors { Color }
import ./pen { Pen, Point, fill_with, stroke_with, trace_blob, trace_circle }

const corners = 30

// This is in radii. It leaves room for a larva's jaws and legs between its scrap and its reach.
const longest_lobe = 1.3

pub data Scrap { radius: F64, raggedness: Level, color: Color }

pub fn radius_for(size: Level) -> F64 { 6.5 + 0.095 * F64(size) }

// A smooth scrap is nearly round. A ragged one is lopsided, and torn into lobes.
pub fn Scrap.outline(self, edit rng: Rng) -> List<Point> {
  (long_way, bulge) = (rng.float() * tau, rng.float() * tau)
  ragged = F64(@raggedness) / 100.0
  List.filled_by(corners, corner => {
    angle = F64(corner) / F64(corners) * tau
    lean = 0.11 * (angle * 2.0 + long_way).sin() + 0.09 * (angle * 3.0 + bulge).sin()
    tear = if corner % 2 == 0 and rng.chance(0.65) {
      -0.75 * rng.float()
    } else {
      0.2 * rng.float()
    }

    stretch = 1.0 + lean * (0.3 + 0.7 * ragged) + tear * ragged
    Point.at_angle(angle, @radius * min(stretch, longest_lobe))
  })
}

// About how far an outline extends in a direction, going by the corners on either side.
pub fn extent(outline: [Point], angle: F64) -> F64 {
  corner = (angle / tau * F64(corners)).floor().to_int_clamped()
  (a, b) = (outline[corner.floor_mod(corners)], outline[(corner + 1).floor_mod(corners)])
  max(a.x.hypot(a.y), b.x.hypot(b.y))
}

// Draws the scrap around the pen's origin.
pub fn Scrap.draw(self, pen: Pen, outline: [Point], edit rng: Rng) {
  trace_blob(pen, outline.map(point => Point { x: point.x + 0.9, y: point.y + 1.3 }))
  fill_with(pen, "rgb(10 8 4 / 0.4)")

  trace_blob(pen, outline)
  fill_with(pen, @color.css())
  stroke_with(pen, @color.lighter(10.0).css(0.8), 0.7)

  trace_blob(pen, outline.map(point => Point { x: point.y * 0.6, y: point.x * -0.6 }))
  fill_with(pen, @color.lighter(-5.0).css(0.7))

  for speck in 0..(@radius * 0.8).to_int_clamped() {
    at = Point.at_angle(rng.float() * tau, rng.float().sqrt() * @radius * 0.7)
    trace_circle(pen, at.x, at.y, 0.5 + rng.float() * 0.8)
    fill_with(pen, @color.lighter(if speck % 2 == 0 { 11.0 } else { -13.0 }).css(0.8))
  }
}
