// A scrap of lichen. Those on the bark and those that larvae carry are drawn by the same code, so
// only the insect underneath gives one away.
import browser
import math { tau }
import random { Rng }
import ../rules/disguise { Level }
import ./colors { Color }
import ./pen { Pen, Point, fill_with, stroke_with, trace_blob, trace_circle }

const corners = 30

pub data Scrap { radius: F64, raggedness: Level, color: Color }

pub fn radius_for(size: Level) -> F64 { 6.5 + 0.095 * F64(size) }

// A smooth scrap is nearly round. A ragged one is lopsided, and torn into lobes.
fn Scrap.outline(self, edit rng: Rng) -> List<Point> {
  (long_way, bulge) = (rng.float() * tau, rng.float() * tau)
  ragged = F64(@raggedness) / 100.0
  List.filled_by(corners, corner => {
    angle = F64(corner) / F64(corners) * tau
    lean = 0.11 * (angle * 2.0 + long_way).sin() + 0.09 * (angle * 3.0 + bulge).sin()
    tear = if corner % 2 == 0 and rng.chance(0.65) {
      -0.75 * rng.float()
    } else {
      0.2 * rng.float()
    }

    Point.at_angle(angle, @radius * (1.0 + lean * (0.3 + 0.7 * ragged) + tear * ragged))
  })
}

// Draws the scrap around the pen's origin.
pub fn Scrap.draw(self, pen: Pen, edit rng: Rng) {
  outline = @outline(edit rng)
  trace_blob(pen, outline.map(point => Point { x: point.x + 0.9, y: point.y + 1.3 }))
  fill_with(pen, "rgb(10 8 4 / 0.4)")

  trace_blob(pen, outline)
  fill_with(pen, @color.css())
  stroke_with(pen, @color.lighter(10.0).css(0.8), 0.7)

  trace_blob(pen, outline.map(point => Point { x: point.y * 0.6, y: point.x * -0.6 }))
  fill_with(pen, @color.lighter(-5.0).css(0.7))

  for speck in 0..(@radius * 0.8).to_int_clamped() {
    at = Point.at_angle(rng.float() * tau, rng.float().sqrt() * @radius * 0.7)
    trace_circle(pen, at.x, at.y, 0.5 + rng.float() * 0.8)
    fill_with(pen, @color.lighter(if speck % 2 == 0 { 11.0 } else { -13.0 }).css(0.8))
  }
}
