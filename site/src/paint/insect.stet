// A larva, seen from above. Its jaws and the tips of its legs always show, however good the scrap.
import browser
import math { tau }
import random
import ../rules/layout { reach }
import ../rules/season { Larva }
import ./colors { Color }
import ./pen { Pen, Point, fill_with, stroke_with, trace_circle, trace_line }
import ./scrap { Scrap }

const pale = "#cdb98c"
const dark = "#38240f"
const amber = "#c99a56"

// Draws the larva around the pen's origin. It's sized to fit within a larva's reach, and clipped to
// that as well, since the layout's promises rest on it.
pub fn draw(pen: Pen, larva: Larva) {
  var rng = random.new(larva.quirk)
  cover = Scrap {
    radius: scrap.radius_for(larva.disguise.size),
    raggedness: larva.disguise.raggedness,
    color: colors.of_scrap(larva.disguise),
  }

  // The larva carries a large scrap further back, so that it can still hunt.
  neck = max(cover.radius * 0.9, 8.5)
  pen.save()
  trace_circle(pen, 0.0, 0.0, F64(reach))
  pen.clip()
  pen.save()
  pen.rotate(rng.float() * tau)
  for side in [-1.0, 1.0] {
    draw_legs(pen, side, max(cover.radius + 4.0, 13.0))
    draw_jaw(pen, side, neck)
  }

  draw_body(pen, neck)
  pen.restore()
  cover.draw(pen, edit rng)
  pen.restore()
}

fn draw_legs(pen: Pen, side: F64, length: F64) {
  for (knee, foot) in [(0.95, 0.76), (1.42, 1.55), (1.95, 2.18)] {
    trace_line(pen, [
      Point { x: 2.0, y: 0.0 },
      Point.at_angle(knee * side, length - 3.5),
      Point.at_angle(foot * side, length),
    ])
    stroke_limb(pen, 0.8)
  }
}

fn draw_jaw(pen: Pen, side: F64, neck: F64) {
  pen.begin_path()
  pen.move_to(neck + 1.5, 1.5 * side)
  pen.quadratic_curve_to(neck + 5.5, 5.2 * side, neck + 8.2, 1.1 * side)
  stroke_limb(pen, 1.15)
}

// A pale line with dark edges shows on dark ground and on light.
fn stroke_limb(pen: Pen, width: F64) {
  stroke_with(pen, "rgb(40 24 8 / 0.75)", width + 0.9)
  stroke_with(pen, amber, width)
}

fn draw_body(pen: Pen, neck: F64) {
  trace_oval(pen, neck - 10.0, 10.5, 4.2)
  fill_with(pen, pale)
  stroke_with(pen, dark, 0.5)
  for segment in 1..8 {
    x = neck - 2.4 * F64(segment)
    trace_line(pen, [Point { x, y: -2.0 }, Point { x: x - 0.8, y: 0.0 }, Point { x, y: 2.0 }])
    stroke_with(pen, dark, 0.6)
  }

  trace_oval(pen, neck + 0.4, 2.3, 2.5)
  fill_with(pen, amber)
  stroke_with(pen, dark, 0.45)
  for side in [-1.0, 1.0] {
    trace_circle(pen, neck + 1.2, 1.6 * side, 0.65)
    fill_with(pen, dark)
  }
}

fn trace_oval(pen: Pen, x: F64, half_length: F64, half_width: F64) {
  pen.begin_path()
  pen.ellipse(x, 0, half_length, half_width, 0, 0, tau)
}
