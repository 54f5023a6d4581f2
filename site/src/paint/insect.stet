// A larva, seen from above. Its jaws and the tips of its legs always show, however good the scrap.
import browser
import math { tau }
import random { Rng }
import ../rules/layout { reach }
import ../rules/season { Larva }
import ./colors { Color }
import ./pen { Pen, Point, fill_with, stroke_with, trace_circle, trace_line }
import ./scrap { Scrap }

const pale = "#cdb98c"
const dark = "#38240f"
const amber = "#c99a56"

// A leg bends at its middle, and a jaw curves toward that.
data Limb { root: Point, middle: Point, tip: Point }

// Where a larva's parts lie. The limbs and the neck are measured along its body, which is turned by
// `heading`, and the scrap's outline isn't turned.
data Figure {
  heading: F64,
  neck: F64,
  legs: List<Limb>,
  jaws: List<Limb>,
  cover: Scrap,
  outline: List<Point>,
}

fn Figure.of(larva: Larva, edit rng: Rng) -> Figure {
  cover = Scrap {
    radius: scrap.radius_for(larva.disguise.size),
    raggedness: larva.disguise.raggedness,
    color: colors.of_scrap(larva.disguise),
  }

  heading = rng.float() * tau
  outline = cover.outline(edit rng)

  // The larva carries a large scrap further back, so that it can still hunt.
  neck = max(cover.radius * 0.9, 8.5)
  var legs = List<Limb>(), jaws = List<Limb>()
  for side in [-1.0, 1.0] {
    for (knee, foot) in [(0.95, 0.76), (1.42, 1.55), (1.95, 2.18)] {
      // A leg stretches if a lobe of the scrap would hide its tip.
      past_lobe = scrap.extent(outline, heading + foot * side) + 1.5
      length = max(max(cover.radius + 4.0, 13.0), past_lobe)
      legs.push(Limb {
        root: Point { x: 2.0, y: 0.0 },
        middle: Point.at_angle(knee * side, length - 3.5),
        tip: Point.at_angle(foot * side, length),
      })
    }

    jaws.push(Limb {
      root: Point { x: neck + 1.5, y: 1.5 * side },
      middle: Point { x: neck + 5.5, y: 5.2 * side },
      tip: Point { x: neck + 8.2, y: 1.1 * side },
    })
  }

  Figure { heading, neck, legs, jaws, cover, outline }
}

// Draws the larva around the pen's origin. It's sized to fit within a larva's reach, and clipped to
// that as well, since the layout's promises rest on it.
pub fn draw(pen: Pen, larva: Larva) {
  claim before clip(_) {
    last trace_circle(_, x, y, radius) returned _ and x == 0.0 and y == 0.0 and radius == 24.0
  }

  claim before fill_with(_, _) { clip called }
  claim before stroke_with(_, _, _) { clip called }
  claim before Scrap.draw(cover, _, _, _) {
    cover.raggedness == larva.disguise.raggedness
      and identical(cover.radius, scrap.radius_for(larva.disguise.size))
      and identical(cover.color, colors.of_scrap(larva.disguise))
  }

  claim Scrap.draw.calls.size == 1

  var rng = random.new(larva.quirk)
  figure = Figure.of(larva, edit rng)
  pen.save()
  trace_circle(pen, 0.0, 0.0, F64(reach))
  clip(pen)
  pen.save()
  pen.rotate(figure.heading)
  for leg in figure.legs { draw_leg(pen, leg) }
  for jaw in figure.jaws { draw_jaw(pen, jaw) }
  draw_body(pen, figure.neck)
  pen.restore()
  figure.cover.draw(pen, figure.outline, edit rng)
  pen.restore()
}

// A claim can't name the browser's own calls, but it can name this.
fn clip(pen: Pen) { pen.clip() }

fn draw_leg(pen: Pen, leg: Limb) {
  trace_line(pen, [leg.root, leg.middle, leg.tip])
  stroke_limb(pen, 0.8)
}

fn draw_jaw(pen: Pen, jaw: Limb) {
  pen.begin_path()
  pen.move_to(jaw.root.x, jaw.root.y)
  pen.quadratic_curve_to(jaw.middle.x, jaw.middle.y, jaw.tip.x, jaw.tip.y)
  stroke_limb(pen, 1.15)
}

// A pale line with dark edges shows on dark ground and on light.
fn stroke_limb(pen: Pen, width: F64) {
  stroke_with(pen, "rgb(40 24 8 / 0.75)", width + 0.9)
  stroke_with(pen, amber, width)
}

fn draw_body(pen: Pen, neck: F64) {
  trace_oval(pen, neck - 10.0, 10.5, 4.2)
  fill_with(pen, pale)
  stroke_with(pen, dark, 0.5)
  for segment in 1..8 {
    x = neck - 2.4 * F64(segment)
    trace_line(pen, [Point { x, y: -2.0 }, Point { x: x - 0.8, y: 0.0 }, Point { x, y: 2.0 }])
    stroke_with(pen, dark, 0.6)
  }

  trace_oval(pen, neck + 0.4, 2.3, 2.5)
  fill_with(pen, amber)
  stroke_with(pen, dark, 0.45)
  for side in [-1.0, 1.0] {
    trace_circle(pen, neck + 1.2, 1.6 * side, 0.65)
    fill_with(pen, dark)
  }
}

fn trace_oval(pen: Pen, x: F64, half_length: F64, half_width: F64) {
  pen.begin_path()
  pen.ellipse(x, 0, half_length, half_width, 0, 0, tau)
}
