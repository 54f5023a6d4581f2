// The whole picture: the trunk, the larvae that are still on it, and the light that falls on both.
import browser
import ../rules/hunt { Survival, time_limit }
import ../rules/layout { Frame, margin }
import ../rules/season { Scene }
import ../rules/trunk { Trunk }
import ./backdrop { sharpness }
import ./insect
import ./pen { Pen, Point, trace_line }

pub fn draw(pen: Pen, scene: Scene, bare_trunk: HTMLCanvasElement, survival: Survival) {
  frame = scene.trunk.frame
  pen.save()
  pen.scale(sharpness, sharpness)
  pen.clear_rect(0, 0, frame.width, frame.height)
  trace_line(pen, silhouette(scene.trunk))
  pen.clip()
  pen.draw_image(bare_trunk, 0, 0, frame.width, frame.height)
  for number, spot in scene.layout.spots {
    if survival[number] < time_limit { continue }
    pen.save()
    pen.translate(spot.x, spot.y)
    insect.draw(pen, scene.brood[number])
    pen.restore()
  }

  shade_sides(pen, frame)
  pen.restore()
}

// The sides wander, but only within the margin, so they never cut into a larva.
fn silhouette(trunk: Trunk) -> List<Point> {
  var left = List<Point>(), right = List<Point>()
  for row in 0..=trunk.frame.height by 5 {
    y = F64(row)
    left.push(Point { x: inset(trunk, 0.0, y), y })
    right.push(Point { x: F64(trunk.frame.width) - inset(trunk, 50.0, y), y })
  }

  left + right.reversed()
}

fn inset(trunk: Trunk, side: F64, y: F64) -> F64 {
  wander = 0.75 * trunk.noise(8, side, y / 330.0) + 0.25 * trunk.noise(9, side, y / 30.0)
  F64(margin) * (0.5 + 0.5 * wander)
}

// The trunk curves away from the light, but no larva sits where it's too dark to see.
fn shade_sides(pen: Pen, frame: Frame) {
  shade = pen.create_linear_gradient(0, 0, frame.width, 0)
  shade.add_color_stop(0, "rgb(6 10 4 / 0.75)")
  shade.add_color_stop(0.06, "rgb(6 10 4 / 0.2)")
  shade.add_color_stop(0.2, "rgb(6 10 4 / 0)")
  shade.add_color_stop(0.35, "rgb(255 236 180 / 0.06)")
  shade.add_color_stop(0.65, "rgb(6 10 4 / 0)")
  shade.add_color_stop(0.93, "rgb(6 10 4 / 0.3)")
  shade.add_color_stop(1, "rgb(6 10 4 / 0.85)")
  pen.fill_style = shade
  pen.fill_rect(0, 0, frame.width, frame.height)
}
