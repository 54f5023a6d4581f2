// Small helpers for the canvas.
import browser
import math { tau }

pub type Pen = CanvasRenderingContext2D

pub data Point { x: F64, y: F64 }

pub fn Point.at_angle(angle: F64, distance: F64) -> Point {
  Point { x: angle.cos() * distance, y: angle.sin() * distance }
}

pub fn Point.distance_to(self, other: Point) -> F64 { (@x - other.x).hypot(@y - other.y) }

// A canvas to paint on out of sight.
pub fn new_sheet(width: Int, height: Int) -> Pen {
  canvas = document.create_element("canvas")
  canvas.width = width
  canvas.height = height
  canvas.get_context("2d") else panic("this browser has no 2D canvas")
}

pub fn trace_line(pen: Pen, points: [Point]) {
  pen.begin_path()
  for point in points { pen.line_to(point.x, point.y) }
}

// A closed curve that rounds off each of the corners.
pub fn trace_blob(pen: Pen, corners: [Point]) {
  pen.begin_path()
  for i in 0..=corners.size {
    (corner, next) = (corners[i % corners.size], corners[(i + 1) % corners.size])
    (x, y) = ((corner.x + next.x) / 2.0, (corner.y + next.y) / 2.0)
    if i == 0 { pen.move_to(x, y) } else { pen.quadratic_curve_to(corner.x, corner.y, x, y) }
  }
}

pub fn trace_circle(pen: Pen, x: F64, y: F64, radius: F64) {
  pen.begin_path()
  pen.arc(x, y, radius, 0, tau)
}

pub fn fill_with(pen: Pen, color: Str) {
  pen.fill_style = color
  pen.fill()
}

pub fn stroke_with(pen: Pen, color: Str, width: F64) {
  pen.stroke_style = color
  pen.line_width = width
  pen.line_cap = :round
  pen.line_join = :round
  pen.stroke()
}
