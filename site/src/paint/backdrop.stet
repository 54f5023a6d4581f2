// A stretch of trunk with no larvae on it. It's slow to paint, so it's kept and copied whenever the
// larvae change. It's painted again only after the browser resets its graphics.
import browser
import math { tau }
import random { Rng }
import ../rules/disguise { Place }
import ../rules/layout { Frame }
import ../rules/trunk { Trunk }
import ./bark
import ./colors
import ./pen { Pen, Point, new_sheet, stroke_with, trace_line }
import ./scrap { Scrap }

// How many of the canvas's pixels there are to a unit.
pub const sharpness = 2

pub fn paint(trunk: Trunk) -> HTMLCanvasElement {
  pen = new_sheet(trunk.frame.width * sharpness, trunk.frame.height * sharpness)
  var rng = random.new(trunk.seed)
  pen.scale(sharpness, sharpness)
  bare = sheet_of(bark.pixels(trunk), bark.pixels_across(trunk.frame.width))
  pen.draw_image(bare, 0, 0, trunk.frame.width, trunk.frame.height)
  add_grain(pen, trunk.frame, edit rng)
  add_moss(pen, trunk, edit rng)
  add_scraps(pen, trunk, edit rng)
  pen.canvas
}

fn sheet_of(pixels: [u8], width: Int) -> HTMLCanvasElement {
  pen = new_sheet(width, pixels.size / 4 / width)
  pen.put_image_data(ImageData(Uint8ClampedArray(pixels), width), 0, 0)
  pen.canvas
}

fn add_grain(pen: Pen, frame: Frame, edit rng: Rng) {
  tile_width = 128
  var pixels = List<u8>()
  for _ in 0..tile_width * tile_width {
    shade = if rng.chance(0.35) { u8(235) } else { u8(0) }
    pixels.extend([shade, shade, shade, u8(rng.below(30))])
  }

  pen.fill_style = pen.create_pattern(sheet_of(pixels, tile_width), "repeat") else return
  pen.fill_rect(0, 0, frame.width, frame.height)
}

fn add_moss(pen: Pen, trunk: Trunk, edit rng: Rng) {
  green = colors.of_ground(trunk.wood, :moss)
  for _ in 0..trunk.frame.width * trunk.frame.height / 22 {
    root = anywhere(trunk.frame, edit rng)
    if trunk.growth_at(root.x, root.y) is not some((:moss, _)) { continue }
    frond = Point.at_angle(rng.float() * tau, 2.0 + rng.float() * 3.5)
    trace_line(pen, [root, Point { x: root.x + frond.x, y: root.y + frond.y }])
    stroke_with(pen, green.varied(6.5, edit rng).css(), 1.1)
  }
}

// Lichen is made of scraps, and loose ones lie everywhere else, so every place has its decoys.
table scrap_density(place: Place) -> F64 {
  :lichen => 1.0
  :moss   => 0.2
  :crack  => 0.06
  :bark   => 0.07
}

fn add_scraps(pen: Pen, trunk: Trunk, edit rng: Rng) {
  for _ in 0..trunk.frame.width * trunk.frame.height / 130 {
    at = anywhere(trunk.frame, edit rng)
    place = trunk.place_at(at.x, at.y)
    if not rng.chance(scrap_density(place)) { continue }

    // Some of the loose scraps have blown in from the lichen.
    source = if rng.chance(0.2) { Place.lichen } else { place }
    color = colors.of_ground(trunk.wood, source).lighter(if source == :crack { 8.0 } else { 0.0 })
    scrap = Scrap {
      radius: 4.0 + 10.0 * rng.float().powi(2),
      raggedness: rng.between(45, 100),
      color: color.varied(4.5, edit rng),
    }

    pen.save()
    pen.translate(at.x, at.y)
    outline = scrap.outline(edit rng)
    scrap.draw(pen, outline, edit rng)
    pen.restore()
  }
}

fn anywhere(frame: Frame, edit rng: Rng) -> Point {
  Point { x: rng.float() * F64(frame.width), y: rng.float() * F64(frame.height) }
}
