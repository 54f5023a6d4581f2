// The bark's own pixels, lit from the upper left.
import ../rules/trunk { Trunk }
import ./colors { Rgb }

data Palette { bark: Rgb, weathered: Rgb, crack: Rgb, lichen: Rgb, moss: Rgb }

// A pixel is this many units wide, which keeps a trunk quick to paint. Finer grain is added later.
pub const pixel_size = 1.5

pub fn pixels_across(units: Int) -> Int { (F64(units) / pixel_size).ceil().to_int_clamped() }

// Four bytes for each pixel, row by row, as a canvas takes them.
pub fn pixels(trunk: Trunk) -> List<u8> {
  (width, height) = (pixels_across(trunk.frame.width), pixels_across(trunk.frame.height))
  palette = palette_of(trunk)
  var bytes = List.filled(width * height * 4, u8(255))
  var above = List.filled(width, 0.0)
  for row in 0..height {
    var left = 0.0
    for column in 0..width {
      (x, y) = (F64(column) * pixel_size, F64(row) * pixel_size)
      rise = trunk.height_at(x, y)
      relief = rise + 0.1 * roughness(trunk, x, y)
      slope = if row == 0 { 0.0 } else { 2.0 * relief - left - above[column] }
      light = 1.0 + (slope * 2.1).clamp(-0.45, 0.4)
      color = color_at(trunk, palette, x, y, rise)
      at = (row * width + column) * 4
      bytes[at] = byte(color.red * light)
      bytes[at + 1] = byte(color.green * light)
      bytes[at + 2] = byte(color.blue * light)
      left = relief
      above[column] = relief
    }
  }

  bytes
}

fn roughness(trunk: Trunk, x: F64, y: F64) -> F64 {
  if trunk.wood == :birch { return 0.4 * trunk.noise(5, x / 40.0, y / 6.0) }
  (trunk.noise(5, x / 22.0, y / 60.0) * 3.0).round() / 3.0 + 0.5 * trunk.noise(6, x / 7.0, y / 20.0)
}

fn color_at(trunk: Trunk, palette: Palette, x: F64, y: F64, rise: F64) -> Rgb {
  plate = palette.bark.toward(palette.weathered, 0.4 + 0.7 * trunk.noise(7, x / 90.0, y / 140.0))
  bare = palette.crack.toward(plate, rise * 1.25 - 0.1)
  (growth, depth) = trunk.growth_at(x, y) else return bare
  bare.toward(
    if growth == :moss { palette.moss } else { palette.lichen },
    min(depth * 4.0, 0.55 + 0.3 * rise),
  )
}

fn palette_of(trunk: Trunk) -> Palette {
  bark = colors.of_ground(trunk.wood, :bark)
  Palette {
    bark: bark.lighter(-4.0).rgb(),
    weathered: colors.Color(bark.hue + 12.0, bark.saturation * 0.6, bark.lightness + 6.0).rgb(),
    crack: colors.of_ground(trunk.wood, :crack).rgb(),
    lichen: colors.of_ground(trunk.wood, :lichen).lighter(-10.0).rgb(),
    moss: colors.of_ground(trunk.wood, :moss).lighter(-5.0).rgb(),
  }
}

fn byte(value: F64) -> u8 { u8(value.to_int_clamped(0, 255)) }
