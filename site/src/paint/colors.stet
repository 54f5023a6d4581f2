// The colors of the bark and of the scraps. A scrap can match anything that's on a trunk.
import random { Rng }
import ../rules/disguise { Disguise, Place }
import ../rules/trunk { Wood }

// The hue is in degrees, and the other two are percentages.
pub data Color { hue: F64, saturation: F64, lightness: F64 }

pub fn Color.new(hue: F64, saturation: F64, lightness: F64) -> Color {
  Color { hue, saturation, lightness }
}

pub fn Color.css(self, opacity: F64 = 1.0) -> Text {
  "hsl({@hue.round()} {@saturation.round()}% {@lightness.round()}% / {opacity})"
}

pub fn Color.lighter(self, by: F64) -> Color {
  Color { ..self, lightness: (@lightness + by).clamp(0.0, 100.0) }
}

pub fn Color.varied(self, amount: F64, edit rng: Rng) -> Color {
  Color {
    hue: @hue + rng.normal() * amount,
    saturation: max(@saturation + rng.normal() * amount * 0.6, 0.0),
    lightness: (@lightness + rng.normal() * amount).clamp(4.0, 94.0),
  }
}

// Red, green and blue, each from 0 to 255.
pub data Rgb { red: F64, green: F64, blue: F64 }

pub fn Color.rgb(self) -> Rgb {
  Rgb { red: @channel(0.0), green: @channel(8.0), blue: @channel(4.0) }
}

// This is the formula of CSS Color 4.
fn Color.channel(self, offset: F64) -> F64 {
  sector = (offset + @hue / 30.0).floor_mod(12.0)
  spread = @saturation / 100.0 * min(@lightness, 100.0 - @lightness)
  2.55 * (@lightness - spread * min(sector - 3.0, 9.0 - sector).clamp(-1.0, 1.0))
}

pub fn Rgb.toward(self, other: Rgb, share: F64) -> Rgb {
  part = share.clamp(0.0, 1.0)
  Rgb {
    red: @red + (other.red - @red) * part,
    green: @green + (other.green - @green) * part,
    blue: @blue + (other.blue - @blue) * part,
  }
}

pub fn of_scrap(disguise: Disguise) -> Color {
  Color {
    hue: 12.0 + 1.7 * F64(disguise.hue),
    saturation: 4.0 + 0.6 * F64(disguise.vividness),
    lightness: 10.0 + 0.76 * F64(disguise.lightness),
  }
}

pub table of_ground(wood: Wood, place: Place) -> Color {
  :oak   | :bark   => Color(31.0, 19.0, 40.0)
  :oak   | :crack  => Color(24.0, 26.0, 11.0)
  :oak   | :lichen => Color(84.0, 15.0, 56.0)
  :oak   | :moss   => Color(76.0, 44.0, 29.0)
  :pine  | :bark   => Color(20.0, 36.0, 42.0)
  :pine  | :crack  => Color(14.0, 30.0, 11.0)
  :pine  | :lichen => Color(140.0, 11.0, 62.0)
  :pine  | :moss   => Color(90.0, 38.0, 28.0)
  :birch | :bark   => Color(42.0, 15.0, 78.0)
  :birch | :crack  => Color(30.0, 11.0, 15.0)
  :birch | :lichen => Color(60.0, 38.0, 54.0)
  :birch | :moss   => Color(86.0, 38.0, 32.0)
}

expect Color(120.0, 100.0, 50.0).css() == "hsl(120 100% 50% / 1)"
expect Color(0.0, 0.0, 40.0).rgb() == Rgb { red: 102.0, green: 102.0, blue: 102.0 }
expect Color(240.0, 100.0, 20.0).rgb() == Rgb { red: 0.0, green: 0.0, blue: 102.0 }
