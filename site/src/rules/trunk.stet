// A generated stretch of trunk: its cracks, its patches of lichen and moss, and where larvae
// settle.
import json { Json }
import random { Rng }
import extra/perlin { CellularNoise, Noise }
import ./disguise { Place }
import ./layout { Frame, Layout, Spot, brood_size }

// Cracks divide the bark into plates of about this size.
pub table Wood | label: Str | plate_width: F64 | plate_height: F64 | crack_width: F64 {
  oak          | "Oak"      | 60.0             | 270.0             | 0.34
  pine         | "Pine"     | 112.0            | 190.0             | 0.3
  birch        | "Birch"    | 190.0            | 62.0              | 0.3
}

pub Wood is Json

pub data Patch { x: F64, y: F64, radius: F64, growth: Place }

pub type Trunk {
  pub readonly wood: Wood,
  pub readonly frame: Frame,
  pub readonly seed: u32,
  pub readonly patches: List<Patch>,
}

// Every trunk has the same number of patches, one to each cell of a grid, so that no generation is
// hunted on much easier ground than another.
pub fn Trunk.new(wood: Wood, frame: Frame, seed: u32) -> Trunk {
  claim result.frame == frame

  var rng = random.new(seed)
  (columns, rows) = if frame == :wide { (4, 3) } else { (2, 4) }
  (width, height) = (F64(frame.width - 80) / F64(columns), F64(frame.height - 40) / F64(rows))
  var growths =
    List.filled_by(columns * rows, cell => if cell % 3 == 1 { Place.moss } else { Place.lichen })
  rng.shuffle(edit growths)

  var patches = List<Patch>()
  for cell, growth in growths {
    x = 40.0 + (F64(cell % columns) + 0.2 + 0.6 * rng.float()) * width
    y = 20.0 + (F64(cell / columns) + 0.2 + 0.6 * rng.float()) * height
    patches.push(Patch { x, y, radius: 66.0 + 22.0 * rng.float(), growth })
  }

  // Moss is the scarcer, so it comes first and grows over any lichen that it meets.
  patches.sort_by(patch => patch.growth != :moss)
  Trunk { wood, frame, seed, patches }
}

// Smooth noise from -1 to 1. Each layer is a different pattern.
pub fn Trunk.noise(self, layer: u8, x: F64, y: F64) -> F64 {
  Noise { grid_spacing: 1.0, seed: u64(@seed) * 256 + u64(layer) }.sample(x, y)
}

// How high the bark stands, from 0 at the bottom of a crack to 1 on top of a plate.
pub fn Trunk.height_at(self, x: F64, y: F64) -> F64 {
  wobble = 13.0 * @noise(0, x / 70.0, y / 90.0) + 3.5 * @noise(1, x / 15.0, y / 19.0)
  (across, down) = ((x + wobble) / @wood.plate_width, (y + wobble * 0.6) / @wood.plate_height)

  // A birch is smooth, apart from its scars.
  if @wood == :birch {
    return ((0.66 - @noise(2, across, down)) / @wood.crack_width).clamp(0.0, 1.0)
  }

  plate = CellularNoise { grid_spacing: 1.0, seed: u64(@seed) }.sample(across, down)
  min((plate.second_distance - plate.distance) / @wood.crack_width, 1.0)
}

// What grows at a point, and how far inside its patch the point is, from 0 at the rim to about 1.
pub fn Trunk.growth_at(self, x: F64, y: F64) -> (Place, F64)? {
  for patch in @patches {
    (across, down) = ((x - patch.x) / patch.radius, (y - patch.y) / patch.radius / 1.15)
    squared = across * across + down * down
    if squared > 2.0 { continue }
    fringe = 0.3 * @noise(3, x / 58.0, y / 58.0) + 0.1 * @noise(4, x / 14.0, y / 14.0)
    depth = 1.0 - squared.sqrt() + fringe
    if depth > 0.0 { return (patch.growth, depth) }
  }

  none
}

pub fn Trunk.place_at(self, x: F64, y: F64) -> Place {
  if @growth_at(x, y) is some((growth, _)) { return growth }
  if @height_at(x, y) < 0.4 { :crack } else { :bark }
}

const most_tries = 6000

// Each larva wanders until it finds room in the kind of place that it likes, and gets less fussy as
// it goes. One that never does stays where it is, which is still on screen and clear of the others.
pub fn Trunk.settle(self, likings: [Place], edit rng: Rng) -> Layout {
  require likings.size == brood_size
  claim result.frame == @frame

  var layout = Layout(@frame)
  for larva, liking in likings {
    for tries in 0..most_tries {
      elbow_room = if tries > most_tries / 2 { 0.0 } else if liking == :crack { 5.0 } else { 12.0 }
      spot = Spot { x: rng.below(@frame.width), y: rng.below(@frame.height) }
      if @surrounds(spot, liking, elbow_room) and layout.crawl(larva, spot) { break }
    }
  }

  layout
}

// Whether the ground around a spot matches too, and not just the spot itself.
fn Trunk.surrounds(self, spot: Spot, place: Place, room: F64) -> Bool {
  [(0.0, 0.0), (room, 0.0), (-room, 0.0), (0.0, room), (0.0, -room)].all(
    ((across, down)) => @place_at(F64(spot.x) + across, F64(spot.y) + down) == place
  )
}
