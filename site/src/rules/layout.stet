// Where the larvae lie on the trunk. Distances are in the picture's own units.
import json { Json }

pub const brood_size = 12

// Nothing of a larva is further than this from its spot, and a peck within this distance takes it.
pub const reach = 24

// The trunk's uneven outline stays within this distance of the picture's edge.
pub const margin = 28

// The picture has one shape for a wide screen, and another for a phone that's held upright.
pub table Frame | width: Int | height: Int {
  wide          | 880        | 780
  tall          | 560        | 860
}

pub Frame is Json

pub data Spot { x: Int, y: Int } where 0 <= x <= 1000 and 0 <= y <= 1000

pub fn Spot.reaches(self, point: Spot) -> Bool {
  claim result == ((@x - point.x) * (@x - point.x) + (@y - point.y) * (@y - point.y) <= 24 * 24)
  claim if result {
    (@x - point.x).abs() <= reach and (@y - point.y).abs() <= reach
  }

  (across, down) = (@x - point.x, @y - point.y)
  across * across + down * down <= reach * reach
}

pub fn Frame.holds(self, spot: Spot) -> Bool {
  margin + reach <= spot.x <= @width - margin - reach
    and margin + reach <= spot.y <= @height - margin - reach
}

pub fn Frame.nearest_spot(self, x: F64, y: F64) -> Spot {
  Spot { x: x.round().to_int_clamped(0, @width), y: y.round().to_int_clamped(0, @height) }
}

// The spot under a pixel of the picture, when that's shown `shown_width` pixels across.
pub fn Frame.spot_at_pixel(self, x: F64, y: F64, shown_width: F64) -> Spot {
  scale = F64(@width) / shown_width
  @nearest_spot(x * scale, y * scale)
}

fn are_apart(a: Spot, b: Spot) -> Bool {
  (a.x - b.x).abs() > 2 * reach or (a.y - b.y).abs() > 2 * reach
}

// A layout starts out valid and refuses any move that would spoil it. So the search for resting
// places can propose whatever it likes, and can never leave a larva without room.
pub type Layout { pub readonly frame: Frame, pub readonly spots: List<Spot> }
  claim @spots.size == brood_size
  claim every spot in @spots { @frame.holds(spot) }
  claim every i, a in @spots {
    every j, b in @spots { i == j or are_apart(a, b) }
  }

// The larvae hatch in a column, and crawl away from there.
pub fn Layout.new(frame: Frame) -> Layout {
  claim result.frame == frame

  Layout { frame, spots: List.filled_by(brood_size, larva => Spot { x: 280, y: 80 + 56 * larva }) }
}

// Moves a larva if there's room for it, and returns whether there was.
pub fn Layout.crawl(edit self, larva: Int, to: Spot) -> Bool {
  require 0 <= larva < brood_size
  spec is_clear = every other, spot in old @spots { other == larva or are_apart(spot, to) }
  claim result == (@frame.holds(to) and is_clear)
  claim if result { @spots[larva] == to } else { identical(self, old self) }
  claim every other, spot in old @spots { other == larva or @spots[other] == spot }
  claim @frame == old @frame

  if not @frame.holds(to) { return false }
  for other, spot in @spots {
    if other != larva and not are_apart(spot, to) { return false }
  }

  @spots[larva] = to
  true
}

pub fn Layout.larva_at(self, point: Spot) -> Int? {
  claim if result is some(larva) { 0 <= larva < brood_size and @spots[larva].reaches(point) }
  claim (result is none) == (every spot in @spots { not spot.reaches(point) })

  @spots.find_where(spot => spot.reaches(point))
}

// These are the two harms, stated for each point of a larva.
pub proof fn no_larva_is_cut_off(layout: Layout, point: Spot) {
  claim every spot in layout.spots {
    if spot.reaches(point) {
      0 < point.x < layout.frame.width
        and 0 < point.y < layout.frame.height
        and margin <= point.x <= layout.frame.width - margin
    }
  }
}

pub proof fn no_larva_covers_another(layout: Layout, point: Spot) {
  claim every i, a in layout.spots {
    every j, b in layout.spots {
      if a.reaches(point) and b.reaches(point) { i == j }
    }
  }
}
