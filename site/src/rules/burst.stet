// A burst is some quick pecks that land close together, such as a double click or the bounces of a
// thumb. This tells one from separate pecks. Times are in milliseconds.
import ./layout { Spot, reach }

pub const double_click_time = 500
const double_click_distance = reach / 2

// The latest pecks, which count as one click, and how much longer another may join them.
pub type Burst { pub readonly points: List<Spot>, pub readonly time_left: Size }
  claim @time_left <= 500
  claim if @points.is_empty() { @time_left == 0 }
  // However long a burst goes on, it can't creep across the trunk.
  claim every a in @points {
    every b in @points { are_close(a, b) }
  }

pub fn are_close(a: Spot, b: Spot) -> Bool {
  claim result == ((a.x - b.x) * (a.x - b.x) + (a.y - b.y) * (a.y - b.y) <= 12 * 12)

  (across, down) = (a.x - b.x, a.y - b.y)
  across * across + down * down <= double_click_distance * double_click_distance
}

// Before the first peck, there's nothing to join.
pub fn Burst.new() -> Burst { Burst { points: [], time_left: 0 } }

pub fn Burst.starting_at(point: Spot) -> Burst {
  claim result.points == [point] and result.time_left == 500

  Burst { points: [point], time_left: double_click_time }
}

// A peck has to be close to all the others. If the latest alone would do, quick pecks in small
// steps could search the whole trunk for the price of one.
pub fn Burst.is_continued_by(self, point: Spot) -> Bool {
  claim result == (@time_left > 0 and every earlier in @points { are_close(earlier, point) })

  @time_left > 0 and @points.all(earlier => are_close(earlier, point))
}

pub fn Burst.after_peck(take self, point: Spot) -> Burst {
  claim result.time_left == 500
  claim if @is_continued_by(point) {
    result.points == @points + [point]
  } else {
    result.points == [point]
  }

  if not @is_continued_by(point) { return Burst.starting_at(point) }
  Burst { points: @points + [point], time_left: double_click_time }
}

// Unlike `after_peck`, this begins no burst. If a free peck could begin one, the next could search
// new ground for nothing.
pub fn Burst.continued_or_ended_by(take self, point: Spot) -> Burst {
  if @is_continued_by(point) { @after_peck(point) } else { Burst() }
}

pub fn Burst.after_wait(take self, time: Size) -> Burst {
  claim result.points == @points and result.time_left == max(@time_left - time, 0)

  Burst { points: @points, time_left: max(@time_left - time, 0) }
}
