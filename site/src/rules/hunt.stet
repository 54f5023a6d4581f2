// One hunt for one brood. Times are in milliseconds on the hunt's own clock.
import ./burst { Burst }
import ./layout { Layout, Spot, brood_size }

pub const time_limit = 30_000

// Each wrong peck costs twice the one before. If the costs rose more slowly, pecking blindly would
// beat looking once a brood had gathered in a place as small as the moss.
pub const wrong_peck_costs = [2000, 4000, 8000, 16_000]

// A catch is fresh for this long.
pub const fresh_catch_time = 500

pub type Time = Int where 0 <= it <= time_limit

// How long each larva lasted. One that was never found lasted for the whole time limit.
pub type Survival = List<Time> where it.size == brood_size

// The first two hold the larva that was caught, or the time that was charged. A peck that does
// neither is free.
pub type Outcome = caught(Int) | wrong(Int) | free

pub type Hunt {
  pub readonly layout: Layout,
  pub readonly clock: Time,
  pub readonly survival: Survival,
  pub readonly wrong_pecks: Size,
  pub readonly burst: Burst,
}
  // However fast you peck, the clock has charged you for every wrong one, and it runs out long
  // before you could cover the trunk.
  claim @wrong_pecks <= 4
  claim [0, 2000, 6000, 14_000, 30_000][@wrong_pecks] <= @clock
  claim every time in @survival { time <= @clock or time == time_limit }

pub fn Hunt.new(take layout: Layout, take burst: Burst = Burst()) -> Hunt {
  claim identical(result.layout, layout) and result.clock == 0 and result.wrong_pecks == 0
  claim every time in result.survival { time == 30_000 }
  claim identical(result.burst, burst)

  Hunt { layout, clock: 0, survival: List.filled(brood_size, time_limit), wrong_pecks: 0, burst }
}

pub fn Hunt.is_hiding(self, larva: Int) -> Bool {
  require 0 <= larva < brood_size
  claim result == (@survival[larva] == 30_000)

  @survival[larva] == time_limit
}

pub fn Hunt.caught_count(self) -> Size { @survival.count(time => time < time_limit) }

// What the wrong pecks have cost in all.
pub fn Hunt.time_lost(self) -> Int {
  claim result == [0, 2000, 6000, 14_000, 30_000][@wrong_pecks]

  wrong_peck_costs[..@wrong_pecks].sum()
}

// The larvae that have been caught, from the first to the latest.
pub fn Hunt.catch_order(self) -> List<Int> {
  List
    .filled_by(brood_size, larva => larva)
    .filter(larva => not @is_hiding(larva))
    .sorted_by(larva => @survival[larva])
}

pub fn Hunt.is_over(self) -> Bool {
  claim result == (@clock == 30_000 or every larva in 0..12 { not @is_hiding(larva) })

  @clock == time_limit or @survival.all(time => time < time_limit)
}

pub fn Hunt.wait(edit self, time: Time) {
  claim identical(self, Hunt {
    ..old self,
    clock: min(old @clock + time, time_limit),
    burst: @burst,
  })

  claim identical(@burst, (old @burst).after_wait(time))

  @clock = min(@clock + time, time_limit)
  @wait_off_the_clock(time)
}

// In practice the clock doesn't run, but the time for a double click still runs out.
pub fn Hunt.wait_off_the_clock(edit self, time: Size) {
  claim identical(self, Hunt { ..old self, burst: (old @burst).after_wait(time) })

  @burst = @burst.after_wait(time)
}

// This is for a peck that's free because of the larva that it's on.
pub fn Hunt.continue_or_end_burst(edit self, point: Spot) {
  @burst = @burst.continued_or_ended_by(point)
}

pub fn Hunt.peck(edit self, point: Spot) -> Outcome {
  spec before = old self
  claim identical(@layout, before.layout)

  // A peck takes the larva that's hiding under it, and no other, and records the time.
  claim if result is :caught(larva) { 0 <= larva < brood_size }
  claim every larva, spot in @layout.spots {
    is_taken = not before.is_over() and before.is_hiding(larva) and spot.reaches(point)
    (result == :caught(larva)) == is_taken
      and @survival[larva] == (if is_taken { before.clock } else { before.survival[larva] })
  }

  // Until the hunt is over, a peck that catches nothing is free just if it continues a burst, or is
  // on a fresh catch.
  spec continues_burst = before.burst.is_continued_by(point)
  spec is_on_fresh_catch = any larva, spot in before.layout.spots {
    spot.reaches(point) and 0 <= before.clock - before.survival[larva] < 500
  }

  claim (result == :free)
    == (before.is_over() or is_on_fresh_catch or (continues_burst and result is not :caught(_)))

  // So any other peck is wrong. That costs time, and no catch or free peck does.
  claim if result is :wrong(cost) {
    cost == [2000, 4000, 8000, 16_000][before.wrong_pecks]
      and @clock == min(before.clock + cost, time_limit)
      and @wrong_pecks == before.wrong_pecks + 1
  } else {
    @clock == before.clock and @wrong_pecks == before.wrong_pecks
  }

  // What a wrong peck is charged takes nothing from its burst's time. A peck on a fresh catch can
  // continue a burst, but begins none.
  claim if result is :caught(_) {
    identical(@burst, Burst.starting_at(point))
  } else if not before.is_over() {
    if is_on_fresh_catch and not continues_burst {
      @burst.points.is_empty()
    } else {
      identical(@burst, before.burst.after_peck(point))
    }
  }

  if @is_over() { return :free }
  if @layout.larva_at(point) is some(larva) {
    if @is_hiding(larva) {
      @survival[larva] = @clock
      @burst = Burst.starting_at(point)
      return :caught(larva)
    }

    if @clock - @survival[larva] < fresh_catch_time {
      @continue_or_end_burst(point)
      return :free
    }
  }

  is_free = @burst.is_continued_by(point)
  @burst = @burst.after_peck(point)
  if is_free { return :free }
  cost = wrong_peck_costs[@wrong_pecks]
  @wrong_pecks += 1
  @clock = min(@clock + cost, time_limit)
  :wrong(cost)
}
