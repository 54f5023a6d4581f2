// Practice is a hunt whose clock doesn't run. It has no end, so the larvae just come back.
import ./burst { are_close }
import ./hunt { Hunt, Outcome, swallowing_time }
import ./layout { Layout, Spot }

// A hunt that has just ended, the peck that ended it, and how much longer that's being swallowed.
data Ending { hunt: Hunt, outcome: Outcome, time_left: Size } where time_left <= 500

// `ending` is kept until a peck counts, since those before it may have been meant for that hunt.
pub type Practice { pub readonly hunt: Hunt, ending: Ending? = none }
  claim not @hunt.is_over()

pub fn Practice.new(take layout: Layout) -> Practice { Practice { hunt: Hunt(layout) } }

// `looking` is the time since the peck before, in milliseconds.
pub fn Practice.peck(edit self, looking: Size, point: Spot) -> Outcome {
  claim identical(@hunt.layout, old @hunt.layout)

  // After half a second, a peck catches any larva that shows.
  claim every larva, spot in @hunt.layout.spots {
    if looking >= 500 and (old @hunt).is_hiding(larva) and spot.reaches(point) {
      result == :caught(larva)
    }
  }

  @hunt.wait_off_the_clock(looking)
  if edit @ending is some(ending) { ending.time_left = max(ending.time_left - looking, 0) }
  if @is_left_over(point) {
    @hunt.ignore_peck(point)
    return :ignored
  }

  outcome = @hunt.peck(point)
  if outcome != :ignored { @ending = none }
  if @hunt.is_over() {
    @ending = Ending { hunt: @hunt, outcome, time_left: swallowing_time }
    @hunt = Hunt(@hunt.layout, burst: @hunt.burst)
  }

  outcome
}

// Whether a peck is on a larva that has come back, and would have been free if it hadn't.
fn Practice.is_left_over(self, point: Spot) -> Bool {
  ending = @ending else return false
  larva = @hunt.layout.larva_at(point) else return false
  is_swallowing = ending.outcome == :caught(larva) and ending.time_left > 0
  is_swallowing or (not ending.hunt.is_hiding(larva) and @hunt.burst.is_continued_by(point))
}

pub data Click { looking: Size, point: Spot }

fn Practice.after(take self, click: Click) -> Practice {
  _ = @peck(click.looking, click.point)
  self
}

fn Practice.outcome_of(take self, click: Click) -> Outcome { @peck(click.looking, click.point) }

// Whatever brings the larvae back, the second half of its double click takes none that had gone.
// Nor does a quick peck anywhere on the larva that it caught.
pub proof fn no_larva_is_caught_twice(before: Practice, first: Click, second: Click) {
  require second.looking < 500
  require before.outcome_of(first) != :ignored

  spec is_double = are_close(first.point, second.point)
  claim every larva in 0..12 {
    is_just_caught = before.outcome_of(first) == :caught(larva)
    if is_just_caught or (is_double and not before.hunt.is_hiding(larva)) {
      before.after(first).outcome_of(second) != :caught(larva)
    }
  }
}
