// Practice is a hunt whose clock doesn't run. It has no end, so the larvae just come back.
import ./hunt { Hunt, Outcome, fresh_catch_time }
import ./layout { Layout, Spot }

// A hunt that has just ended, the peck that ended it, and if that was a catch, how much longer it's
// fresh.
data Ending { hunt: Hunt, outcome: Outcome, time_left: Size } where time_left <= 500

// `ending` is kept until a peck isn't free, since those before that may have been meant for that
// hunt.
pub type Practice { pub readonly hunt: Hunt, ending: Ending? = none }
  claim not @hunt.is_over()

pub fn Practice.new(take layout: Layout) -> Practice { Practice { hunt: Hunt(layout) } }

// `looking` is the time since the peck before, in milliseconds.
pub fn Practice.peck(edit self, looking: Size, point: Spot) -> Outcome {
  claim identical(@hunt.layout, old @hunt.layout)

  // After half a second, a peck catches any larva that shows.
  claim every larva, spot in @hunt.layout.spots {
    if looking >= 500 and (old @hunt).is_hiding(larva) and spot.reaches(point) {
      result == :caught(larva)
    }
  }

  @hunt.wait_off_the_clock(looking)
  if edit @ending is some(ending) { ending.time_left = max(ending.time_left - looking, 0) }
  if @would_have_been_free(point) {
    @hunt.continue_or_end_burst(point)
    return :free
  }

  outcome = @hunt.peck(point)
  if outcome != :free { @ending = none }
  if @hunt.is_over() {
    @ending = Ending { hunt: @hunt, outcome, time_left: fresh_catch_time }
    @hunt = Hunt(@hunt.layout, burst: @hunt.burst)
  }

  outcome
}

// Whether a peck is on a larva that has come back, and would have been free if it hadn't.
fn Practice.would_have_been_free(self, point: Spot) -> Bool {
  ending = @ending else return false
  larva = @hunt.layout.larva_at(point) else return false
  is_on_fresh_catch = ending.outcome == :caught(larva) and ending.time_left > 0
  is_on_fresh_catch or (not ending.hunt.is_hiding(larva) and @hunt.burst.is_continued_by(point))
}
