// Practice is a hunt whose clock doesn't run. It has no end, so the larvae just come back.
import ./burst { are_close }
import ./hunt { Hunt, Outcome }
import ./layout { Layout, Spot }

pub type Practice { pub readonly hunt: Hunt }
  claim not @hunt.is_over()

pub fn Practice.new(take layout: Layout) -> Practice { Practice { hunt: Hunt(layout) } }

// `looking` is the time since the peck before, in milliseconds.
pub fn Practice.peck(edit self, looking: Size, point: Spot) -> Outcome {
  claim identical(@hunt.layout, old @hunt.layout)

  // After half a second, a peck catches any larva that shows.
  claim every larva, spot in @hunt.layout.spots {
    if looking >= 500 and (old @hunt).is_hiding(larva) and spot.reaches(point) {
      result == :caught(larva)
    }
  }

  @hunt.wait_off_the_clock(looking)
  outcome = @hunt.peck(point)
  if @hunt.is_over() { @hunt = Hunt(@hunt.layout, burst: @hunt.burst) }
  outcome
}

pub data Click { looking: Size, point: Spot }

fn Practice.after(take self, click: Click) -> Practice {
  _ = @peck(click.looking, click.point)
  self
}

fn Practice.outcome_of(take self, click: Click) -> Outcome { @peck(click.looking, click.point) }

// Whatever brings the larvae back, the second half of its double click takes none that had gone.
// Nor does a quick peck anywhere on the larva that it caught.
pub proof fn no_larva_is_caught_twice(before: Practice, first: Click, second: Click) {
  require second.looking < 500
  require before.outcome_of(first) != :ignored

  spec is_double = are_close(first.point, second.point)
  claim every larva in 0..12 {
    is_just_caught = before.outcome_of(first) == :caught(larva)
    if is_just_caught or (is_double and not before.hunt.is_hiding(larva)) {
      before.after(first).outcome_of(second) != :caught(larva)
    }
  }
}
