// The proofs that a double click is charged once, that this can't be used to search the trunk for
// nothing, and that in practice it catches no larva twice. None of this runs in the page.
import ./burst { are_close }
import ./hunt { Hunt, Outcome, Time }
import ./layout { Layout, Spot }
import ./practice { Practice }

// A peck, and the time that was spent looking before it.
pub data Click { looking: Time, point: Spot }

fn after_looking(take hunt: Hunt, time: Time) -> Hunt {
  hunt.wait(time)
  hunt
}

fn after_click(take hunt: Hunt, click: Click) -> Hunt {
  hunt.wait(click.looking)
  _ = hunt.peck(click.point)
  hunt
}

fn is_bare(layout: Layout, point: Spot) -> Bool { layout.larva_at(point) is none }

fn is_free(hunt: Hunt, click: Click) -> Bool {
  var later = after_looking(hunt, click.looking)
  later.peck(click.point) == :free
}

// This leaves out only a pair that moves, and whose first half was itself free.
pub proof fn a_double_click_costs_what_a_single_does(hunt: Hunt, first: Click, second: Click) {
  require second.looking < 500 and are_close(first.point, second.point)
  require is_bare(hunt.layout, second.point)
  require first.point == second.point or not is_free(hunt, first)

  spec single = after_looking(after_click(hunt, first), second.looking)
  spec double = after_click(after_click(hunt, first), second)
  claim double.clock == single.clock and double.wrong_pecks == single.wrong_pecks
  claim double.survival == single.survival
}

// A hunt, and where its latest peck was that was either charged or a catch.
pub type Trail { hunt: Hunt, anchor: Spot? }
  // `new` and `after` both have to keep this, so it holds after any number of clicks. It's what
  // `free_pecks_go_nowhere` rests on: a peck continues a burst only if it's close to all of that
  // burst's pecks, and the anchor is one of them.
  claim @hunt.is_over()
    or @hunt.burst.points.is_empty()
    or (@anchor is some(anchor) and @hunt.burst.points.has(anchor))

pub fn Trail.new(take layout: Layout) -> Trail { Trail { hunt: Hunt(layout), anchor: none } }

pub fn Trail.after(self, click: Click) -> Trail {
  var hunt = after_looking(@hunt, click.looking)
  outcome = hunt.peck(click.point)
  Trail { hunt, anchor: if outcome == :free { @anchor } else { click.point } }
}

fn Trail.is_free_miss(self, click: Click) -> Bool {
  is_bare(@hunt.layout, click.point) and after_click(@hunt, click).wrong_pecks == @hunt.wrong_pecks
}

pub proof fn free_pecks_go_nowhere(trail: Trail, next: Click) {
  claim if trail.is_free_miss(next) and not after_looking(trail.hunt, next.looking).is_over() {
    trail.anchor is some(anchor) and are_close(anchor, next.point)
  }
}

fn after_practice_peck(take practice: Practice, looking: Size, point: Spot) -> Practice {
  _ = practice.peck(looking, point)
  practice
}

fn outcome_in(take practice: Practice, looking: Size, point: Spot) -> Outcome {
  practice.peck(looking, point)
}

// Whatever brings the larvae back, the second half of its double click takes none that had gone.
// Nor does a quick peck anywhere on the larva that it caught. This takes no `Click`, since practice
// has no limit on the time that's spent looking.
pub proof fn no_larva_is_caught_twice(
  before: Practice,
  looking: Size,
  first: Spot,
  gap: Size,
  second: Spot,
) {
  require gap < 500
  require outcome_in(before, looking, first) != :free

  spec is_double = are_close(first, second)
  claim every larva in 0..12 {
    is_fresh_catch = outcome_in(before, looking, first) == :caught(larva)
    if is_fresh_catch or (is_double and not before.hunt.is_hiding(larva)) {
      outcome_in(after_practice_peck(before, looking, first), gap, second) != :caught(larva)
    }
  }
}
