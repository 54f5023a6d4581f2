// The order of a season's hunts. Rounds and generations both count from 0, but a rematch takes up a
// round, so the two numbers differ after the first.

pub const last_round = 16
pub type Round = Int where 0 <= it <= last_round

pub const most_generations = 14

// A leg is some generations, and then a rematch with the founders. `generations` counts those of
// the earlier legs too.
pub table Leg | first_round: Round | rematch: Round | generations: Int {
  first       | 0                  | 6              | 6
  second      | 7                  | 11             | 10
  third       | 12                 | last_round     | most_generations
}

pub table leg_of(round: Round) -> Leg {
  0..=6  => :first
  7..=11 => :second
  else   => :third
}

pub fn Leg.next(self) -> Leg? { Leg.all.get(Int(self) + 1) }

pub fn is_rematch(round: Round) -> Bool {
  claim result == (round is 6 | 11 | 16)

  round == leg_of(round).rematch
}

// Whether the last of this many hunts is a rematch.
pub fn is_finished(hunts: Int) -> Bool {
  claim result == (hunts is 7 | 12 | 17)

  Leg.all.any(leg => hunts == leg.rematch + 1)
}

// The generation that's hunted in a round.
pub fn generation_in(round: Round) -> Int {
  claim result == [0, 1, 2, 3, 4, 5, 0, 6, 7, 8, 9, 0, 10, 11, 12, 13, 0][round]

  if is_rematch(round) { 0 } else { round - Int(leg_of(round)) }
}

// The round of a generation's own hunt, which is never a rematch.
pub fn round_of(generation: Int) -> Round {
  require 0 <= generation < most_generations
  claim generation_in(result) == generation and not is_rematch(result)

  generation + Leg.all.count(leg => leg.generations <= generation)
}

expect List.filled_by(14, round_of) == [0, 1, 2, 3, 4, 5, 7, 8, 9, 10, 12, 13, 14, 15]
expect Leg.all.map(leg => leg_of(leg.first_round)) == Leg.all.map(leg => leg_of(leg.rematch))
expect Leg.first.next() == :second and Leg.third.next() is none
