// A whole game: up to fourteen generations, each bred from its parents' hunt, and their rematches.
import json { Json }
import random { Rng }
import ./disguise { Disguise, Heredity }
import ./hunt { Hunt, Survival, time_limit }
import ./layout { Frame, Layout, brood_size }
import ./rounds { Leg, Round, generation_in, round_of }
import ./selection
import ./trunk { Trunk, Wood }

// `parent` is a position in the brood before. `quirk` seeds what isn't inherited, which is the way
// that the larva faces and the exact outline of its scrap.
pub data Larva { disguise: Disguise, parent: Int?, quirk: u32 }
pub type Brood = List<Larva> where it.size == brood_size

// Each start from the first screen is another outing. That changes where the larvae are hunted, and
// not which larvae they are.
pub data Setup { wood: Wood, frame: Frame, seed: u32, outing: u32 = 0 }

pub data Record { survival: Survival, wrong_pecks: Size }
pub Record is Json

pub fn Record.of(hunt: Hunt) -> Record {
  claim result.survival == hunt.survival and result.wrong_pecks == hunt.wrong_pecks

  Record { survival: hunt.survival, wrong_pecks: hunt.wrong_pecks }
}

pub fn Record.is_missed(self, larva: Int) -> Bool { @survival[larva] == time_limit }

pub fn Record.missed_count(self) -> Size { @survival.count(time => time == time_limit) }

pub fn Record.mean_survival(self) -> Int {
  claim 12 * result <= @survival.sum(time => Int(time)) < 12 * (result + 1)

  @survival.sum(time => Int(time)) / brood_size
}

fn heredity_of(generation: Int) -> Heredity {
  claim (result == :close) == (generation + 1 >= 7)

  if generation < Leg.first.generations { :loose } else { :close }
}

spec fn descends(young: Brood, elders: Brood, survival: Survival, heredity: Heredity) -> Bool {
  every egg, parent in selection.deal_eggs(survival) {
    young[egg].parent == parent and young[egg].disguise.resembles(elders[parent].disguise, heredity)
  }
}

// There's a brood for each generation, and a record for each round that has been hunted. `leg` is
// the one that's being played, or was just finished.
pub type Season {
  pub readonly setup: Setup,
  pub readonly leg: Leg,
  pub readonly broods: List<Brood>,
  pub readonly records: List<Record>,
}
  claim @leg.first_round <= @records.size <= @leg.rematch + 1
  claim @broods.size == min(@records.size - Int(@leg) + 1, @leg.generations)
  claim every brood in @broods { brood.size == 12 }
  claim every young in 1..@broods.size {
    descends(
      @broods[young],
      @broods[young - 1],
      @records[round_of(young - 1)].survival,
      heredity_of(young),
    )
  }
  // Nothing else goes into a brood, so a reload gives the same one.
  claim identical(@broods[0], founders_of(@setup.seed))
  claim every young in 1..@broods.size {
    identical(
      @broods[young],
      breed(@setup.seed, young, @broods[young - 1], @records[round_of(young - 1)].survival),
    )
  }

pub fn Season.new(setup: Setup) -> Season {
  claim result.records.is_empty() and result.setup == setup

  Season { setup, leg: :first, broods: [founders_of(setup.seed)], records: [] }
}

fn founders_of(seed: u32) -> Brood {
  var rng = chance(seed, :hatching, 0)
  var founders = List<Larva>()
  for number in 0..brood_size {
    founders.push(Larva {
      disguise: disguise.founder(number, brood_size, edit rng),
      parent: none,
      quirk: u32.wrap(rng.next()),
    })
  }

  // Spare eggs go to the earlier of two larvae that tie, so the order mustn't follow any trait.
  rng.shuffle(edit founders)
  founders
}

// The round that's still to be hunted, or none once the season is finished.
pub fn Season.next_round(self) -> Round? {
  if @records.size <= @leg.rematch { Round(@records.size) } else { none }
}

// A generation's own hunt. For the founders, that's the first, and not a rematch.
pub fn Season.record_of(self, generation: Int) -> read Record { @records[round_of(generation)] }

// Records the hunt of the next round, and hatches the generation that follows from it, if this leg
// has one.
pub fn Season.add(edit self, take record: Record) {
  require @records.size <= @leg.rematch
  claim @records == old @records + [record] and @setup == old @setup and @leg == old @leg
  claim every generation, brood in old @broods { identical(@broods[generation], brood) }

  if @broods.size < @leg.generations {
    @broods.push(breed(@setup.seed, @broods.size, @broods[@broods.size - 1], record.survival))
  }

  @records.push(record)
}

// Takes a finished season into its next leg. The parents come from the newest generation's own
// hunt, and not from the rematch after it.
pub fn Season.breed_on(edit self) {
  require @next_round() is none and @leg != :third
  claim @records == old @records and @setup == old @setup and @next_round() == @records.size
  claim every generation, brood in old @broods { identical(@broods[generation], brood) }

  newest = @broods.size - 1
  young = breed(@setup.seed, newest + 1, @broods[newest], @record_of(newest).survival)
  @broods.push(young)
  @leg = rounds.leg_of(@records.size)
}

// The season as it was when its latest rematch ended, which is what the report is about.
pub fn Season.at_latest_rematch(self) -> Season {
  require @records.size > Leg.first.rematch
  claim result.next_round() is none and result.setup == @setup
  claim result.records == @records[..result.records.size]
  claim every hunts in result.records.size + 1..=@records.size { not rounds.is_finished(hunts) }
  claim every generation, brood in result.broods { identical(@broods[generation], brood) }

  leg = if @next_round() is none { @leg } else { rounds.leg_of(@leg.first_round - 1) }
  Season {
    setup: @setup,
    leg,
    broods: @broods[..leg.generations],
    records: @records[..=leg.rematch],
  }
}

fn breed(seed: u32, generation: Int, elders: Brood, survival: Survival) -> Brood {
  claim descends(result, elders, survival, heredity_of(generation))

  var rng = chance(seed, :hatching, generation)
  var young = List<Larva>()
  for parent in selection.deal_eggs(survival) {
    young.push(Larva {
      disguise: elders[parent].disguise.passed_on(heredity_of(generation), edit rng),
      parent,
      quirk: u32.wrap(rng.next()),
    })
  }

  young
}

// Two seasons of one tree have the same larvae for as long as the generations' own hunts went the
// same way. So no rematch affects a larva, and nor does any later hunt, even after a reload.
pub proof fn only_earlier_generations_count(a: Season, b: Season, generation: Int) {
  require a.setup.seed == b.setup.seed, 0 <= generation < min(a.broods.size, b.broods.size)
  require every round in 0..min(round_of(generation), min(a.records.size, b.records.size)) {
    round is 6 | 11 | 16 or identical(a.records[round].survival, b.records[round].survival)
  }

  claim identical(a.broods[generation], b.broods[generation])

  if generation > 0 { only_earlier_generations_count(a, b, generation - 1) }
}

// From generation 7 on, a good disguise is never lost in one step.
pub proof fn later_young_stay_close(season: Season, generation: Int, number: Int) {
  require 7 <= generation + 1 <= season.broods.size, 0 <= number < 12

  spec child = season.broods[generation][number]
  claim child.parent is some(parent)
    and child.disguise.resembles(season.broods[generation - 1][parent].disguise, :close)
}

// All that there is to see in one round.
pub data Scene { trunk: Trunk, brood: Brood, layout: Layout }

// Each round of each outing is on a new stretch of the trunk. On a known one, whatever had changed
// would stand out, and the larvae could be pecked from memory.
pub fn Season.scene(self, round: Round) -> Scene {
  require round <= min(@records.size, @leg.rematch)
  claim identical(result.brood, @broods[generation_in(round)])
  claim if round is 6 | 11 | 16 { identical(result.brood, @broods[0]) }
  claim result.layout.frame == result.trunk.frame and result.trunk.frame == @setup.frame

  brood = @broods[generation_in(round)]
  var rng = chance(@setup.seed, :scenery, stretch(@setup.outing, round))
  trunk = Trunk(@setup.wood, @setup.frame, u32.wrap(rng.next()))
  layout = trunk.settle(brood.map(larva => larva.disguise.place), edit rng)
  Scene { trunk, brood, layout }
}

// Numbers the stretches of a trunk. A browser may have shown any of the first leg's before there
// were other legs, so those keep their numbers, and each later leg's come after all of them.
fn stretch(outing: u32, round: Round) -> Int {
  leg = rounds.leg_of(round)
  (outings, longest_leg) = (Int(u32.max_value()) + 1, Leg.first.rematch + 1)
  (Int(leg) * outings + outing) * longest_leg + round - leg.first_round
}

pub proof fn no_stretch_is_numbered_twice(
  outing: u32,
  round: Round,
  other_outing: u32,
  other_round: Round,
) {
  claim if stretch(outing, round) == stretch(other_outing, other_round) {
    outing == other_outing and round == other_round
  }
}

type Purpose = hatching | scenery

// All chance comes from the seed, so the setup and the records are enough to rebuild a season.
fn chance(seed: u32, purpose: Purpose, turn: Int) -> Rng {
  random.stream(seed, turn * Purpose.all.size + Int(purpose))
}
