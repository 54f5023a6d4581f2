// A whole game: six generations, each bred from the hunt before it, and then the rematch.
import json { Json }
import random { Rng }
import ./disguise { Disguise }
import ./hunt { Hunt, Survival, time_limit }
import ./layout { Frame, Layout, brood_size }
import ./selection
import ./trunk { Trunk, Wood }

pub const generations = 6

// Rounds count from 0, and the one after the last generation is the rematch with the first.
pub const rematch = generations
pub type Round = Int where 0 <= it <= rematch

// `parent` is a position in the brood before. `quirk` seeds what isn't inherited, which is the way
// that the larva faces and the exact outline of its scrap.
pub data Larva { disguise: Disguise, parent: Int?, quirk: u32 }
pub type Brood = List<Larva> where it.size == brood_size

// Each start from the first screen is another outing. That changes where the larvae are hunted, and
// not which larvae they are.
pub data Setup { wood: Wood, frame: Frame, seed: u32, outing: u32 = 0 }

pub data Record { survival: Survival, wrong_pecks: Size }
pub Record is Json

pub fn Record.of(hunt: Hunt) -> Record {
  claim result.survival == hunt.survival and result.wrong_pecks == hunt.wrong_pecks

  Record { survival: hunt.survival, wrong_pecks: hunt.wrong_pecks }
}

pub fn Record.is_missed(self, larva: Int) -> Bool { @survival[larva] == time_limit }

pub fn Record.missed_count(self) -> Size { @survival.count(time => time == time_limit) }

pub fn Record.mean_survival(self) -> Int {
  claim 12 * result <= @survival.sum(time => Int(time)) < 12 * (result + 1)

  @survival.sum(time => Int(time)) / brood_size
}

spec fn descends(young: Brood, elders: Brood, survival: Survival) -> Bool {
  every egg, parent in selection.deal_eggs(survival) {
    young[egg].parent == parent and young[egg].disguise.resembles(elders[parent].disguise, :loose)
  }
}

pub type Season {
  pub readonly setup: Setup,
  pub readonly broods: List<Brood>,
  pub readonly records: List<Record>,
}
  claim @records.size <= rematch + 1 and @broods.size == min(@records.size + 1, generations)
  claim every brood in @broods { brood.size == 12 }
  claim every round in 1..@broods.size {
    descends(@broods[round], @broods[round - 1], @records[round - 1].survival)
  }

pub fn Season.new(setup: Setup) -> Season {
  claim result.records.is_empty() and result.setup == setup

  var rng = setup.chance(:hatching, 0)
  var founders = List<Larva>()
  for number in 0..brood_size {
    founders.push(Larva {
      disguise: disguise.founder(number, brood_size, edit rng),
      parent: none,
      quirk: u32.wrap(rng.next()),
    })
  }

  // Spare eggs go to the earlier of two larvae that tie, so the order mustn't follow any trait.
  rng.shuffle(edit founders)
  Season { setup, broods: [founders], records: [] }
}

// The round that's still to be hunted, or none once the season is over.
pub fn Season.next_round(self) -> Round? { Round.of(@records.size) }

// Records the hunt of the next round, and hatches the generation that follows from it.
pub fn Season.add(edit self, take record: Record) {
  require @records.size <= rematch
  claim @records == old @records + [record] and @setup == old @setup
  claim every round, brood in old @broods { identical(@broods[round], brood) }

  round = @records.size
  if round + 1 < generations {
    var rng = @setup.chance(:hatching, round + 1)
    @broods.push(breed(@broods[round], record.survival, edit rng))
  }

  @records.push(record)
}

fn breed(elders: Brood, survival: Survival, edit rng: Rng) -> Brood {
  claim descends(result, elders, survival)

  var young = List<Larva>()
  for parent in selection.deal_eggs(survival) {
    young.push(Larva {
      disguise: elders[parent].disguise.passed_on(:loose, edit rng),
      parent,
      quirk: u32.wrap(rng.next()),
    })
  }

  young
}

// All that there is to see in one round.
pub data Scene { trunk: Trunk, brood: Brood, layout: Layout }

// Each round of each outing is on a new stretch of the trunk. On a known one, whatever had changed
// would stand out, and the larvae could be pecked from memory.
pub fn Season.scene(self, round: Round) -> Scene {
  require round <= @records.size
  claim identical(result.brood, @broods[if round == rematch { 0 } else { round }])
  claim result.layout.frame == result.trunk.frame and result.trunk.frame == @setup.frame

  brood = @broods[round % generations]
  var rng = @setup.chance(:scenery, Int(@setup.outing) * (rematch + 1) + round)
  trunk = Trunk(@setup.wood, @setup.frame, u32.wrap(rng.next()))
  layout = trunk.settle(brood.map(larva => larva.disguise.place), edit rng)
  Scene { trunk, brood, layout }
}

type Purpose = hatching | scenery

// All chance comes from the seed, so the setup and the records are enough to rebuild a season.
fn Setup.chance(self, purpose: Purpose, turn: Int) -> Rng {
  random.stream(@seed, turn * Purpose.all.size + Int(purpose))
}
