// Who gets to breed. This file is given survival times, and knows nothing about disguises.
import ./hunt { Survival, time_limit }
import ./layout { brood_size }

pub const fewest_parents = 3

// Larvae that tie breed together, so a tie never has to be settled by anything but time.
pub fn breeds(survival: Survival, larva: Int) -> Bool {
  require 0 <= larva < brood_size
  claim result == (survival.count(time => time <= survival[larva]) >= 10)  // It's in the top three.

  survival.count(time => time > survival[larva]) < fewest_parents
}

// The larvae that breed, from the longest lasting down.
pub fn parents(survival: Survival) -> List<Int> {
  claim 1 <= result.size <= brood_size
  claim every larva in result { 0 <= larva < brood_size }
  claim every larva in 0..brood_size { result.has(larva) == breeds(survival, larva) }
  claim every larva in 0..brood_size { result.count_of(larva) <= 1 }
  claim every later in 0..result.size {
    every earlier in 0..later { survival[result[earlier]] >= survival[result[later]] }
  }

  var chosen = List<Int>()
  for larva in 0..brood_size {
    invariant every earlier in 0..larva { chosen.has(earlier) == breeds(survival, earlier) }
    invariant every other in 0..brood_size { chosen.count_of(other) <= Int(other < larva) }

    if breeds(survival, larva) { chosen.push(larva) }
  }

  // Somebody always breeds, because nobody outlasted the last survivor.
  spec last_survivor = survival.find(survival.max() else 0) else 0
  prove breeds(survival, last_survivor) and chosen.has(last_survivor)

  chosen.sort_by(larva => -survival[larva])
  chosen
}

// The parent of each egg of the next brood. The eggs are dealt out like cards, so any that are left
// over go to those that lasted longest.
pub fn deal_eggs(survival: Survival) -> List<Int> {
  claim result.size == brood_size
  claim every parent in result { 0 <= parent < brood_size }
  claim every larva in 0..brood_size { result.has(larva) == breeds(survival, larva) }

  // No larva that you missed dies childless, and none is passed over for one that was eaten sooner.
  claim every larva, time in survival {
    if time == time_limit { result.has(larva) }
  }

  claim every larva, time in survival {
    every parent in result {
      if time >= survival[parent] { result.has(larva) }
    }
  }

  ranked = parents(survival)
  List.filled_by(brood_size, egg => ranked[egg % ranked.size])
}

// Each parent gets an equal share, and those of the first ranks get one of the spare eggs too.
proof fn dealt_in_turn(ranked: [Int], eggs: [Int], rank: Int) {
  require 0 <= rank < ranked.size <= brood_size, eggs.size <= brood_size
  require ranked.count_of(ranked[rank]) <= 1
  require every egg, parent in eggs { parent == ranked[egg % ranked.size] }
  claim eggs.count_of(ranked[rank]) == eggs.size / ranked.size + Int(rank < eggs.size % ranked.size)

  if eggs.size > 0 { dealt_in_turn(ranked, eggs[..eggs.size - 1], rank) }
}

pub proof fn eggs_are_shared_fairly(survival: Survival, a: Int, b: Int) {
  require 0 <= a < brood_size, 0 <= b < brood_size

  spec eggs = deal_eggs(survival)

  // Lasting longer never means fewer young.
  claim if survival[a] > survival[b] { eggs.count_of(a) >= eggs.count_of(b) }

  // No parent has two more young than another.
  claim if eggs.has(b) { eggs.count_of(a) <= eggs.count_of(b) + 1 }

  ranked = parents(survival)
  if ranked.find(a) is some(rank) { dealt_in_turn(ranked, eggs, rank) }
  if ranked.find(b) is some(rank) { dealt_in_turn(ranked, eggs, rank) }
}
