// Who gets to breed. This file is given survival times, and knows nothing about disguises.
import ./hunt { Survival, time_limit }
import ./layout { brood_size }

pub const fewest_parents = 3

// Larvae that tie breed together, so a tie never has to be settled by anything but time.
pub fn breeds(survival: Survival, larva: Int) -> Bool {
  require 0 <= larva < brood_size

  survival.count(time => time > survival[larva]) < fewest_parents
}

// The larvae that breed, from the longest lasting down.
pub fn parents(survival: Survival) -> List<Int> {
  claim 1 <= result.size <= brood_size
  claim every larva in result { 0 <= larva < brood_size }
  claim every larva in 0..brood_size { result.has(larva) == breeds(survival, larva) }
  claim every i in 1..result.size { survival[result[i - 1]] >= survival[result[i]] }

  var chosen = List<Int>()
  for larva in 0..brood_size {
    invariant every earlier in 0..larva { chosen.has(earlier) == breeds(survival, earlier) }

    if breeds(survival, larva) { chosen.push(larva) }
  }

  // Somebody always breeds, because nobody outlasted the last survivor.
  spec last_survivor = survival.find(survival.max() else 0) else 0
  prove breeds(survival, last_survivor) and chosen.has(last_survivor)

  chosen.sort_by(larva => -survival[larva])
  chosen
}

// The parent of each egg of the next brood. The eggs are dealt out like cards, so any that are left
// over go to those that lasted longest.
pub fn deal_eggs(survival: Survival) -> List<Int> {
  claim result.size == brood_size
  claim every parent in result { 0 <= parent < brood_size }
  claim every larva in 0..brood_size { result.has(larva) == breeds(survival, larva) }

  // No larva that you missed dies childless, and none is passed over for one that was eaten sooner.
  claim every larva, time in survival {
    if time == time_limit { result.has(larva) }
  }

  claim every larva, time in survival {
    every parent in result {
      if time >= survival[parent] { result.has(larva) }
    }
  }

  ranked = parents(survival)
  List.filled_by(brood_size, egg => ranked[egg % ranked.size])
}
