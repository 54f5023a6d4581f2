fn young_of_each(survival: Survival) -> List<Int> {
  eggs = deal_eggs(survival)
  List.filled_by(brood_size, larva => eggs.count(parent => parent == larva))
}

test "when all are caught, the last three share the eggs" {
  survival: Survival = [5, 90, 7, 1, 2, 70, 3, 4, 60, 6, 80, 8]
  expect parents(survival) == [1, 10, 5]
  expect young_of_each(survival) == [0, 4, 0, 0, 0, 4, 0, 0, 0, 0, 4, 0]
}

test "when more than three are missed, they all breed, and nobody else does" {
  survival: Survival = [30_000, 29_999, 30_000, 1, 2, 30_000, 3, 4, 30_000, 6, 30_000, 8]
  expect young_of_each(survival) == [3, 0, 3, 0, 0, 2, 0, 0, 2, 0, 2, 0]
}

test "when none is caught, each has one child" {
  expect young_of_each(List.filled(12, 30_000)) == List.filled(12, 1)
}

// Small numbers make ties common.
type Tick = Int where 0 <= it <= 6

test "lasting longer never means fewer young" (ticks: [Tick; 12]) {
  survival: Survival = ticks.map(tick => tick * 5000)
  young = young_of_each(survival)
  expect young.count(count => count > 0) >= fewest_parents
  for a in 0..brood_size {
    for b in 0..brood_size {
      if survival[a] > survival[b] { expect young[a] >= young[b] }
      if survival[a] == survival[b] { expect (young[a] - young[b]).abs() <= 1 }
    }
  }
}
