// In a new layout, the larvae lie in a column.
fn larva(number: Int) -> Spot { Spot { x: 280, y: 80 + 56 * number } }

const bare_bark = Spot { x: 100, y: 100 }

test "a larva's survival time includes the cost of the wrong pecks before it" {
  var hunt = Hunt(Layout(:wide))
  hunt.wait(1200)
  expect hunt.peck(larva(3)) == :caught(3)
  expect hunt.peck(bare_bark) == :wrong(2000)
  hunt.wait(300)
  expect hunt.peck(larva(0)) == :caught(0)
  expect hunt.survival[..5] == [3500, 30_000, 30_000, 1200, 30_000]
  expect hunt.catch_order() == [3, 0]
  expect hunt.caught_count() == 2 and hunt.wrong_pecks == 1 and not hunt.is_over()
}

test "a double click is forgiven, but going back to an eaten larva is a wrong peck" {
  var hunt = Hunt(Layout(:wide))
  expect hunt.peck(larva(0)) == :caught(0)
  hunt.wait(499)
  expect hunt.peck(larva(0)) == :ignored
  hunt.wait(1)
  expect hunt.peck(larva(0)) == :wrong(2000)
  expect hunt.survival[0] == 0 and hunt.clock == 2500
}

test "the hunt ends when the last larva is caught" {
  var hunt = Hunt(Layout(:tall))
  for number in 0..12 {
    expect not hunt.is_over()
    expect hunt.peck(larva(number)) == :caught(number)
  }

  expect hunt.is_over() and hunt.peck(bare_bark) == :ignored
}

test "each wrong peck costs more, even after a catch, and five use up the whole hunt" {
  var hunt = Hunt(Layout(:wide))
  for turn, (cost, total) in [(2, 2), (4, 6), (6, 12), (8, 20), (10, 30)] {
    expect hunt.peck(larva(turn + 1)) == :caught(turn + 1)
    expect hunt.peck(bare_bark) == :wrong(cost * 1000)
    expect hunt.clock == total * 1000 and hunt.time_lost() == total * 1000
  }

  expect hunt.is_over() and hunt.peck(larva(0)) == :ignored
}
