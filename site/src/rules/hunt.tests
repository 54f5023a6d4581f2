// In a new layout, the larvae lie in a column.
fn larva(number: Int) -> Spot { Spot { x: 280, y: 80 + 56 * number } }

const bare_bark = Spot { x: 100, y: 100 }

test "a larva's survival time includes the cost of the wrong pecks before it" {
  var hunt = Hunt(Layout(:wide))
  hunt.wait(1200)
  expect hunt.peck(larva(3)) == :caught(3)
  expect hunt.peck(bare_bark) == :wrong(2000)
  hunt.wait(300)
  expect hunt.peck(larva(0)) == :caught(0)
  expect hunt.survival[..5] == [3500, 30_000, 30_000, 1200, 30_000]
  expect hunt.catch_order() == [3, 0]
  expect hunt.caught_count() == 2 and hunt.wrong_pecks == 1 and not hunt.is_over()
}

test "a peck on a larva that was just caught is free, but going back to it is a wrong peck" {
  var hunt = Hunt(Layout(:wide))
  expect hunt.peck(larva(0)) == :caught(0)
  hunt.wait(499)

  // This is at the larva's edge, so that the next peck isn't its second half.
  expect hunt.peck(Spot { ..larva(0), x: 300 }) == :free
  hunt.wait(1)
  expect hunt.peck(larva(0)) == :wrong(2000)
  expect hunt.survival[0] == 0 and hunt.clock == 2500
}

test "after a peck on a larva that was just caught, the next is a new click, even beside the catch" {
  var hunt = Hunt(Layout(:wide))
  expect hunt.peck(Spot { x: 300, y: 80 }) == :caught(0)
  expect hunt.peck(Spot { x: 260, y: 80 }) == :free
  expect hunt.peck(Spot { x: 310, y: 80 }) == :wrong(2000)
}

test "the hunt ends when the last larva is caught" {
  var hunt = Hunt(Layout(:tall))
  for number in 0..12 {
    expect not hunt.is_over()
    expect hunt.peck(larva(number)) == :caught(number)
  }

  expect hunt.is_over() and hunt.peck(bare_bark) == :free
}

test "each wrong peck costs more, even after a catch, and four use up the whole hunt" {
  var hunt = Hunt(Layout(:wide))
  for turn, (cost, total) in [(2, 2), (4, 6), (8, 14), (16, 30)] {
    expect hunt.peck(larva(turn + 1)) == :caught(turn + 1)
    expect hunt.peck(bare_bark) == :wrong(cost * 1000)
    expect hunt.clock == total * 1000 and hunt.time_lost() == total * 1000
  }

  expect hunt.is_over() and hunt.peck(larva(0)) == :free
}

test "a thumb that bounces again and again is charged once, unless it stops for half a second" {
  var hunt = Hunt(Layout(:wide))
  expect hunt.peck(bare_bark) == :wrong(2000)
  for (x, y) in [(105, 103), (98, 104), (100, 100)] {
    hunt.wait(300)
    expect hunt.peck(Spot { x, y }) == :free
  }

  hunt.wait(500)
  expect hunt.peck(bare_bark) == :wrong(4000) and hunt.clock == 7400
}

test "sweeping the trunk in steps of 12 is charged for every other step" {
  var hunt = Hunt(Layout(:wide))
  for step in 0..7 {
    expected: Outcome = if step % 2 == 0 { :wrong(2000 << (step / 2)) } else { :free }
    expect hunt.peck(Spot { x: 100, y: 100 + 12 * step }) == expected
    hunt.wait(100)
  }

  expect hunt.is_over()
}

test "a second half that catches a larva may have a second half of its own" {
  var hunt = Hunt(Layout(:wide))
  expect hunt.peck(Spot { x: 304, y: 70 }) == :wrong(2000)
  expect hunt.peck(Spot { x: 304, y: 80 }) == :caught(0)
  expect hunt.peck(Spot { x: 304, y: 90 }) == :free
}

test "the two halves of a double click can catch two neighbors" {
  var hunt = Hunt(Layout(:wide))
  expect hunt.peck(Spot { x: 280, y: 103 }) == :caught(0)
  expect hunt.peck(Spot { x: 280, y: 113 }) == :caught(1)
}
