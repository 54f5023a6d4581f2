// In a new layout, the larvae lie in a column, 56 units apart.
fn larva(number: Int) -> Spot { Spot { x: 280, y: 80 + 56 * number } }

fn with_one_left() -> Practice {
  var practice = Practice(Layout(:wide))
  for number in 1..12 { expect practice.peck(1000, larva(number)) == :caught(number) }
  practice
}

test "a thumb that bounces on the last larva catches it once, until it stops for half a second" {
  var practice = with_one_left()
  expect practice.peck(1000, larva(0)) == :caught(0)
  for _ in 0..3 { expect practice.peck(300, larva(0)) == :free }
  expect practice.hunt.caught_count() == 0 and practice.peck(500, larva(0)) == :caught(0)
}

test "a second half that slips onto a neighbor leaves it, but a quick new click catches it" {
  (y, outcome) = each((113, Outcome.free), (136, Outcome.caught(1)))
  var practice = with_one_left()
  expect practice.peck(1000, Spot { x: 280, y: 103 }) == :caught(0)
  expect practice.peck(200, Spot { x: 280, y }) == outcome
}
