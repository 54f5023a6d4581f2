fn off_by(across: Int, down: Int) -> Spot { Spot { x: 700 + across, y: 600 + down } }

const first = Burst.starting_at(off_by(0, 0))

expect not Burst().is_continued_by(off_by(0, 0))

test "a second half lands within 12 units, in a straight line" {
  for (across, down) in [(0, 0), (12, 0), (-12, 0), (0, 12), (0, -12), (8, 8)] {
    expect first.is_continued_by(off_by(across, down))
  }

  for (across, down) in [(13, 0), (0, -13), (12, 1), (9, 9), (-9, 9)] {
    expect not first.is_continued_by(off_by(across, down))
  }
}

test "exactly half a second after the peck before is too late" {
  second = first.after_wait(400).after_peck(off_by(3, 0))
  for burst in [first, second] {
    expect burst.after_wait(499).is_continued_by(off_by(0, 0))
    expect not burst.after_wait(499).after_wait(1).is_continued_by(off_by(0, 0))
  }
}

test "a thumb may bounce twice, but a peck that creeps further begins a new burst" {
  second = first.after_peck(off_by(10, 0))
  expect second.is_continued_by(off_by(5, 8))
  expect not second.is_continued_by(off_by(13, 0)) and not second.is_continued_by(off_by(-3, 0))
  expect second.after_peck(off_by(20, 0)).is_continued_by(off_by(30, 0))
}
