// The proof that a peck that catches nothing never gains you time. It doesn't show that careful
// looking beats blind pecking, which blanket.tests only tests. None of this runs in the page.
import ./hunt { Hunt, Time }
import ./layout { Spot, brood_size }

// A bird looks for a while, and then pecks. A careful one may take a second look, and think better
// of it.
pub data Move { looking: Time, point: Spot, second_look: Time } where second_look <= 2000

// Two birds hunt the same larvae. The hasty one makes every move. The careful one looks for just as
// long, but leaves out each peck with which the hasty one caught nothing, and takes its second look
// in place of each wrong one.
data Rivals { hasty: Hunt, careful: Hunt }

fn Rivals.after(self, move: Move) -> Rivals {
  var hasty = @hasty, careful = @careful
  hasty.wait(move.looking)
  careful.wait(move.looking)
  match hasty.peck(move.point) {
    :caught(_) => _ = careful.peck(move.point)
    :wrong(_) => careful.wait(move.second_look)
    :free => {}
  }

  Rivals { hasty, careful }
}

// The careful bird has as much time left, and has caught each larva at least as soon.
spec fn careful_is_ahead(rivals: Rivals) -> Bool {
  (hasty, careful) = (rivals.hasty, rivals.careful)
  identical(careful.layout, hasty.layout)
    and careful.clock <= hasty.clock
    and every larva in 0..brood_size {
      careful.survival[larva] <= hasty.survival[larva]
        and careful.is_hiding(larva) == hasty.is_hiding(larva)
    }
}

spec fn raced(start: Hunt, moves: [Move]) -> Rivals {
  last = moves.last() else return Rivals { hasty: start, careful: start }
  raced(start, moves[..moves.size - 1]).after(last)
}

pub proof fn wrong_pecks_never_pay(start: Hunt, moves: [Move]) {
  // A burst keeps its pecks in a list, which has room for only so many trillions.
  spec most_pecks = start.burst.points.size + moves.size

  require most_pecks < 1 << 47

  spec rivals = raced(start, moves)
  claim careful_is_ahead(rivals)
  claim max(rivals.hasty.burst.points.size, rivals.careful.burst.points.size) <= most_pecks

  if moves.size > 0 { wrong_pecks_never_pay(start, moves[..moves.size - 1]) }
}
