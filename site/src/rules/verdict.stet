// What a rematch shows. The generation before it is compared with the first as you hunt it now, and
// not as you first did, so that your own practice doesn't hide their progress.
import ./season { Record }

// A difference of less than a tenth is called even. The others hold how many times as long that
// generation lasted, in tenths.
pub type Verdict = harder(Int) | even | easier(Int)

pub fn judge(last_generation: Record, rematch: Record) -> Verdict {
  // A difference of a tenth is always reported, and the figure is right to the nearest tenth. An
  // average of no time at all counts as a millisecond.
  spec last = max(last_generation.mean_survival(), 1)
  spec first = max(rematch.mean_survival(), 1)
  claim (result is :harder(_)) == (10 * (last - first) >= first)
  claim (result is :easier(_)) == (10 * (first - last) >= first)
  claim if result is :harder(tenths) | :easier(tenths) {
    2 * (tenths * first - 10 * last).abs() <= first
  }

  (evolved, founders) = (max(last_generation.mean_survival(), 1), max(rematch.mean_survival(), 1))
  tenths = (evolved * 10 + founders / 2) / founders
  if evolved * 10 >= founders * 11 {
    :harder(tenths)
  } else if evolved * 10 <= founders * 9 {
    :easier(tenths)
  } else {
    :even
  }
}
