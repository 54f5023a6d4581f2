// Counts the starts from the first screen, so that each gets stretches of trunk of its own. All of
// a browser's tabs share the count, so no reload, tab or link repeats a hunt.
import storage

live count = storage.slot("outings", u32(0), shows_notice: false)

// As with the season, there's a copy where a crash can't take it, and the higher number wins. But a
// count is its own number, and needs no putting back, since only `next` reads it.
live backup = storage.slot("outings-backup", u32(0), area: :unsent, shows_notice: false)

pub fn next() -> u32 {
  backed_up = @backup.value
  outing = @count.change(stored => {
    unused = max(stored, backed_up)
    stored = unused +% 1
    unused
  })

  @backup.set(outing +% 1)
  outing
}
