// Which tab may save. All of a browser's tabs share one shelf, so each looks before it writes.
import ./rules/diary { Diary }
import ./rules/season { Season }
import ./shelf

// The season that this tab last saved, continued or was told to replace.
var replaceable = Diary {}

// Whether a review offers to save this tab's season in place of the one on the shelf.
var offers_to_replace = false

// The season that such an offer names, which another tab has saved.
pub live rival: Diary? = if @offers_to_replace and not shelf.diary.records.is_empty() {
  shelf.diary
} else {
  none
}

pub fn allow_replacing(take seen: Diary) { @replaceable = seen }

// Gives the saved season, for this tab to go on with.
pub fn take_up() -> Diary {
  @replaceable = shelf.diary
  shelf.diary
}

// A tab is shut out if another has saved a season that it has no right to replace.
type Attempt = kept | shut_out | failed

fn try_to_keep(season: Season) -> Attempt {
  found = shelf.newest()
  if not found.records.is_empty() and found != @replaceable { return :shut_out }

  next = Diary.of(season)
  if not shelf.put(next) { return :failed }
  @replaceable = next
  :kept
}

pub fn keep(season: Season) { @offers_to_replace = try_to_keep(season) == :shut_out }

// If the save fails, the offer stays, since the last review has no later hunt to try again.
pub fn keep_instead_of(take seen: Diary, season: Season) {
  @replaceable = seen
  @offers_to_replace = try_to_keep(season) != :kept
}
