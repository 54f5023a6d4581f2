// What the browser keeps of one season. The larvae aren't kept, since they follow from this.
import json { Json }
import storage
import ./rules/layout { Frame }
import ./rules/rounds { Round, last_round }
import ./rules/season { Record, Season, Setup }
import ./rules/trunk { Wood }

// `frame` is none in a season that was saved before shapes were.
pub data Diary {
  wood: Wood = :oak,
  frame: Frame? = none,
  seed: u32 = 0,
  records: List<Record> = [],
} where records.size <= last_round + 1

pub Diary is Json

// A slot whose save has failed goes on giving the unsaved value, and stops hearing of other tabs.
// So what's really saved is read through a slot that never writes.
live reader = storage.slot("season", Diary {})
live writer = storage.slot("season", Diary {})

// If the save is damaged while the page is open, a slot goes on giving the last value that it read.
pub live diary = if @reader.is_unreadable { Diary {} } else { @reader.value }

// A killed browser can lose its last minute of saves, apart from those in `:unsent`, which come
// back a moment after the page opens. So each save is numbered, and copied there. The season itself
// stays where older versions of the page look for it.
data Backup { number: Int = 0, diary: Diary = Diary {} }

Backup is Json

live backup = storage.slot("backup", Backup {}, area: :unsent, on.outside_change: undo_crash())

// A crash takes this along with the save that it numbers.
fn save_number() -> Int { Storage.get(:local, "save-number")?.to_int() else 0 }

// Returns false if the season or its number couldn't be saved.
fn write(save: Backup) -> Bool {
  @writer.set(save.diary)
  not @writer.has_failed and Storage.set(:local, "save-number", "{save.number}")
}

pub fn undo_crash() {
  if @backup.value.number > save_number() { _ = write(@backup.value) }
}

task undo_earlier_crash { undo_crash() }

// The season that this tab last saved, continued or was told to replace.
var replaceable = Diary {}

// Another tab's season, if that's what has kept this tab's from being saved.
pub live rival: Diary? = if @is_shut_out and not @diary.records.is_empty() { @diary } else { none }
var is_shut_out = false

// A tab that was frozen has missed what the others saved, so `diary` may be out of date.
pub fn newest() -> Diary {
  @reader.read_again()
  @diary
}

pub fn allow_replacing(take seen: Diary) { @replaceable = seen }

// Gives the saved season, for this tab to go on with.
pub fn take_up() -> Diary {
  @replaceable = @diary
  @diary
}

pub fn keep(season: Season) {
  found = newest()
  @is_shut_out = not found.records.is_empty() and found != @replaceable
  if @is_shut_out { return }

  next = Backup { number: save_number() + 1, diary: Diary.of(season) }
  if write(next) { @backup.set(next) }
  if not @writer.has_failed { @replaceable = next.diary }
}

pub fn keep_instead_of(take seen: Diary, season: Season) {
  @replaceable = seen
  keep(season)

  // If the save failed, the offer stays, since the last review has no later hunt to try again.
  if @writer.has_failed { @is_shut_out = true }
}

// All of a browser's tabs share this count, so that no reload, tab or link repeats a hunt.
live outings = storage.slot("outings", u32(0), shows_notice: false)
live outings_backup = storage.slot("outings-backup", u32(0), area: :unsent, shows_notice: false)

pub fn next_outing() -> u32 {
  backed_up = @outings_backup.value
  outing = @outings.change(count => {
    unused = max(count, backed_up)
    count = unused +% 1
    unused
  })

  @outings_backup.set(outing +% 1)
  outing
}

pub fn Diary.of(season: Season) -> Diary {
  Setup { wood, frame, seed, .. } = season.setup
  Diary { wood, frame, seed, records: season.records }
}

// The round that's to be hunted next, or none if the last hunt was a rematch.
pub fn Diary.next_round(self) -> Round? {
  if rounds.is_finished(@records.size) { none } else { Round(@records.size) }
}

pub fn Diary.season(self, window: Frame, outing: u32) -> Season {
  claim result.setup == Setup { wood: @wood, frame: @frame else window, seed: @seed, outing }
  claim result.records == @records

  setup = Setup { wood: @wood, frame: @frame else window, seed: @seed, outing }
  var season = Season(setup)
  for record in @records {
    if season.next_round() is none { season.breed_on() }
    season.add(record)
  }

  season
}

// Whatever the window, a season comes back with all of its setup and hunts, on a new outing.
pub proof fn a_season_comes_back_as_it_was(season: Season, window: Frame, outing: u32) {
  claim Diary.of(season).season(window, outing).setup == Setup { ..season.setup, outing }
  claim Diary.of(season).season(window, outing).records == season.records
}
