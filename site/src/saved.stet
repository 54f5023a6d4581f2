// The one season that the browser keeps.
import json { Json }
import storage
import ./rules/diary { Diary }
import ./rules/season { Season }

// A slot whose save has failed goes on giving the unsaved value, and stops hearing of other tabs.
// So what's really saved is read through a slot that never writes.
live reader = storage.slot("season", Diary {})
live writer = storage.slot("season", Diary {})

// If the save is damaged while the page is open, a slot goes on giving the last value that it read.
pub live diary = if @reader.is_unreadable { Diary {} } else { @reader.value }

// A killed browser can lose its last minute of saves, apart from those in `:unsent`, which come
// back a moment after the page opens. So each save is numbered, and copied there. The season itself
// stays where older versions of the page look for it.
data Backup { number: Int = 0, diary: Diary = Diary {} }

Backup is Json

live backup = storage.slot("backup", Backup {}, area: :unsent, on.outside_change: undo_crash())

// A crash takes this along with the save that it numbers.
fn save_number() -> Int { Storage.get(:local, "save-number")?.to_int() else 0 }

// Returns false if the season or its number couldn't be saved.
fn write(save: Backup) -> Bool {
  @writer.set(save.diary)
  not @writer.has_failed and Storage.set(:local, "save-number", "{save.number}")
}

pub fn undo_crash() {
  if @backup.value.number > save_number() { _ = write(@backup.value) }
}

task undo_earlier_crash { undo_crash() }

// The season that this tab last saved, continued or was told to replace.
var replaceable = Diary {}

// Another tab's season, if that's what has kept this tab's from being saved.
pub live rival: Diary? = if @is_shut_out and not @diary.records.is_empty() { @diary } else { none }
var is_shut_out = false

// A tab that was frozen has missed what the others saved, so `diary` may be out of date.
pub fn newest() -> Diary {
  @reader.read_again()
  @diary
}

pub fn allow_replacing(take seen: Diary) { @replaceable = seen }

// Gives the saved season, for this tab to go on with.
pub fn take_up() -> Diary {
  @replaceable = @diary
  @diary
}

pub fn keep(season: Season) {
  found = newest()
  @is_shut_out = not found.records.is_empty() and found != @replaceable
  if @is_shut_out { return }

  next = Backup { number: save_number() + 1, diary: Diary.of(season) }
  if write(next) { @backup.set(next) }
  if not @writer.has_failed { @replaceable = next.diary }
}

pub fn keep_instead_of(take seen: Diary, season: Season) {
  @replaceable = seen
  keep(season)

  // If the save failed, the offer stays, since the last review has no later hunt to try again.
  if @writer.has_failed { @is_shut_out = true }
}
