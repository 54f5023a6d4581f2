// Where the browser keeps its one season, and how that comes back after a crash.
import json { Json }
import storage
import ./rules/diary { Diary }

// A slot whose save has failed goes on giving the unsaved value, and stops hearing of other tabs.
// So what's really saved is read through a slot that never writes.
live reader = storage.slot("season", Diary {})
live writer = storage.slot("season", Diary {})

// If the save is damaged while the page is open, a slot goes on giving the last value that it read.
pub live diary = if @reader.is_unreadable { Diary {} } else { @reader.value }

// A tab that was frozen has missed what the others saved, so `diary` may be out of date.
pub fn newest() -> Diary {
  @reader.read_again()
  @diary
}

// A killed browser can lose its last minute of saves, apart from those in `:unsent`, which come
// back a moment after the page opens. So each save is numbered, and copied there. The season itself
// stays where older versions of the page look for it.
data Backup { number: Int = 0, diary: Diary = Diary {} }

Backup is Json

live backup = storage.slot("backup", Backup {}, area: :unsent, on.outside_change: undo_crash())

// A crash takes this along with the save that it numbers.
fn save_number() -> Int { Storage.get(:local, "save-number")?.to_int() else 0 }

// Saves a diary over whatever is there, and returns whether that worked. Only saved.stet may ask.
pub fn put(take next: Diary) -> Bool {
  save = Backup { number: save_number() + 1, diary: next }
  if write(save) { @backup.set(save) }
  not @writer.has_failed
}

// Returns false if the season or its number couldn't be saved.
fn write(save: Backup) -> Bool {
  @writer.set(save.diary)
  not @writer.has_failed and Storage.set(:local, "save-number", "{save.number}")
}

// The higher number wins.
pub fn undo_crash() {
  if @backup.value.number > save_number() { _ = write(@backup.value) }
}

task undo_earlier_crash { undo_crash() }
