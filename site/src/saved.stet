// What the browser keeps of the latest season. The larvae aren't kept, since they follow from this.
import json { Json }
import storage
import ./rules/layout { Frame }
import ./rules/season { Record, Season, Setup, rematch }
import ./rules/trunk { Wood }

pub data Diary { wood: Wood = :oak, seed: u32 = 0, records: List<Record> = [] }
  where records.size <= rematch + 1

pub Diary is Json

live slot = storage.slot("season", Diary {})
pub live diary = @slot.value

// A tab that was frozen has missed what the others saved, so `diary` may be out of date.
pub fn newest() -> Diary {
  @slot.read_again()
  @diary
}

pub fn keep(season: Season) {
  @slot.set(Diary { wood: season.setup.wood, seed: season.setup.seed, records: season.records })
}

// All of a browser's tabs share this count, so that no reload, tab or link repeats a hunt.
live outings = storage.slot("outings", u32(0), shows_notice: false)

pub fn next_outing() -> u32 { @outings.change(count => replace(edit count, count +% 1)) }

pub fn Diary.season(self, frame: Frame, outing: u32) -> Season {
  var season = Season(Setup { wood: @wood, frame, seed: @seed, outing })
  for record in @records { season.add(record) }
  season
}
