// What the browser keeps of the latest season. The larvae aren't kept, since they follow from this.
import json { Json }
import storage
import ./rules/layout { Frame }
import ./rules/season { Record, Season, Setup, rematch }
import ./rules/trunk { Wood }

pub data Diary { wood: Wood = :oak, seed: u32 = 0, records: List<Record> = [] }
  where records.size <= rematch + 1

pub Diary is Json

live slot = storage.slot("season", Diary {})
pub live diary = @slot.value

pub fn keep(season: Season) {
  @slot.set(Diary { wood: season.setup.wood, seed: season.setup.seed, records: season.records })
}

pub fn Diary.season(self, frame: Frame) -> Season {
  var season = Season(Setup { wood: @wood, frame, seed: @seed })
  for record in @records { season.add(record) }
  season
}
