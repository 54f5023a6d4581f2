// What's saved of a season. The larvae aren't, since they follow from this.
import json { Json }
import ./layout { Frame }
import ./rounds { Round, last_round }
import ./season { Record, Season, Setup }
import ./trunk { Wood }

// `frame` is none in a season that was saved before shapes were.
pub data Diary {
  wood: Wood = :oak,
  frame: Frame? = none,
  seed: u32 = 0,
  records: List<Record> = [],
} where records.size <= last_round + 1

pub Diary is Json

pub fn Diary.of(season: Season) -> Diary {
  Setup { wood, frame, seed, .. } = season.setup
  Diary { wood, frame, seed, records: season.records }
}

// The round that's to be hunted next, or none if the last hunt was a rematch.
pub fn Diary.next_round(self) -> Round? {
  if rounds.is_finished(@records.size) { none } else { Round(@records.size) }
}

pub fn Diary.season(self, window: Frame, outing: u32) -> Season {
  claim result.setup == Setup { wood: @wood, frame: @frame else window, seed: @seed, outing }
  claim result.records == @records

  setup = Setup { wood: @wood, frame: @frame else window, seed: @seed, outing }
  var season = Season(setup)
  for record in @records {
    if season.next_round() is none { season.breed_on() }
    season.add(record)
  }

  season
}

// Whatever the window, a season comes back with all of its setup and hunts, on a new outing.
pub proof fn a_season_comes_back_as_it_was(season: Season, window: Frame, outing: u32) {
  claim Diary.of(season).season(window, outing).setup == Setup { ..season.setup, outing }
  claim Diary.of(season).season(window, outing).records == season.records
}
