// The figures that the report gives about a season.
import ./disguise { Disguise, Level, Place }
import ./layout { brood_size }
import ./season { Brood, Season }

pub table Trait | label: Str {
  size          | "Scrap size"
  raggedness    | "Raggedness"
  vividness     | "Vividness"
}

pub fn Trait.of(self, disguise: Disguise) -> Level {
  match self {
    :size => disguise.size
    :raggedness => disguise.raggedness
    :vividness => disguise.vividness
  }
}

pub fn Trait.mean(self, brood: Brood) -> Int {
  (brood.sum(larva => Int(@of(larva.disguise))) + brood_size / 2) / brood_size
}

pub fn resting_in(brood: Brood, place: Place) -> Size {
  brood.count(larva => larva.disguise.place == place)
}

pub data Refuge { key place: Place, larvae: Size, mean_survival: Int }

// How long larvae lasted in each place that any of them rested in, with the safest place first. The
// rematches are left out, so that no larva counts twice.
pub fn refuges(season: Season) -> List<Refuge> {
  var found = List<Refuge>()
  for place in Place.all {
    var times = List<Int>()
    for generation, brood in season.broods {
      for number, larva in brood {
        if larva.disguise.place == place {
          times.push(season.record_of(generation).survival[number])
        }
      }
    }

    if times.is_empty() { continue }
    found.push(Refuge { place, larvae: times.size, mean_survival: times.sum() / times.size })
  }

  found.sorted_by(refuge => -refuge.mean_survival)
}
