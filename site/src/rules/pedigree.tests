import ./hunt { Time }
import ./season { Record, Setup }

fn season_of(hunts: [[Time; 12]]) -> Season {
  var season = Season(Setup { wood: :oak, frame: :wide, seed: 1 })
  for survival in hunts {
    season.add(Record { survival: survival.list(), wrong_pecks: 0 })
  }

  season
}

test "every larva is in the tree once, and no two lines cross" (hunts: [[Time; 12]; 6]) {
  season = season_of(hunts)
  tree = rows(season)
  for generation, row in tree {
    expect row.sorted() == List.filled_by(12, number => number)
    if generation == 0 { continue }
    parents = row.filter_map(number => season.broods[generation][number].parent)
    columns = parents.filter_map(parent => tree[generation - 1].find(parent))
    expect columns.size == 12 and columns == columns.sorted()
  }
}

test "a line of descent follows the survivors" {
  // Larvae 11, 10 and 9 breed each time, and eggs 11, 10 and 9 are laid by 9, 10 and 11.
  season = season_of(List.filled(6, [1, 2, 3, 4, 5, 6, 7, 8, 9, 10, 11, 12]))
  expect champion(season) == Member { generation: 5, number: 11 }
  expect lineage(season, champion(season)).map(member => member.number) == [9, 11, 9, 11, 9, 11]
  expect surviving_families(season) == 3
}
