// The family tree: where each larva goes in it, and who its ancestors are.
import ./layout { brood_size }
import ./season { Season }
import ./selection

// `number` is the larva's position in its brood.
pub data Member { generation: Int, number: Int }

// For each generation, the larvae's numbers from left to right. Siblings stand together in their
// parents' order, so no two lines cross.
pub fn rows(season: Season) -> List<List<Int>> {
  var rows = List<List<Int>>()
  for brood in season.broods {
    above = rows.last() else []
    row = List
      .filled_by(brood_size, number => number)
      .sorted_by(number => above.find(brood[number].parent else 0) else 0)
    rows.push(row)
  }

  rows
}

// The line from a founder down to this larva.
pub fn lineage(season: Season, member: Member) -> List<Member> {
  var line: List<Member> = [member]
  while season.broods[line[0].generation][line[0].number].parent is some(parent) {
    line.insert(0, Member { generation: line[0].generation - 1, number: parent })
  }

  line
}

// The larva of the newest generation that lasted longest.
pub fn champion(season: Season) -> Member {
  generation = season.broods.size - 1
  Member { generation, number: selection.parents(season.record_of(generation).survival)[0] }
}

// How many founders still have descendants in the newest generation.
pub fn surviving_families(season: Season) -> Size {
  generation = season.broods.size - 1
  founders = List.filled_by(brood_size, number => lineage(season, Member { generation, number })[0])
  Set.of(founders).size
}
