// Who gets to breed after a brood's hunt, and how many young each has.
import ../rules/season { Brood, Record }
import ../rules/selection { fewest_parents }
import ../rules/trunk { Wood }
import ../wording
import ./portrait { Cameo }

pub view Parents(brood: Brood, record: Record, wood: Wood) {
  live parents = selection.parents(record.survival)
  live eggs = selection.deal_eggs(record.survival)

  <p>
    if record.missed_count() >= fewest_parents {
      "Every one that you missed becomes a parent."
    } else {
      "The {@parents.size} that lasted longest become parents."
    }
  </p>
  <ul class="parents" class.many={@parents.size > 6} aria-label="Parents">
    for parent in @parents {
      <li class.missed={record.is_missed(parent)}>
        <Cameo larva={brood[parent]} wood={wood} pixels={200}/>
        <strong>{wording.fate(record.survival[parent])}</strong>
        <small>"{@eggs.count(egg => egg == parent)} young"</small>
      </li>
    }
  </ul>
}
