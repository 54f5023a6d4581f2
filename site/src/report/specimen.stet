// A close look at one larva of the family tree, which is the last of `line`.
import ../rules/pedigree { Member }
import ../rules/season { Season }
import ../views/portrait { Cameo }
import ../wording

pub view Specimen(season: Season, line: List<Member>) {
  member = line.last() else return
  larva = season.broods[member.generation][member.number]
  record = season.record_of(member.generation)

  <aside class="specimen well" aria-label="The larva that you picked">
    <div class="close-up"><Cameo larva={larva} wood={season.setup.wood} pixels={420}/></div>
    <h3>"{wording.generation_name(member.generation)}, larva {member.number + 1}"</h3>
    <dl>
      <dt>"Fate"</dt>
      <dd>
        if record.is_missed(member.number) {
          "never found"
        } else {
          "eaten after {wording.seconds(record.survival[member.number])}"
        }
      </dd>
      <dt>"Scrap size"</dt><dd>"{larva.disguise.size} of 100"</dd>
      <dt>"Raggedness"</dt><dd>"{larva.disguise.raggedness} of 100"</dd>
      <dt>"Color"</dt><dd>{wording.color(larva.disguise)}</dd>
      <dt>"Rests"</dt><dd>{larva.disguise.place.phrase}</dd>
    </dl>
    <p class="muted">
      if line.size == 1 { "It was a founder." } else { "Its line, from the founder on" }
    </p>
    <div class="line">
      for ancestor in line key ancestor.generation {
        <Cameo
          larva={season.broods[ancestor.generation][ancestor.number]}
          wood={season.setup.wood}
        />
      }
    </div>
  </aside>
}
