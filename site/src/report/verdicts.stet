// Every verdict of a season, from the oldest.
import ../rules/rounds { Leg }
import ../rules/season { Season }
import ../rules/verdict
import ../wording

pub view Verdicts(season: Season) {
  <ol class="verdicts" aria-label="Every verdict">
    for leg in Leg.all[..=Int(season.leg)] {
      (evolved, founders) = (season.record_of(leg.generations - 1), season.records[leg.rematch])
      <li class="well">
        <h2>"After {leg.generations} generations"</h2>
        <p class="figure">
          match verdict.judge(evolved, founders) {
            :harder(tenths) => "{wording.tenths(tenths)}× as hard"
            :even => "about as hard"
            :easier(_) => "easier"
          }
        </p>
        <p class="muted">
          "They lasted {wording.seconds(evolved.mean_survival())}, "
          "and the founders {wording.seconds(founders.mean_survival())}."
        </p>
      </li>
    }
  </ol>
}
