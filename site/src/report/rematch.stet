// The verdict of the latest rematch, and the three hunts that it rests on.
import ../rules/hunt { time_limit }
import ../rules/rounds { Round }
import ../rules/season { Season }
import ../rules/verdict
import ../views/portrait { Cameo }
import ../wording
import ./onward { Onward }
import ./verdicts { Verdicts }

pub view Rematch(season: Season) {
  live leg = season.leg
  live evolved = season.record_of(@leg.generations - 1)
  live founders = season.records[@leg.rematch]
  live rematch_name = wording.round_name(@leg.rematch).lower_ascii()

  <section class="rematch">
    <div class="verdict">
      <p class="eyebrow">"The larvae you missed"</p>
      <h1 tabindex="-1" autofocus>
        match verdict.judge(@evolved, @founders) {
          :harder(tenths) => {
            "They became " <em>"{wording.tenths(tenths)}× as hard"</em> " to find."
          }
          :even => { "They stayed " <em>"about as hard"</em> " to find." }
          :easier(_) => { "You kept ahead: they got " <em>"easier"</em> " to find." }
        }
      </h1>
      <p class="lead">
        "Generation {@leg.generations} lasted {wording.seconds(@evolved.mean_survival())} on average. "
        "Against the same practiced eyes, their ancestors lasted {wording.seconds(@founders.mean_survival())}."
      </p>
      <p class="muted">
        "A larva that you missed counts as {time_limit / 1000} seconds, though it might have lasted longer."
      </p>
      <Onward/>
    </div>
    <ol class="bouts">
      <Bout season={season} round={0} label="Generation 1, at first sight"/>
      <Bout season={season} round={@leg.rematch - 1} label="Generation {@leg.generations}"/>
      <Bout season={season} round={@leg.rematch} label="Generation 1, in the {@rematch_name}"/>
    </ol>
    if @leg != :first { <Verdicts season={season}/> }
  </section>
}

view Bout(season: Season, round: Round, label: Str) {
  live record = season.records[round]
  live generation = rounds.generation_in(round)

  <li class.evolved={@generation > 0}>
    <p class="reading">
      <strong>{label}</strong>
      <span class="muted">"{@record.missed_count()} missed"</span>
      <b>{wording.seconds(@record.mean_survival())}</b>
    </p>
    <div class="bar"><div style.width="{@record.mean_survival() * 100 / time_limit}%"></div></div>
    <div class="brood">
      for number, larva in season.broods[@generation] key number {
        <div class.ringed={@record.is_missed(number)}>
          <Cameo larva={larva} wood={season.setup.wood}/>
        </div>
      }
    </div>
  </li>
}
