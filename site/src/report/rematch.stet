// The verdict of the rematch, and the three hunts that it rests on.
import ../rules/hunt { time_limit }
import ../rules/rounds { Round }
import ../rules/season { Season, generations, rematch }
import ../rules/verdict
import ../views/portrait { Cameo }
import ../wording

const last_generation = generations - 1

pub view Rematch(season: Season) {
  live evolved = season.records[last_generation]
  live founders = season.records[rematch]

  <section class="rematch">
    <div class="verdict">
      <p class="eyebrow">"The larvae you missed"</p>
      <h1 tabindex="-1" autofocus>
        match verdict.judge(@evolved, @founders) {
          :harder(tenths) => {
            "They became " <em>"{wording.tenths(tenths)}× as hard"</em> " to find."
          }
          :even => { "They stayed " <em>"about as hard"</em> " to find." }
          :easier(_) => { "You kept ahead: they got " <em>"easier"</em> " to find." }
        }
      </h1>
      <p class="lead">
        "Generation {generations} lasted {wording.seconds(@evolved.mean_survival())} on average. "
        "Against the same practiced eyes, their ancestors lasted {wording.seconds(@founders.mean_survival())}."
      </p>
      <p class="muted">
        "A larva that you missed counts as {time_limit / 1000} seconds, though it might have lasted longer."
      </p>
    </div>
    <ol class="bouts">
      <Bout season={season} round={0} label="Generation 1, at first sight"/>
      <Bout season={season} round={last_generation} label="Generation {generations}"/>
      <Bout season={season} round={rematch} label="Generation 1, in the rematch"/>
    </ol>
  </section>
}

view Bout(season: Season, round: Round, label: Str) {
  live record = season.records[round]

  <li class.evolved={round == last_generation}>
    <p class="reading">
      <strong>{label}</strong>
      <span class="muted">"{@record.missed_count()} missed"</span>
      <b>{wording.seconds(@record.mean_survival())}</b>
    </p>
    <div class="bar"><div style.width="{@record.mean_survival() * 100 / time_limit}%"></div></div>
    <div class="brood">
      for number, larva in season.broods[round % generations] key number {
        <div class.ringed={@record.is_missed(number)}>
          <Cameo larva={larva} wood={season.setup.wood}/>
        </div>
      }
    </div>
  </li>
}
