// The panel of the first screen, beside a trunk to practice on.
import ../game
import ../rules/disguise { Disguise }
import ../rules/hunt { time_limit, wrong_peck_costs }
import ../rules/layout { brood_size }
import ../rules/rounds { Leg, most_generations }
import ../rules/season { Larva }
import ../rules/trunk { Wood }
import ../shelf
import ../sound
import ../wording
import ./portrait { Portrait }

const specimen = Larva {
  disguise: Disguise {
    size: 60,
    raggedness: 75,
    hue: 44,
    vividness: 26,
    lightness: 62,
    place: :lichen,
  },
  parent: none,
  quirk: 5,
}

pub view Title() {
  <h1>"The Larvae " <em>"You Missed"</em></h1>
  <p class="lead">
    "You’re a hungry bird. Peck every larva that you can find. "
    "The ones you overlook will breed, until their disguises fit your own blind spots."
  </p>
  <figure class="specimen">
    <div><Portrait larva={specimen} pixels={320}/></div>
    <figcaption>
      "A lacewing larva hides under a scrap of lichen. Look for "
      <strong>"two curved jaws and six legs."</strong>
      " Try a few practice pecks on this trunk."
    </figcaption>
  </figure>
  <div class="choices">
    <div class="segmented" role="group" aria-label="Tree">
      for wood in Wood.all {
        <button aria-pressed={game.season.setup.wood == wood} on.click={game.choose_wood(wood)}>
          {wood.label}
        </button>
      }
    </div>
    <sound.Switch/>
  </div>
  <button class="primary large" on.click={game.begin()}>"Start hunting"</button>
  if not shelf.diary.records.is_empty() and shelf.diary.next_round() is some(round) {
    <button on.click={game.continue_saved()}>{wording.continue_to(round)}</button>
  }
  if shelf.diary.records.size > Leg.first.rematch {
    <button on.click={game.see_saved_report()}>"See your last family tree"</button>
  }
  <p class="muted rules">
    "{Leg.first.generations} generations of {brood_size} larvae, {time_limit / 1000} seconds a hunt."
    <br/>
    "Then you can go on to {Leg.second.generations} generations, and to {most_generations}."
    <br/>
    "Wrong pecks cost {wrong_peck_costs[0] / 1000} seconds, then more and more."
  </p>
}
