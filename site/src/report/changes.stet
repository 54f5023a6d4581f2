// Four small charts, one for each thing that larvae inherit. Each has a column for each generation.
import ../paint/colors { Color }
import ../rules/disguise { Place }
import ../rules/layout { brood_size }
import ../rules/season { Season }
import ../rules/trends { Trait }

const chart_height = 120

// Past six generations, the charts take twice the room, and their columns share a set width. Either
// way, a unit is about a pixel on the screen, so the numbers can be read.
fn is_long(season: Season) -> Bool { season.leg != :first }

fn column_width(season: Season) -> Int {
  if is_long(season) { 336 / season.broods.size } else { 36 }
}

fn chart_width(season: Season) -> Int { season.broods.size * column_width(season) }

pub view Changes(season: Season) {
  <section class="chapter">
    <header>
      <h2>"What you bred"</h2>
      <p class="muted">
        "The young vary at random, and nothing chooses among them but your pecks. "
        "Each mark is one larva, in the column of its generation."
      </p>
    </header>
    <div class="charts" class.long={is_long(season)}>
      <LevelChart season={season} measure={:size}/>
      <LevelChart season={season} measure={:raggedness}/>
      <ColorChart season={season}/>
      <PlaceChart season={season}/>
    </div>
  </section>
}

view Chart(season: Season, title: Str, caption: Str, children: view()) {
  <figure class="well">
    <figcaption><h3>{title}</h3><p>{caption}</p></figcaption>
    <svg viewBox="0 -5 {chart_width(season)} {chart_height + 24}" aria-hidden="true">
      children()
      for generation in 0..season.broods.size {
        <text x={middle(season, generation)} y={chart_height + 17}>{generation + 1}</text>
      }
    </svg>
  </figure>
}

fn middle(season: Season, generation: Int) -> Int {
  generation * column_width(season) + column_width(season) / 2
}

fn height_of(level: Int) -> Int { chart_height - level * chart_height / 100 }

fn change_in(season: Season, measure: Trait) -> Text {
  "from {measure.mean(season.broods[0])} to {measure.mean(season.broods[season.broods.size - 1])}"
}

view LevelChart(season: Season, measure: Trait) {
  live means = List.filled_by(season.broods.size, generation => {
    "{middle(season, generation)},{height_of(measure.mean(season.broods[generation]))}"
  })

  <Chart
    season={season}
    title={measure.label}
    caption="The average went {change_in(season, measure)}."
  >
    <path class="rule" d="M0 0 H{chart_width(season)} M0 {chart_height} H{chart_width(season)}"/>
    for generation, brood in season.broods key generation {
      for number, larva in brood key number {
        <circle
          cx={middle(season, generation) + number - brood_size / 2}
          cy={height_of(measure.of(larva.disguise))}
          r="2.6"
        />
      }
    }
    <polyline points={@means.join(" ")}/>
  </Chart>
}

view ColorChart(season: Season) {
  <Chart season={season} title="Color" caption="Vividness went {change_in(season, :vividness)}.">
    for generation, brood in season.broods key generation {
      for row, larva in brood.sorted_by(it => -it.disguise.lightness) key row {
        <Tile
          width={column_width(season)}
          generation={generation}
          row={row}
          color={colors.of_scrap(larva.disguise)}
        />
      }
    }
  </Chart>
}

view PlaceChart(season: Season) {
  live last = season.broods[season.broods.size - 1]
  live favorite = Place.all.max_by(place => trends.resting_in(@last, place)) else Place.bark
  live caption =
    "{trends.resting_in(@last, @favorite)} of {brood_size} ended up {@favorite.phrase}."

  <Chart season={season} title="Resting place" caption={@caption}>
    for generation, brood in season.broods key generation {
      for row, larva in brood.sorted_by(it => Int(it.disguise.place)) key row {
        ground = colors.of_ground(season.setup.wood, larva.disguise.place)
        <Tile width={column_width(season)} generation={generation} row={row} color={ground}/>
      }
    }
  </Chart>
}

view Tile(width: Int, generation: Int, row: Int, color: Color) {
  <rect
    x={generation * width + 3}
    y={row * chart_height / brood_size}
    width={width - 6}
    height={chart_height / brood_size - 2}
    rx="2"
    fill="hsl({color.hue} {color.saturation}% {color.lightness}%)"
  />
}
