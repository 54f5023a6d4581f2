// The figures behind the report: where larvae were safest, and how each hunt went.
import fields
import extra/data_table
import ../paint/colors
import ../rules/hunt { time_limit }
import ../rules/layout { brood_size }
import ../rules/rounds { Round }
import ../rules/season { Season }
import ../rules/trends
import ../wording

pub view Notes(season: Season) {
  <div class="notes">
    <BlindSpots season={season}/>
    <Hunts season={season}/>
  </div>
}

view BlindSpots(season: Season) {
  <section class="chapter">
    <header>
      <h2>"Your blind spots"</h2>
      <p class="muted">"How long larvae lasted in each place, on average."</p>
    </header>
    <ol class="refuges">
      for refuge in trends.refuges(season) {
        ground = colors.of_ground(season.setup.wood, refuge.place)
        <li>
          <span
            class="swatch"
            style.background-color="hsl({ground.hue} {ground.saturation}% {ground.lightness}%)"
          ></span>
          <p class="reading">
            <strong>{refuge.place.label}</strong>
            <span class="muted">{refuge.larvae.with_noun("larva", "larvae")}</span>
            <b>{wording.seconds(refuge.mean_survival)}</b>
          </p>
          <div class="bar">
            <div style.width="{refuge.mean_survival * 100 / time_limit}%"></div>
          </div>
        </li>
      }
    </ol>
  </section>
}

data Row { name: Text, caught: Int, wrong_pecks: Int, mean_survival: Int }
Row is fields.Fields

view Hunts(season: Season) {
  live rows = List.filled_by(season.records.size, round => {
    record = season.records[round]
    Row {
      name: wording.round_name(Round(round)),
      caught: brood_size - record.missed_count(),
      wrong_pecks: record.wrong_pecks,
      mean_survival: record.mean_survival(),
    }
  })

  live columns = [
    data_table.column("name", "Hunt"),
    data_table.column("caught", "Caught", numeric: true),
    data_table.column("wrong_pecks", "Wrong", numeric: true),
    data_table.column("mean_survival", "Lasted", numeric: true),
  ]
  live table = data_table.table(@rows, row => row.name, @columns)

  <section class="chapter">
    <header>
      <h2>"Hunt by hunt"</h2>
      <p class="muted">"Your pecks, and how long each brood lasted on average."</p>
    </header>
    <data_table.Table table={@table} label="Hunts" cards={false}>
      view cell(row, field) {
        match field {
          "mean_survival" => "{wording.seconds(row.mean_survival)}"
          else => "{@table.cell_text(row, field)}"
        }
      }
    </data_table.Table>
  </section>
}
