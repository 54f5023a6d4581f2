// The way on from a report. This is about the whole season, which may have gone past the report.
import ../game
import ../views/parents { Parents }
import ../wording

pub view Onward() {
  live season = game.season
  live newest = @season.broods.size - 1

  <div class="onward">
    if @season.next_round() is some(round) {
      <button class="primary large" on.click={game.leave_report()}>
        {wording.continue_to(round)}
      </button>
    } else if @season.leg.next() is none {
      <p>"Fourteen generations is the most that a season can have."</p>
    } else {
      <h2>"Go on from generation {@newest + 1}"</h2>
      <Parents
        brood={@season.broods[@newest]}
        record={@season.record_of(@newest)}
        wood={@season.setup.wood}
      />
      <button class="primary large" on.click={game.leave_report()}>
        "Breed four more generations"
      </button>
    }
  </div>
}
