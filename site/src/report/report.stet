// The last screen, which is about a season as it was after a rematch.
import ../game
import ../rules/season { Season }
import ./changes { Changes }
import ./family { Family }
import ./invite { Invite }
import ./notes { Notes }
import ./rematch { Rematch }

pub view Report(season: Season) {
  <article class="report">
    <Rematch season={season}/>
    <Family season={season}/>
    <Changes season={season}/>
    <Notes season={season}/>
    <footer>
      <button class="primary large" on.click={game.start_over()}>"Hunt on a new tree"</button>
      <Invite setup={season.setup}/>
    </footer>
  </article>
}
