import ./game
import ./report/report { Report }
import ./views/hud { Hud }
import ./views/review { Review }
import ./views/stage { Stage }
import ./views/title { Title }

// On a phone, the screen before may have been scrolled.
task show_top {
  restart on game.phase

  Window.scroll_to("top")
}

view Page() {
  <main id="top" class="dark">
    if game.phase == :report { <Report season={game.season}/> } else { <Field/> }
  </main>
}

view Field() {
  <div class="field phase-{game.phase.name}">
    <section class="panel">
      match game.phase {
        :title => <Title/>
        :review => <Review/>
        else => <Hud/>
      }
    </section>
    <Stage/>
  </div>
}
