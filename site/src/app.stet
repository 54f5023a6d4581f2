import ./game
import ./views/hud { Hud }
import ./views/review { Review }
import ./views/stage { Stage }
import ./views/title { Title }

view Page() {
  <main class="dark">
    <div class="field phase-{game.phase.name}">
      <section class="panel">
        match game.phase {
          :title => <Title/>
          :review => <Review/>
          else => <Hud/>
        }
      </section>
      <Stage/>
    </div>
  </main>
}
