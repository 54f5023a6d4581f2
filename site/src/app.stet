import ./views/stage { Stage }
import ./views/title { Title }

view Page() {
  <main class="dark">
    <div class="field">
      <section class="panel"><Title/></section>
      <Stage/>
    </div>
  </main>
}
