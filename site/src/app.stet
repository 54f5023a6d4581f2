import browser
import ./paint/backdrop
import ./rules/trunk { Trunk }

fn show(canvas: HTMLCanvasElement) {
  pen = canvas.get_context("2d") else return
  pen.draw_image(backdrop.paint(Trunk(:oak, :wide, 1)), 0, 0, 880, 780)
}

view Page() {
  <main><canvas width="880" height="780" on.mount={show(element)}></canvas></main>
}
