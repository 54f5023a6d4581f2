// One larva by itself, as wide as the element that it's in.
import browser
import ../paint/colors
import ../paint/insect
import ../rules/layout { reach }
import ../rules/season { Larva }
import ../rules/trunk { Wood }

pub view Portrait(larva: Larva, pixels: Int = 144) {
  <canvas
    class="portrait"
    key={larva}
    width={pixels}
    height={pixels}
    aria-hidden="true"
    on.mount={keep_painted(element, larva)}
  ></canvas>
}

// The browser wipes every canvas when it resets its graphics.
fn keep_painted(canvas: HTMLCanvasElement, larva: Larva) {
  paint(canvas, larva)
  canvas.on_contextrestored(_ => paint(canvas, larva))
}

fn paint(canvas: HTMLCanvasElement, larva: Larva) {
  pen = canvas.get_context("2d") else return
  scale = F64(canvas.width) / F64(2 * reach)
  pen.save()
  pen.scale(scale, scale)
  pen.translate(reach, reach)
  insect.draw(pen, larva)
  pen.restore()
}

// A larva on the color of the ground that it rests on.
pub view Cameo(larva: Larva, wood: Wood, pixels: Int = 144) {
  live ground = colors.of_ground(wood, larva.disguise.place)

  <span
    class="cameo"
    style.background-color="hsl({@ground.hue} {@ground.saturation}% {@ground.lightness}%)"
  >
    <Portrait larva={larva} pixels={pixels}/>
  </span>
}
