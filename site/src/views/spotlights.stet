// After a hunt, the whole stage dims except around the larvae that were missed.
import ../game
import ../rules/layout { reach }
import ../wording

const radius = reach + 8

pub view Spotlights() {
  live frame = game.scene.trunk.frame
  live spots = game.scene.layout.spots

  <svg viewBox="0 0 {@frame.width} {@frame.height}" aria-hidden="true">
    <mask id="spotlights">
      <rect x="-200%" y="-200%" width="500%" height="500%" fill="white"/>
      for larva, spot in @spots key larva {
        if game.play.hunt().is_hiding(larva) { <circle cx={spot.x} cy={spot.y} r={radius}/> }
      }
    </mask>
    <rect class="dusk" x="-200%" y="-200%" width="500%" height="500%" mask="url(#spotlights)"/>
    for larva, spot in @spots key larva {
      if game.play.hunt().is_hiding(larva) {
        <circle class="missed" cx={spot.x} cy={spot.y} r={radius}/>
      } else {
        <text x={spot.x} y={spot.y}>{wording.seconds(game.play.hunt().survival[larva])}</text>
      }
    }
  </svg>
}
