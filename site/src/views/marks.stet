// What a peck leaves behind for a moment.
import ../game { Peck }
import ./portrait { Portrait }

pub view Marks() {
  for peck in game.pecks { <PeckMark peck={peck}/> }
}

view PeckMark(peck: Peck) {
  live frame = game.scene.trunk.frame
  live at = if peck.outcome is :caught(larva) { game.scene.layout.spots[larva] } else { peck.point }

  <div
    class="mark"
    aria-hidden="true"
    style.left="{F64(@at.x) * 100.0 / F64(@frame.width)}%"
    style.top="{F64(@at.y) * 100.0 / F64(@frame.height)}%"
  >
    if peck.outcome is :caught(larva) {
      <div class="morsel"><Portrait larva={game.scene.brood[larva]}/></div>
    } else if peck.outcome is :wrong(cost) {
      <span class="dent"></span>
      <b class="cost">"−{cost / 1000} s"</b>
    }
    <svg class="beak" viewBox="0 0 120 120">
      <path fill="#2b2620" d="M0 120 Q34 62 78 22 L94 42 Q50 84 0 120Z"/>
      <path fill="#57503f" d="M0 120 Q44 74 88 34 L102 52 Q54 92 0 120Z"/>
      <circle cx="118" cy="4" r="52" fill="#66809b"/>
      <path fill="#f0e0c4" d="M92 49 A52 52 0 0 0 169 -4 Q130 30 92 49Z"/>
      <path
        d="M82 34 Q116 4 160 -22"
        stroke="#15130f"
        stroke-width="12"
        stroke-linecap="round"
        fill="none"
      />
      <circle cx="108" cy="13" r="8" fill="#050403"/>
      <circle cx="106" cy="10" r="2.2" fill="#fff"/>
    </svg>
  </div>
}
