// The family tree, in which any larva can be picked to see its line of descent.
import ../rules/layout { brood_size }
import ../rules/pedigree { Member }
import ../rules/season { Season }
import ../views/portrait { Cameo }
import ../wording
import ./specimen { Specimen }

pub view Family(season: Season) {
  var picked = pedigree.champion(season)
  live rows = pedigree.rows(season)
  live line = pedigree.lineage(season, @picked)
  live families = pedigree.surviving_families(season)

  <section class="chapter">
    <header>
      <h2>"The family tree"</h2>
      <p class="muted">
        "Generation {season.broods.size} descends from {@families} of the {brood_size} founders. "
        "A gold ring marks each larva that you missed. Pick one to follow its line."
      </p>
    </header>
    <div class="family">
      <div class="tree" role="radiogroup" aria-label="Family tree">
        <Branches season={season} rows={@rows} line={@line}/>
        for generation, row in @rows key generation {
          <div class="generation">
            <span class="numeral" aria-hidden="true">{generation + 1}</span>
            for number in row {
              member = Member { generation, number }
              <Node
                season={season}
                member={member}
                is_in_line={@line.has(member)}
                is_picked={member == @picked}
                on.pick={@picked = member}
              />
            }
          </div>
        }
      </div>
      <div id="picked" class="picked"><Specimen season={season} line={@line}/></div>
    </div>
  </section>
}

view Node(season: Season, member: Member, is_in_line: Bool, is_picked: Bool, on.pick) {
  live record = season.record_of(member.generation)
  live name = "{wording.generation_name(member.generation)}, larva {member.number + 1}"
  live id: HtmlName = "larva-{member.generation}-{member.number}"

  // Coming back to the larva that's already picked is no change, but it still has to be shown.
  fn pick() {
    on.pick()
    bring_on_screen(@id)
  }

  <label id={@id} class.ringed={@record.is_missed(member.number)} class.in-line={is_in_line}>
    <input
      type="radio"
      name="larva"
      aria-label={@name}
      checked={is_picked}
      on.change={pick()}
      on.click={pick()}
      on.keyup={if event.key is "Tab" | " " { pick() }}
    />
    <Cameo larva={season.broods[member.generation][member.number]} wood={season.setup.wood}/>
  </label>
}

// The close-up sticks to the window, but only while enough of the tree is in it.
action bring_on_screen(node: HtmlName) {
  restart if running

  await next_draw()
  Window.scroll_into_view(node)
  Window.scroll_into_view("picked")
}

// In this drawing, each larva has a square that's two units wide.
view Branches(season: Season, rows: List<List<Int>>, line: List<Member>) {
  <svg viewBox="0 0 {2 * brood_size} {2 * rows.size}" preserveAspectRatio="none" aria-hidden="true">
    for generation in 1..rows.size {
      for column, number in rows[generation] key number {
        parent = season.broods[generation][number].parent else continue
        parent_column = rows[generation - 1].find(parent) else continue
        (from, to, y) = (2 * parent_column + 1, 2 * column + 1, 2 * generation)
        <path
          class.in-line={line.has(Member { generation, number })}
          d="M{from} {y - 1} v0.5 C{from} {y} {to} {y} {to} {y}.5 v0.5"
        />
      }
    }
  </svg>
}
