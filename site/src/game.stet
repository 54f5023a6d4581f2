// The state of the game, and all that can change it.
import router
import ./rules/hunt { Hunt, Outcome }
import ./rules/layout { Frame, Spot }
import ./rules/season { Scene, Season, Setup }
import ./rules/trunk { Wood }

pub data Peck { key number: Int, point: Spot, outcome: Outcome }

pub var season = Season(first_setup())
pub var scene = practice_scene(@season.setup)
pub var hunt = Hunt(@scene.layout)

// The last few pecks, whose marks may still be fading.
pub var pecks: List<Peck> = []
const most_pecks_shown = 6

// A link can name a tree, so that two people can breed from the same founders.
fn first_setup() -> Setup {
  wood = Wood.from_name(router.query("wood") else "") else :oak
  Setup { wood, frame: frame_for_window(), seed: linked_seed() else fresh_seed() }
}

fn linked_seed() -> u32? { u32.of(try router.query("tree")?.to_int()) }

fn fresh_seed() -> u32 { u32(Random.below(1_000_000)) }

fn frame_for_window() -> Frame {
  (width, height) = Window.size()
  if width < height { :tall } else { :wide }
}

// Practice is on another tree, so that it gives nothing away.
fn practice_scene(setup: Setup) -> Scene { Season(Setup { ..setup, seed: ~setup.seed }).scene(0) }

pub fn choose_wood(wood: Wood) {
  @season = Season(Setup { ..@season.setup, wood })
  show(practice_scene(@season.setup))
}

fn show(take next: Scene) {
  @hunt = Hunt(next.layout)
  @scene = next
  @pecks = []
}

pub fn peck(point: Spot) {
  outcome = @hunt.peck(point)
  if outcome == :ignored { return }
  @pecks.push(Peck { number: (@pecks.last()?.number else 0) + 1, point, outcome })
  if @pecks.size > most_pecks_shown { _ = @pecks.remove(0) }
  if @hunt.is_over() { @hunt = Hunt(@scene.layout) }
}
