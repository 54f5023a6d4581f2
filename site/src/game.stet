// The state of the game, and all that can change it.
import widgets/dialog
import ./link
import ./outings
import ./rules/burst { double_click_time }
import ./rules/diary { Diary }
import ./rules/hunt { Hunt, Outcome, Time, time_limit }
import ./rules/layout { Spot }
import ./rules/practice { Practice }
import ./rules/rounds { Round }
import ./rules/season { Record, Scene, Season, Setup }
import ./rules/trunk { Wood }
import ./saved
import ./shelf
import ./sound
import ./trunk_picture
import ./viewport
import ./wording

pub data Peck { key number: Int, point: Spot, outcome: Outcome }

// A round goes from flying to hunting, which can be paused, and then to over and to review. A
// report holds the diary that it's about, since only that can tell if the season has a shape yet.
pub type Phase = title | flying | hunting | paused | over | review | report(Diary)

pub var phase = Phase.title
pub var round: Round = 0
pub var season = Season(first_setup())
pub var scene = practice_scene(@season.setup)

// What's played on the scene's trunk. It's practice until a season's first hunt replaces it.
pub type Play = practice(Practice) | season(Hunt)

pub var play = Play.practice(Practice(@scene.layout))

// This lends the hunt. A live value would copy and compare it in every frame.
pub fn Play.hunt(self) -> read Hunt {
  match self {
    :practice(practice) => practice.hunt
    :season(hunt) => hunt
  }
}

// The last few pecks, whose marks may still be fading.
pub var pecks: List<Peck> = []
const most_pecks_shown = 6

// The rules are proved of a hunt, a scene and a season. These say that the page holds three that
// belong together, so that the times it records are those of the larvae that it showed.
tested claim @play.hunt().layout == @scene.layout
tested claim if @phase == :title { @play is :practice(_) }

tested claim if @phase is :hunting | :paused | :over | :review {
  @play is :season(_)
    and @scene.brood == @season.broods[rounds.generation_in(@round)]
    and @scene.trunk.wood == @season.setup.wood
    and @scene.trunk.frame == @season.setup.frame
}

tested claim if @phase is :hunting | :paused {
  @season.next_round() == @round and not @play.hunt().is_over()
}

tested claim if @phase is :over | :review {
  @play.hunt().is_over()
    and @season.records.size == @round + 1
    and @season.records[@round] == Record.of(@play.hunt())
}

fn first_setup() -> Setup {
  Setup {
    wood: link.wood() else :oak,
    frame: viewport.best_frame(),
    seed: link.seed() else fresh_seed(),
  }
}

fn fresh_seed() -> u32 { u32(Random.below(1_000_000)) }

// Practice is on another tree, so that it gives nothing away.
fn practice_scene(setup: Setup) -> Scene { Season(Setup { ..setup, seed: ~setup.seed }).scene(0) }

pub fn choose_wood(wood: Wood) {
  @season = Season(Setup { ..@season.setup, wood })
  show_practice()
}

fn show_practice() {
  next = practice_scene(@season.setup)
  show(next, :practice(Practice(next.layout)))
}

fn show(take scene: Scene, take play: Play) {
  @scene = scene
  @play = play
  @pecks = []
}

pub action begin() {
  skip if running

  kept = shelf.newest()
  if not kept.records.is_empty() and not await agrees_to_replace(kept) { return }
  saved.allow_replacing(kept)

  // The window may have been turned since the page opened, so the frame is chosen again.
  @season = Season(Setup { ..@season.setup, frame: viewport.best_frame(), outing: outings.next() })
  fly_or_report()
}

fn agrees_to_replace(kept: Diary) -> Bool {
  await dialog.confirm(
    "Replace your saved season?",
    detail: "You have {wording.season_name(kept)}. "
      + "If you replace it, it’s lost when the new season’s first hunt ends.",
    accept: "Replace it",
    decline: "Keep it",
    is_destructive: true,
  )
}

pub fn continue_saved() {
  @season = saved.take_up().season(viewport.best_frame(), outings.next())
  fly_or_report()
}

pub fn see_saved_report() {
  kept = saved.take_up()
  @season = kept.season(viewport.best_frame(), outings.next())
  @phase = :report(kept)
}

pub fn leave_review() {
  if @phase == :review { fly_or_report() }
}

// This leads to the next hunt. After a rematch, that's of a generation that's bred now.
pub fn leave_report() {
  :report(diary) = @phase else return

  // A season with no shape takes the window's, which may have been turned since the report opened.
  if diary.frame is none {
    @season = diary.season(viewport.best_frame(), @season.setup.outing)
  }

  if @season.next_round() is none { @season.breed_on() }
  fly_or_report()
}

fn fly_or_report() {
  if @season.next_round() is some(next) {
    @round = next
    @phase = :flying
  } else {
    @phase = :report(Diary.of(@season))
  }
}

pub fn start_over() {
  @season = Season(Setup { ..@season.setup, frame: viewport.best_frame(), seed: fresh_seed() })
  show_practice()
  @phase = :title
}

// The trunk is covered while it's painted, so that painting takes none of the hunt's time.
task fly {
  run while @phase == :flying

  await sleep(250ms)
  next = @season.scene(@round)
  show(next, :season(Hunt(next.layout)))
  _ = await Window.next_frame()
  await sleep(750ms)

  // A hunt only runs while every larva can be seen.
  @phase = if viewport.is_in_full_view() { :hunting } else { :paused }
}

// If the device stalls, no more than this is charged for it.
const longest_frame = 250

task keep_time {
  run while @phase == :hunting and not trunk_picture.is_blank

  var last_frame = (await Window.next_frame()).round()
  loop {
    now = (await Window.next_frame()).round()
    pass_time((now - last_frame).to_int_clamped(0, longest_frame))
    last_frame = now
  }
}

fn pass_time(time: Time) {
  if edit @play is :season(hunt) { hunt.wait(time) }
  finish_if_over()
}

var last_practice_peck = Clock.monotonic()

// Nothing counts frames on the first screen, so a peck there catches up on the time since the last.
fn time_since_practice_peck() -> Size {
  (last, now) = (@last_practice_peck, Clock.monotonic())
  @last_practice_peck = now
  (now - last).ms()
}

pub fn peck(point: Spot) {
  if @phase is not (:title | :hunting) or trunk_picture.is_blank { return }
  outcome = match edit @play {
    :practice(practice) => practice.peck(time_since_practice_peck(), point)
    :season(hunt) => hunt.peck(point)
  }

  match outcome {
    :caught(_) => sound.chirp(@play.hunt().caught_count())
    :wrong(_) => sound.knock()
    :free => return
  }

  @pecks.push(Peck { number: (@pecks.last()?.number else 0) + 1, point, outcome })
  if @pecks.size > most_pecks_shown { _ = @pecks.remove(0) }
  finish_if_over()
}

// The larvae that are left count as missed.
pub fn give_up() {
  if @phase == :hunting { pass_time(time_limit) }
}

fn finish_if_over() {
  if @phase != :hunting or not @play.hunt().is_over() { return }
  @season.add(Record.of(@play.hunt()))
  saved.keep(@season)
  sound.call()
  @phase = :over
}

// No buttons appear for a moment, so that a late peck can't press one.
task catch_breath {
  run while @phase == :over

  await sleep(1s)
  @phase = :review
}

pub fn pause() {
  if @phase == :hunting { @phase = :paused }
}

// The second half of a double click does nothing, so the clock doesn't run while one can still
// come.
pub action resume() {
  skip if running

  await sleep(Duration.from_ms(double_click_time))
  if @phase == :paused and viewport.is_in_full_view() { @phase = :hunting }
}
