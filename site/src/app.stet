import notices { Notices }
import widgets/dialog
import widgets/shortcuts
import ./game
import ./outings
import ./report/report { Report }
import ./rules/hunt { Hunt }
import ./saved
import ./shelf
import ./sound
import ./viewport
import ./views/cover { ZoomNotice }
import ./views/double_press
import ./views/hud { Hud }
import ./views/review { Review }
import ./views/stage { Stage }
import ./views/title { Title }

// Nothing goes around `saved.try_to_keep`, which looks at what a save would replace, except to put
// back a save that a crash took.
claim never uses Storage.set except [
  saved.try_to_keep,
  shelf.undo_crash,
  outings.next,
  sound.Switch,
]

// A new season gets to replace one that has hunts only if the player said so, of that very season.
claim before saved.allow_replacing(seen) {
  seen.records.is_empty()
    or (game.agrees_to_replace(seen) returned true and dialog.confirm returned true)
}

// The other two ways to get that right are each kept to their own buttons.
claim never uses saved.take_up except [game.continue_saved, game.see_saved_report]
claim never uses saved.keep_instead_of except [Review]

// A free peck makes no sound.
claim before sound.knock() { Hunt.peck returned :wrong(_) }
claim before sound.chirp(_) { Hunt.peck returned :caught(_) }

type Shortcut = pause | resume

var listener = shortcuts.Listener()

live pause_key: Shortcut = if game.phase == :paused { :resume } else { :pause }

live commands = [
  shortcuts.Command { id: @pause_key, label: "Pause or go on", keys: "p" },
  shortcuts.Command { id: @pause_key, label: "Pause or go on", keys: "escape" },
]

fn run_shortcut(event: KeyEvent) {
  if event.repeat { return }
  shortcut = @listener.press(event, @commands) else return
  match shortcut {
    :pause => game.pause()
    :resume => game.resume()
  }
}

// On a phone, the screen before may have been scrolled.
task show_top {
  restart on game.phase

  Window.scroll_to("top")
}

view Page() {
  <main id="top" class="dark" on.keydown={run_shortcut(event)} on.mount={double_press.guard()}>
    if game.phase is :report(_) {
      <Report season={game.season.at_latest_rematch()}/>
    } else {
      <Field/>
    }
    <dialog.ConfirmDialog/>
  </main>
}

view Field() {
  <div class="field phase-{game.phase.name}">
    <section class="panel">
      // Left to itself, a notice would lie at the foot of the window, over the larvae.
      <Notices class="notices"/>
      <Notices status class="notices"/>
      match game.phase {
        :title => <Title/>
        :review => <Review/>
        else => <Hud/>
      }
    </section>
    <Stage/>
    if game.phase == :paused and viewport.is_zoomed { <ZoomNotice/> }
  </div>
}
