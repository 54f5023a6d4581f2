// The window's shape, and whether all of the page can be seen. If it can't, the hunt is paused.
import browser
import ./game
import ./rules/layout { Frame }

// The shape of trunk that suits the window as it is now.
pub fn best_frame() -> Frame {
  (width, height) = Window.size()
  if width < height { :tall } else { :wide }
}

// Whether a pinch has pushed part of the page off the screen.
pub var is_zoomed = false

pub fn is_in_full_view() -> Bool { Window.is_visible() and not @is_zoomed }

task pause_when_hidden {
  loop {
    await Window.wait_for(["visibilitychange"])
    if not Window.is_visible() { game.pause() }
  }
}

task pause_when_zoomed {
  on_screen = window.visual_viewport else return
  loop {
    // One of these widths is rounded, and the other isn't.
    @is_zoomed = on_screen.width + 2.0 < F64(document.document_element.client_width)
    if @is_zoomed { game.pause() }
    _ = await on_screen.next_resize()
  }
}
