// Steps that the page's tests share. They all play tree number 7.
import test_tabs { BrowserTab, TestColor, css, open_tab }
import ./rules/layout { Frame, Spot }
import ./rules/season { Season, Setup }

pub const setup = Setup { wood: :oak, frame: :wide, seed: 7 }

pub fn open_game() -> BrowserTab { open_tab("/?tree=7") }

fn on_screen(tab: BrowserTab, spot: Spot, frame: Frame) -> (F64, F64) {
  scale = tab.bounding_box(css("#trunk")).width / F64(frame.width)
  (F64(spot.x) * scale, F64(spot.y) * scale)
}

pub fn peck(tab: BrowserTab, spot: Spot, frame: Frame = :wide) {
  (x, y) = on_screen(tab, spot, frame)
  tab.point_at(css("#trunk"), x, y)
  tab.pointer_down()
  tab.pointer_up()
}

pub fn color_at(tab: BrowserTab, spot: Spot) -> TestColor {
  (x, y) = on_screen(tab, spot, :wide)
  tab.color_at(css("#trunk"), x, y)
}

// No larva can reach this far into the margin.
pub const bare_bark = Spot { x: 20, y: 20 }
