// Steps that the page's tests share. They all play tree number 7.
import json
import test_tabs { BoundingBox, BrowserTab, TestColor, becomes_true, css, open_blank_tab, wait }
import ./paint/colors
import ./rules/diary { Diary }
import ./rules/hunt { Time }
import ./rules/layout { Frame, Spot }
import ./rules/season { Larva, Record, Season, Setup }

pub const setup = Setup { wood: :oak, frame: :wide, seed: 7 }

pub data Device { width: Int = 1280, height: Int = 800, has_touch: Bool = false }

pub fn phone(width: Int = 360, height: Int = 700) -> Device {
  Device { width, height, has_touch: true }
}

// Opens the game in a new tab. First it saves `diary`, or else `raw_save`, if either is given.
pub fn open_game(
  device: Device = Device {},
  diary: Diary? = none,
  raw_save: Text? = none,
  address: Str = "/?wood=oak&tree=7",
  browser: Str = "tab",
) -> BrowserTab {
  tab = open_blank_tab(browser: browser)
  if device.has_touch { tab.add_touch_screen() }
  tab.resize(device.width, device.height)
  save = if diary is some(held) { some(json.encode(held)) } else { raw_save }
  if save is not none { tab.store(:local, "season", save) }

  // A wait has to run every frame, so fewer make a test quicker. At this rate, each frame is also
  // just the tenth of a second that the clock shows. The tab keeps it through a reload.
  tab.set_frame_rate(10)
  tab.visit(address)
  tab
}

// The address names no tree, so all that the report shows has come from the save.
pub fn open_report(diary: Diary) -> BrowserTab {
  tab = open_game(diary: diary, address: "/")
  tab.click("See your last family tree")
  tab
}

// Presses the button that leads to a hunt, and waits for its clock to start.
pub fn start_hunt(tab: BrowserTab, button: Str = "Start hunting") {
  tab.click(button)
  expect becomes_true(3s, () => tab.is_enabled("Pause"))
  expect becomes_true(1s, () => time_left(tab) != "30.0 s")
}

pub fn time_left(tab: BrowserTab) -> Text { tab.texts(css("[role=timer]"))[0] }

pub const founders: List<Larva> = Season(setup).broods[0]
pub const first_spots: List<Spot> = Season(setup).scene(0).layout.spots

pub fn on_screen(tab: BrowserTab, spot: Spot, frame: Frame) -> (F64, F64) {
  scale = tab.bounding_box(css("#trunk")).width / F64(frame.width)
  (F64(spot.x) * scale, F64(spot.y) * scale)
}

pub fn peck(tab: BrowserTab, spot: Spot, frame: Frame = :wide) {
  (x, y) = on_screen(tab, spot, frame)
  tab.point_at(css("#trunk"), x, y)
  tab.pointer_down()
  tab.pointer_up()
}

pub fn tap(tab: BrowserTab, spot: Spot, frame: Frame) {
  (x, y) = on_screen(tab, spot, frame)
  tab.finger_down(css("#trunk"), x, y)
  tab.finger_up()
}

pub fn color_at(tab: BrowserTab, spot: Spot) -> TestColor {
  (x, y) = on_screen(tab, spot, :wide)
  tab.color_at(css("#trunk"), x, y)
}

// The shape of the trunk on the screen, if it has either.
pub fn trunk_shape(tab: BrowserTab) -> Frame? {
  box = tab.bounding_box(css("#trunk"))
  ratio = box.width / box.height
  if ratio.is_near(880.0 / 780.0, 0.01) { return :wide }
  if ratio.is_near(560.0 / 860.0, 0.01) { return :tall }
  none
}

// Whether the whole box is in a window of this size. `slack` allows for a fraction of a pixel.
pub fn fits(box: BoundingBox, width: Int, height: Int, slack: F64 = 0.5) -> Bool {
  box.x >= 0.0
    and box.y >= 0.0
    and box.x + box.width <= F64(width) + slack
    and box.y + box.height <= F64(height) + slack
}

// No larva can reach this far into the margin.
pub const bare_bark = Spot { x: 20, y: 20 }
pub const other_bare_bark = Spot { x: 20, y: 60 }

// Pecks these larvae, one each `pace`, gives up on any others, and waits for the review. The clock
// has run for a tenth of a second already.
pub fn catch_only(
  tab: BrowserTab,
  spots: [Spot],
  larvae: [Int],
  pace: Duration,
  frame: Frame = :wide,
) {
  for turn, larva in larvae {
    wait(if turn == 0 { pace - 100ms } else { pace })
    peck(tab, spots[larva], frame: frame)
  }

  if larvae.size < spots.size { tab.click("Give up") }
  wait(1s)
}

// A finished season in which, each round, larva 11 is missed and the others fall in order. They
// take a second each, except in the last generation and the rematch.
pub fn steady_season(last_pace: Int = 2000, rematch_pace: Int = 500) -> Season {
  var season = Season(setup)
  for round, pace in [1000, 1000, 1000, 1000, 1000, last_pace, rematch_pace] {
    survival: List<Time> = List.filled_by(12, i => if i == 11 { 30_000 } else { pace * (i + 1) })
    season.add(Record { survival, wrong_pecks: round })
  }

  season
}

// The first hunts of the steady season, as the page saved them before it saved a trunk's shape.
pub fn shapeless_diary(hunts: Int) -> Diary {
  Diary { seed: setup.seed, records: steady_season().records[..hunts] }
}

// A save in which every hunt went as the steady season's first did.
pub fn same_hunts(hunts: Int, frame: Frame?) -> Diary {
  Diary { frame, seed: setup.seed, records: List.filled(hunts, steady_season().records[0]) }
}

pub fn lasting(survival: List<Time>) -> Record { Record { survival, wrong_pecks: 0 } }

// The first hunts of a season of all 17, saved with the wide trunk. Its first six are the steady
// season's. Generations 6, 10 and 14 average 13.5, 24 and 21 seconds, and their rematches 5.25, 6
// and 20.
pub fn wide_diary(hunts: Int) -> Diary {
  steady = steady_season().records
  tenth = [15, 30, 16, 18, 30, 30, 20, 22, 30, 23, 24, 30]
  fourteenth = [20, 20, 20, 25, 20, 20, 20, 27, 20, 20, 20, 20]
  records = steady[..6].list()
    + [lasting(List.filled_by(12, i => if i == 0 { 30_000 } else { 500 * (12 - i) }))]
    + [1100, 1200, 1300].map(pace => lasting(List.filled_by(12, i => pace * (12 - i))))
    + [lasting(tenth.map(it => 1000 * it)), lasting(List.filled(12, 6000))]
    + [1400, 1500, 1600].map(pace => lasting(List.filled_by(12, i => pace * (1 + i * 5 % 12))))
    + [lasting(fourteenth.map(it => 1000 * it)), lasting(List.filled(12, 20_000))]
  Diary { frame: :wide, seed: setup.seed, records: records[..hunts] }
}

pub fn wide_season(hunts: Int) -> Season { wide_diary(hunts).season(:wide, 0) }

// What the browser really holds, whatever the page believes.
pub fn kept(tab: BrowserTab) -> Diary { json.decode<Diary>(tab.stored(:local, "season") else "") }

// Plays a hunt in which nothing is caught, as far as its review.
pub fn give_up_on(tab: BrowserTab, button: Str) {
  start_hunt(tab, button)
  tab.click("Give up")
  wait(1s)
}

// Whether a pixel could be part of this larva's scrap, or of its darker and lighter specks. The
// trunk's shade changes its brightness, so only the shares of red and green are compared.
pub fn is_scrap_of(pixel: TestColor, larva: Larva) -> Bool {
  [-12.0, -8.0, -4.0, 0.0, 4.0, 8.0].any(speck => {
    scrap = colors.of_scrap(larva.disguise).lighter(speck).rgb()
    (seen, expected) = (F64(pixel.r + pixel.g + pixel.b), scrap.red + scrap.green + scrap.blue)
    (F64(pixel.r) / seen).is_near(scrap.red / expected, 0.025)
      and (F64(pixel.g) / seen).is_near(scrap.green / expected, 0.025)
  })
}

// Whether the portrait inside an element is of this larva.
pub fn portrays(tab: BrowserTab, selector: Str, larva: Larva) -> Bool {
  canvas = css("{selector} canvas")
  middle = tab.bounding_box(canvas).width / 2.0
  is_scrap_of(tab.color_at(canvas, middle, middle), larva)
}
