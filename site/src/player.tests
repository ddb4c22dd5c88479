// What a player does, for the page tests to share.
import test_tabs { BrowserTab, css, open_tab, wait }

// Points at a height of the stage, given as a pitch.
pub fn point(tab: BrowserTab, pitch: Int, across: Int = 500) {
  tab.point_at(css("#stage"), F64(across), F64(1520 - pitch))
}

// The pitch at which the middle of each match is drawn, to the nearest half step.
pub fn heights(tab: BrowserTab, selector: Str) -> List<Int> {
  stage = tab.bounding_box(css("#stage"))
  tab.bounding_boxes(css(selector)).map(box => {
    share = (box.y + box.height / 2.0 - stage.y) / stage.height
    ((1520.0 - share * 1640.0) / 50.0).round().to_int_clamped(-99, 99) * 50
  })
}

pub fn readout(tab: BrowserTab) -> Text { tab.texts(css(".readout")).join("") }

pub fn is_sounding(tab: BrowserTab) -> Bool { tab.count(css(".singer .halo")) == 1 }

// Presses on the first pitch, holds each for a while, and keeps the button down.
pub fn trace(tab: BrowserTab, pitches: [Int]) {
  for index, pitch in pitches {
    point(tab, pitch, across: 100 + 80 * index)
    if index == 0 { tab.pointer_down() }
    wait(300ms)
  }
}

pub fn sing(tab: BrowserTab, pitches: [Int]) {
  trace(tab, pitches)
  tab.pointer_up()
}

// The pitches of the call, as they're written on the stage.
pub fn call_pitches(tab: BrowserTab) -> List<Int> {
  names = "G3 A3 B3 C4 D4 E4 F4 G4 A4 B4 C5 D5 E5 F5 G5".words().list()
  tab.texts(css(".note"))
    .map(note => 100 * (names.find_where(name => note.contains(name)) else panic("no tone")))
}

pub fn chosen_keys(tab: BrowserTab) -> Text {
  tab.texts(css(".keys [aria-pressed=true] span:not(:empty)")).join(" ")
}

// A song's times don't depend on the frames, so a few will do.
pub fn open_fair() -> BrowserTab {
  tab = open_tab("/")
  tab.set_frame_rate(4)
  tab.click(css("[role=tab]", showing: "Village fair"))
  tab
}

// Picks a song or a pace.
pub fn pick(tab: BrowserTab, title: Str) { tab.click(css(".choices button", showing: title)) }
