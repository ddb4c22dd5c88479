// What a player does, for the page tests to share.
import test_tabs { BrowserTab, css, open_tab, wait }
import ./keyboard { effort_key, vowel_key }
import ./pace { LineIndex, Pace }
import ./songs { Song }

// Points at a height of the stage, given as a pitch.
pub fn point(tab: BrowserTab, pitch: Int, across: Int = 500) {
  tab.point_at(css("#stage"), F64(across), F64(1520 - pitch))
}

// The pitch at which the middle of each match is drawn, to the nearest half step.
pub fn heights(tab: BrowserTab, selector: Str) -> List<Int> {
  stage = tab.bounding_box(css("#stage"))
  tab.bounding_boxes(css(selector)).map(box => {
    share = (box.y + box.height / 2.0 - stage.y) / stage.height
    ((1520.0 - share * 1640.0) / 50.0).round().to_int_clamped(-99, 99) * 50
  })
}

pub fn readout(tab: BrowserTab) -> Text { tab.texts(css(".readout")).join("") }

pub fn is_sounding(tab: BrowserTab) -> Bool { tab.count(css(".singer .halo")) == 1 }

// Presses on the first pitch, holds each for a while, and keeps the button down.
pub fn trace(tab: BrowserTab, pitches: [Int]) {
  for index, pitch in pitches {
    point(tab, pitch, across: 100 + 80 * index)
    if index == 0 { tab.pointer_down() }
    wait(300ms)
  }
}

pub fn sing(tab: BrowserTab, pitches: [Int]) {
  trace(tab, pitches)
  tab.pointer_up()
}

// The pitches of the call, as they're written on the stage.
pub fn call_pitches(tab: BrowserTab) -> List<Int> {
  names = "G3 A3 B3 C4 D4 E4 F4 G4 A4 B4 C5 D5 E5 F5 G5".words().list()
  tab.texts(css(".note"))
    .map(note => 100 * (names.find_where(name => note.contains(name)) else panic("no tone")))
}

pub fn chosen_keys(tab: BrowserTab) -> Text {
  tab.texts(css(".keys [aria-pressed=true] span:not(:empty)")).join(" ")
}

// A song's times don't depend on the frames, so a few will do.
pub fn open_fair() -> BrowserTab {
  tab = open_tab("/")
  tab.set_frame_rate(4)
  tab.click(css("[role=tab]", showing: "Village fair"))
  tab
}

// Picks a song or a pace.
pub fn pick(tab: BrowserTab, title: Str) { tab.click(css(".choices button", showing: title)) }

// A player who has started a song, and knows the time since the band's first beat.
pub data Soloist { tab: BrowserTab, song: Song, pace: Pace, ms: Int = -250 }

pub fn start_song(tab: BrowserTab, song: Song = :cowbells, pace: Pace = :walk) -> Soloist {
  pick(tab, song.title)
  pick(tab, pace.title)
  tab.click("Start")
  Soloist { tab, song, pace }
}

pub fn Soloist.wait_until(edit self, ms: Int) {
  expect ms >= @ms
  wait(Duration.from_ms(ms - @ms))
  @ms = ms
}

// Jumps to a pitch at this time. The move also brings the page up to date, between two frames.
pub fn Soloist.jump(edit self, ms: Int, pitch: Int) {
  @wait_until(ms)
  point(@tab, pitch, across: 100 + ms.floor_mod(797))
}

pub fn Soloist.press(edit self, ms: Int, pitch: Int = 300) {
  @jump(ms, pitch)
  @tab.pointer_down()
}

pub fn Soloist.let_go(edit self, ms: Int) {
  @wait_until(ms)
  @tab.pointer_up()
}

// Presses for a line's first note, takes each of them this late, and keeps the button down.
pub fn Soloist.trace_line(edit self, index: LineIndex, late_ms: Int = 0) {
  line = @song.line(index)
  var beat = 15 + 24 * index
  for at, syllable in line.call.syllables {
    @jump(beat * @pace.beat_ms + late_ms, syllable.pose.pitch)
    if at == 0 {
      @tab.pointer_down()
    } else {
      if line.call.new_vowel(at) is some(vowel) { @tab.press(vowel_key(vowel)) }
      if line.call.new_effort(at) is some(effort) { @tab.press(effort_key(effort)) }
    }

    beat += line.beats[at]
  }
}

pub fn Soloist.sing_line(edit self, index: LineIndex, late_ms: Int = 0) {
  @trace_line(index, late_ms: late_ms)
  @let_go((24 + 24 * index) * @pace.beat_ms)
}

// The stars on each song and then on each pace.
pub fn stars_on_choices(tab: BrowserTab) -> List<Int> {
  ["Song", "Pace"].flat_map(
    group => [1, 2, 3].list()
      .map(nth => tab.count(css("[aria-label={group}] button:nth-child({nth}) .earned")))
  )
}

// The call as it's written on the stage, such as "yo C4, lo E4, ho C5".
pub fn written_call(tab: BrowserTab) -> Text {
  tab.texts(css(".note")).map(note => note.words().list()[..2].join(" ")).join(", ")
}

// Opens a lesson, and asks for new calls until it has this one.
pub fn find_call(tab: BrowserTab, lesson: Str, call: Str) {
  tab.click(css("[role=tab]", showing: lesson))
  while written_call(tab) != call { tab.click("New call") }
}
