// What a player does and sees, for the page tests to share.
import test_tabs { BoundingBox, BrowserTab, css, open_tab, wait }
import ./keyboard { effort_key, vowel_key }
import ./pace { LineIndex, Pace }
import ./scale { Pitch }
import ./songs { Song }

// The stage's drawing has a unit of height for each of pitch, from G3 at 0 to G5 at 1400, and 120
// to spare at each end. These figures aren't taken from layout.stet, since they check it.
const pitch_at_top = 1520
pub const drawing_height = 1640.0

// How far down the stage's drawing a pitch is.
pub fn down_to(pitch: Int) -> F64 { F64(pitch_at_top - pitch) }

// The pitch that's drawn this far down the window, to the nearest multiple of `unit`.
pub fn pitch_drawn_at(stage: BoundingBox, y: F64, unit: Int) -> Int {
  pitch = F64(pitch_at_top) - (y - stage.y) / stage.height * drawing_height
  (pitch / F64(unit)).round().to_int_clamped(-999, 999) * unit
}

// Points at a height of the stage, given as a pitch.
pub fn point(tab: BrowserTab, pitch: Int, across: Int = 500) {
  tab.point_at(css("#stage"), F64(across), down_to(pitch))
}

// The pitch at which the middle of each match is drawn, to the nearest half step.
pub fn heights(tab: BrowserTab, selector: Str) -> List<Int> {
  stage = tab.bounding_box(css("#stage"))
  tab.bounding_boxes(css(selector)).map(box => pitch_drawn_at(stage, box.y + box.height / 2.0, 50))
}

pub fn readout(tab: BrowserTab) -> Text { tab.texts(css(".readout")).join("") }

pub fn is_sounding(tab: BrowserTab) -> Bool { tab.count(css(".singer .halo")) == 1 }

pub fn is_resi_singing(tab: BrowserTab) -> Bool {
  is_sounding(tab) and tab.count(css(".teacher")) == 1
}

pub fn speech(tab: BrowserTab) -> Text { tab.texts(css(".speech")).join("") }

pub fn notes(tab: BrowserTab) -> List<Text> { tab.texts(css(".note")) }

pub fn report(tab: BrowserTab) -> List<Text> { tab.texts(css(".report p")) }

pub fn total(tab: BrowserTab) -> List<Text> { tab.texts(css(".total")) }

const usual_holds: List<Duration> = [300ms]

// Presses on the first pitch, jumps to each of the others, and keeps the button down. `holds` has
// a time for each note, or one for them all. A note's vowel is given by its key.
pub fn trace(
  tab: BrowserTab,
  pitches: [Int],
  holds: [Duration] = usual_holds,
  vowel_keys: Str = "",
) {
  for index, pitch in pitches {
    point(tab, pitch, across: 100 + 80 * index)
    if index < vowel_keys.size { tab.press(vowel_keys[index..index + 1]) }
    if index == 0 { tab.pointer_down() }
    wait(holds[index % holds.size])
  }
}

// Traces the pitches, and lets go.
pub fn sing(
  tab: BrowserTab,
  pitches: [Int],
  holds: [Duration] = usual_holds,
  vowel_keys: Str = "",
) {
  trace(tab, pitches, holds: holds, vowel_keys: vowel_keys)
  tab.pointer_up()
}

// The pitches of the call, as they're written on the stage.
pub fn call_pitches(tab: BrowserTab) -> List<Int> {
  names = "G3 A3 B3 C4 D4 E4 F4 G4 A4 B4 C5 D5 E5 F5 G5".words().list()
  notes(tab)
    .map(note => 100 * (names.find_where(name => note.contains(name)) else panic("no tone")))
}

pub fn chosen_keys(tab: BrowserTab) -> Text {
  tab.texts(css(".keys [aria-pressed=true] span:not(:empty)")).join(" ")
}

// Fewer frames make for a quicker test.
pub fn open_page(frame_rate: Int = 20) -> BrowserTab {
  tab = open_tab("/")
  tab.set_frame_rate(frame_rate)
  tab
}

pub fn switch_to(tab: BrowserTab, place: Str) { tab.click(css("[role=tab]", showing: place)) }

// A song's times don't depend on the frames, so a few will do.
pub fn open_fair() -> BrowserTab {
  tab = open_page(frame_rate: 4)
  switch_to(tab, "Village fair")
  tab
}

// Picks a song or a pace.
pub fn pick(tab: BrowserTab, title: Str) { tab.click(css(".choices button", showing: title)) }

// A player who has started a song, and knows the time since the band's first beat.
pub data Soloist { tab: BrowserTab, song: Song, pace: Pace, ms: Int = -250 }

pub fn start_song(tab: BrowserTab, song: Song = :cowbells, pace: Pace = :walk) -> Soloist {
  pick(tab, song.title)
  pick(tab, pace.title)
  tab.click("Start")
  Soloist { tab, song, pace }
}

pub fn Soloist.wait_until(edit self, ms: Int) {
  expect ms >= @ms
  wait(Duration.from_ms(ms - @ms))
  @ms = ms
}

// Jumps to a pitch at this time. The move also brings the page up to date, between two frames.
pub fn Soloist.jump(edit self, ms: Int, pitch: Int) {
  @wait_until(ms)
  point(@tab, pitch, across: 100 + ms.floor_mod(797))
}

pub fn Soloist.press(edit self, ms: Int, pitch: Int = 300) {
  @jump(ms, pitch)
  @tab.pointer_down()
}

pub fn Soloist.let_go(edit self, ms: Int) {
  @wait_until(ms)
  @tab.pointer_up()
}

// Jumps to each pitch at the time beside it.
pub fn Soloist.jump_through(edit self, jumps: [(Pitch, Int)]) {
  for (pitch, ms) in jumps { @jump(ms, pitch) }
}

// Presses for a line's first note, takes each of them this late, and keeps the button down.
pub fn Soloist.trace_line(edit self, index: LineIndex, late_ms: Int = 0) {
  line = @song.line(index)
  var beat = 15 + 24 * index
  for at, syllable in line.call.syllables {
    @jump(beat * @pace.beat_ms + late_ms, syllable.pose.pitch)
    if at == 0 {
      @tab.pointer_down()
    } else {
      if line.call.new_vowel(at) is some(vowel) { @tab.press(vowel_key(vowel)) }
      if line.call.new_effort(at) is some(effort) { @tab.press(effort_key(effort)) }
    }

    beat += line.beats[at]
  }
}

pub fn Soloist.sing_line(edit self, index: LineIndex, late_ms: Int = 0) {
  @trace_line(index, late_ms: late_ms)
  @let_go((24 + 24 * index) * @pace.beat_ms)
}

// The stars on each song and then on each pace.
pub fn stars_on_choices(tab: BrowserTab) -> List<Int> {
  ["Song", "Pace"].flat_map(
    group => [1, 2, 3].list()
      .map(nth => tab.count(css("[aria-label={group}] button:nth-child({nth}) .earned")))
  )
}

// The call as it's written on the stage, such as "yo C4, lo E4, ho C5".
pub fn written_call(tab: BrowserTab) -> Text {
  notes(tab).map(note => note.words().list()[..2].join(" ")).join(", ")
}

// Opens a lesson, and asks for new calls until it has this one.
pub fn find_call(tab: BrowserTab, lesson: Str, call: Str) {
  switch_to(tab, lesson)
  while written_call(tab) != call { tab.click("New call") }
}
