// How the page fits phones, touch screens and windows of all sizes.
import test_tabs { BoundingBox, BrowserTab, css, open_blank_tab, open_tab, wait }
import ./display { Sheet }
import ./helpers { exercises_of, sheets_of_calls, sheets_of_lines }
import ./lessons { Lesson }
import ./player {
  chosen_keys, down_to, drawing_height, find_call, is_sounding, readout, sing, start_song,
  switch_to, total,
}
import ./school { needs_the_top }

with test_tabs

const ask_for_tap = "Tap once for sound"

fn open_phone(width: Int, height: Int) -> BrowserTab {
  tab = open_blank_tab()
  tab.add_touch_screen()
  tab.resize(width, height)
  tab.visit("/")
  tab
}

// Where all the notes of these sheets would be drawn.
fn places_of_notes(tab: BrowserTab, sheets: [Sheet]) -> List<BoundingBox> {
  stage = tab.bounding_box(css("#stage"))
  height = tab.bounding_boxes(css(".note"))[0].height
  var places = List<BoundingBox>()
  for sheet in sheets {
    for index, span in sheet.spans {
      pitch = sheet.call.syllables[index].pose.pitch
      places.push(BoundingBox {
        x: stage.x + stage.width * F64(span.from) / 1000.0,
        y: stage.y + stage.height * down_to(pitch) / drawing_height - height / 2.0,
        width: stage.width * F64(span.to - span.from) / 1000.0,
        height,
      })
    }
  }

  places
}

test "a computer with only a mouse and keys is never asked for a tap" {
  tab = open_blank_tab()
  tab.resize(1280, 800)
  tab.visit("/")
  expect tab.is_visible("Listen") and not tab.is_visible(ask_for_tap)
  tab.press("escape")
  expect not tab.is_visible(ask_for_tap)
}

test "a finger sings through the request for a tap" {
  tab = open_phone(390, 844)
  expect tab.is_visible(ask_for_tap)
  (stage, words) = (tab.bounding_box(css("#stage")), tab.bounding_box(css(".notice")))
  across = (words.x + words.width / 2.0 - stage.x) / stage.width
  down = (words.y + words.height / 2.0 - stage.y) / stage.height
  tab.finger_down(css("#stage"), 1000.0 * across, drawing_height * down)
  expect is_sounding(tab) and tab.is_visible(ask_for_tap)
}

test "the request for a tap lies on the mountain, clear of every note of every call" {
  (width, height) = each((320, 568), (390, 844), (640, 340), (844, 390), (1280, 800))
  tab = open_phone(width, height)
  expect tab.is_visible(ask_for_tap)
  (stage, words) = (tab.bounding_box(css("#stage")), tab.bounding_box(css(".notice")))
  expect stage.x <= words.x and words.x + words.width <= stage.x + stage.width
  expect stage.y <= words.y and words.y + words.height <= stage.y + stage.height

  for note in places_of_notes(tab, sheets_of_calls() + sheets_of_lines()) {
    expect not note.overlaps(words)
  }
}

fn is_within(box: BoundingBox, width: Int, height: Int) -> Bool {
  0.0 <= box.x
    and box.x + box.width <= F64(width)
    and 0.0 <= box.y
    and box.y + box.height <= F64(height)
}

// The mountain, its tones and the eight buttons are all in the window, and large enough to use.
fn expect_playable(tab: BrowserTab, width: Int, height: Int) {
  stage = tab.bounding_box(css("#stage"))
  expect is_within(stage, width, height) and stage.height >= 240.0
  tones = tab.bounding_boxes(css(".tone span"))
  expect tones.size == 15 and tones.all(tone => is_within(tone, width, height))
  buttons = tab.bounding_boxes(css(".keys button"))
  expect buttons.size == 8
  for button in buttons {
    expect is_within(button, width, height) and not button.overlaps(stage)
    expect button.width >= 32.0 and button.height >= 32.0
  }
}

test "a phone on its side can be played with two fingers" {
  set_time_limit(120s)
  (width, height) = each((844, 390), (667, 375), (640, 340))
  tab = open_phone(width, height)
  tab.set_frame_rate(10)
  tab.tap(css("[role=tab]", showing: "The summit"))
  expect_playable(tab, width, height)

  before = tab.bounding_box(css("#stage"))
  tab.finger_down(css("#stage"), 500.0, down_to(700))
  wait(400ms)
  expect readout(tab) == "G4 in chest"
  tab.finger_down("ee", 10.0, 10.0, finger: 2)
  tab.finger_up(finger: 2)
  wait(400ms)
  expect readout(tab) == "G4 in head" and tab.bounding_box(css("#stage")) == before

  tab.finger_up()
  expect tab.is_visible(css(".report"))
  expect_playable(tab, width, height)
}

// These are on both sides of each size at which the layout changes, and some way between.
const widths = [640, 730, 820, 821, 930, 1040, 1041, 1100, 1101, 1280, 2560]
const heights = [340, 390, 460, 543, 544, 575, 640, 800, 1440]

fn expect_playable_in_every_window(tab: BrowserTab) {
  for width in widths {
    for height in heights {
      tab.resize(width, height)
      expect_playable(tab, width, height)
      expect not tab.overflows_horizontally(css("html"))
    }
  }
}

test "any window from 640 by 340 up shows the mountain and the buttons together" {
  set_time_limit(5m)

  // The look makes text and buttons larger for a finger.
  (has_touch_screen, has_score) = (each(false, true), each(false, true))
  tab = if has_touch_screen { open_phone(1280, 800) } else { open_tab("/") }
  if has_score { sing(tab, [300, 500, 1000]) }
  expect_playable_in_every_window(tab)
}

test "the longest call and its score fit a phone" {
  tab = open_tab("/")
  tab.resize(360, 740)
  switch_to(tab, "The summit")
  sing(tab, [300, 1000])
  expect tab.is_visible(css(".report")) and not tab.overflows_horizontally(css("html"))
  notes = tab.bounding_boxes(css(".note"))
  for i in 1..notes.size { expect notes[i - 1].x + notes[i - 1].width < notes[i].x }
}

test "the tabs, Resi and the score are within reach on a phone's side" {
  set_time_limit(120s)
  (width, height) = each((844, 390), (640, 340))
  tab = open_phone(width, height)
  sing(tab, [300, 500, 1000])
  expect not tab.overflows_horizontally(css("aside"))
  for target in [
    css(".speech"), css(".report"), "Next lesson", "How it works", css("[role=tab]:last-child"),
  ] {
    tab.hover(target)

    // Scrolling goes by whole pixels, so it can leave a fraction of one out of sight.
    box = tab.bounding_box(target)
    expect is_within(BoundingBox { ..box, x: box.x + 0.5, y: box.y + 0.5 }, width + 1, height + 1)
  }
}

test "on a phone, Lower and Higher are in reach, and pressing them moves nothing but the call" {
  set_time_limit(120s)
  (width, height) = each((640, 340), (390, 844))
  tab = open_phone(width, height)
  tab.set_frame_rate(10)
  stage = tab.bounding_box(css("#stage"))
  buttons = tab.bounding_boxes(css(".moves button"))
  expect buttons.size == 2
  for button in buttons {
    expect is_within(button, width, height) and button.width >= 32.0 and button.height >= 32.0
  }

  sing(tab, [300, 500, 1000])
  for (button, caption) in [
    ("Higher", "1 step higher"), ("Higher", "2 steps higher"), ("Lower", "1 step higher"),
    ("Lower", ""), ("Lower", "1 step lower"), ("Lower", "2 steps lower"),
  ] {
    tab.tap(button)
    expect tab.texts(css(".moves p")).join("") == caption
    expect tab.bounding_box(css("#stage")) == stage
    expect tab.bounding_boxes(css(".moves button")) == buttons
    expect not tab.overflows_horizontally(css("html, aside, .moves p"))
    expect_playable(tab, width, height)
  }
}

test "the readout makes way for a call that's moved to the top of the mountain" {
  set_time_limit(120s)
  (width, height) = each((360, 560), (390, 844), (640, 340), (1280, 800))
  tab = open_phone(width, height)
  tab.set_frame_rate(1)
  find_call(tab, "First crack", "yo C4, lo E4, ho E5")
  tab.tap("Higher")
  below = tab.bounding_box(css(".readout"))
  tab.tap("Lower")
  at_the_top = tab.bounding_box(css(".readout"))
  expect below.y > at_the_top.y and is_within(below, width, height)

  exercises = Lesson.all.flat_map(lesson => exercises_of(lesson))
  for (is_low, box) in [(false, at_the_top), (true, below)] {
    sheets = exercises
      .filter(exercise => needs_the_top(exercise) == is_low)
      .map(exercise => Sheet { call: exercise.call, spans: exercise.call.spans() })

    expect not places_of_notes(tab, sheets).any(note => note.overlaps(box))
  }
}

test "on a phone, a song shows its count, opens each turn afresh, and never moves the mountain" {
  set_time_limit(5m)
  (width, height) = each((640, 340), (390, 844))
  tab = open_phone(width, height)
  tab.set_frame_rate(1)
  switch_to(tab, "Village fair")
  before = tab.bounding_box(css("#stage"))
  var player = start_song(tab, song: :chamois)
  for index, opening in ["ah belt", "ah easy", "ay easy", "oh soft"] {
    player.wait_until(5000 + 14_400 * index)
    tab.tap("oo")
    tab.tap(if index == 0 { "soft" } else { "belt" })
    player.jump(7200 + 14_400 * index, 0)
    expect chosen_keys(tab) == opening
    expect_playable(tab, width, height)
    count = tab.bounding_box(css(".count"))
    expect is_within(count, width, height)
    for note in tab.bounding_boxes(css(".note")) { expect not note.overlaps(count) }

    player.sing_line(index)
    expect tab.bounding_box(css("#stage")) == before
  }

  player.jump(59_400, 0)
  expect total(tab) == ["100 / 100"] and tab.bounding_box(css("#stage")) == before
  expect not tab.overflows_horizontally(css("html, aside, .results, .results table"))
}

test "Start brings the mountain and the buttons back onto a phone that's been scrolled" {
  set_time_limit(120s)
  (width, height) = each((390, 844), (360, 560))
  tab = open_phone(width, height)
  tab.set_frame_rate(1)
  switch_to(tab, "Village fair")
  tab.scroll_by(css(".start"), 0.0, 200.0)
  expect tab.bounding_box(css("#stage")).y < 0.0
  tab.tap("Start")
  expect_playable(tab, width, height)
}

test "any window from 640 by 340 up shows the mountain and the buttons at the fair too" {
  set_time_limit(5m)
  tab = if each(false, true) { open_phone(1280, 800) } else { open_tab("/") }
  tab.set_frame_rate(1)
  switch_to(tab, "Village fair")

  // The panel is at its fullest once a song is over.
  var player = start_song(tab, pace: :dance)
  player.jump(44_550, 0)
  expect tab.is_visible(css(".results"))
  expect_playable_in_every_window(tab)
}
