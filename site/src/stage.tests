import test_tabs { BrowserTab, css, open_tab, wait }
import ./player { down_to, heights, is_sounding, pitch_drawn_at, point, readout, switch_to }

with test_tabs

// The pitch at which an edge of the cliff is drawn.
fn edge(tab: BrowserTab, selector: Str) -> Int {
  pitch_drawn_at(tab.bounding_box(css("#stage")), tab.bounding_box(css(selector)).y + 1.0, 10)
}

test "the voice cracks at the top of the cliff going up, and at its foot coming down" {
  tab = open_tab("/")
  point(tab, 300)
  tab.pointer_down()
  var heard = List<Text>()
  for pitch in [800, 900, 600, 500] {
    point(tab, pitch)
    heard.push(readout(tab))
  }

  expect heard == ["A4 in chest", "B4 in head", "F4 in head", "E4 in chest"]
  expect heights(tab, ".crack") == [900, 500] and heights(tab, ".singer") == [500]
  expect heights(tab, ".tone.lit span") == [500] and tab.texts(css(".tone.lit")) == ["E4"]
}

test "the ribbon is drawn where the voice went, in the color of each register" {
  tab = open_tab("/")
  point(tab, 300, across: 250)
  tab.pointer_down()
  point(tab, 1000, across: 500)
  point(tab, 700, across: 750)
  expect tab.attribute(css(".ribbon.chest"), "points") == "250,1220 500,520"
  expect tab.attribute(css(".ribbon.head"), "points") == "500,520 750,820"
}

test "holding steady on the cliff doesn't crack, and the breath runs out after 30 seconds" {
  tab = open_tab("/")
  tab.set_frame_rate(10)
  point(tab, 800)
  tab.pointer_down()
  wait(29s)
  expect is_sounding(tab) and readout(tab) == "A4 in chest"
  wait(2s)
  expect not is_sounding(tab) and tab.count(css(".crack")) == 0
}

test "the keys for vowel and effort crack a note that's held" {
  tab = open_tab("/")
  point(tab, 600)
  tab.pointer_down()
  tab.press("g")
  expect readout(tab) == "F4 in head" and tab.attribute("ee", "aria-pressed") == "true"
  tab.press("s")
  expect readout(tab) == "F4 in head"
  tab.press("3")
  expect readout(tab) == "F4 in chest"
}

test "the cliff is drawn where the voice flips" {
  tab = open_tab("/")
  expect (edge(tab, ".edge.chest"), edge(tab, ".edge.head")) == (550, 850)
  tab.click("oo")
  tab.click("belt")
  wait(1s)
  expect (edge(tab, ".edge.chest"), edge(tab, ".edge.head")) == (450, 850)
  expect (edge(tab, ".meadow"), edge(tab, ".cliff")) == (450, 850)
}

test "a second finger can change the vowel, but can't steer the voice or stop it" {
  tab = open_tab("/")
  tab.finger_down(css("#stage"), 500.0, down_to(700))
  tab.finger_down(css("#stage"), 200.0, down_to(120), finger: 2)
  tab.finger_up(finger: 2)
  expect is_sounding(tab) and readout(tab) == "G4 in chest"
  tab.finger_down("ee", 10.0, 10.0, finger: 2)
  expect readout(tab) == "G4 in head"
  tab.cancel_touch()
  expect not is_sounding(tab)
}

test "the lit edge of the cliff is the one that would flip the voice" {
  tab = open_tab("/")
  point(tab, 700)
  expect tab.count(css(".armed")) == 0
  tab.pointer_down()
  expect tab.count(css(".armed")) == 1 and tab.count(css(".armed.head")) == 1
  expect tab.texts(css(".label")) == ["↑ cracks into head"]
  point(tab, 1000)
  point(tab, 700)
  expect tab.count(css(".armed")) == 1 and tab.count(css(".armed.chest")) == 1
  expect tab.texts(css(".label")) == ["↓ cracks into chest"]
}

// The pitch comes from where the pointer is on the stage, so a stage that moves steers the voice.
test "the stage stays put through a breath, whatever the window and whatever came before" {
  set_time_limit(120s)
  (width, height) = each((390, 844), (640, 340), (768, 950), (900, 500), (1280, 800))
  tab = open_tab("/")
  tab.resize(width, height)
  tab.set_frame_rate(10)
  switch_to(tab, "The summit")

  // These follow the teacher, a score, and the hint for a breath with no notes.
  for hold in [400ms, 0ms, 400ms] {
    // Pointing brings the whole stage into view, so it comes before the scroll.
    point(tab, 1400)
    tab.scroll_by(css("#stage"), 0.0, 0.3 * F64(height))
    before = tab.bounding_box(css("#stage"))
    tab.pointer_down()
    tab.press("g")
    wait(hold)
    expect is_sounding(tab) and tab.bounding_box(css("#stage")) == before
    tab.pointer_up()
  }
}
