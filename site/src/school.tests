import test_tabs { BrowserTab, css, open_tab, role, wait }
import ./player {
  call_pitches, chosen_keys, drawing_height, heights, is_sounding, notes, point, readout, sing,
  switch_to, total, trace,
}

with test_tabs

test "the first call is shown, with its crack, and Resi sings it on request" {
  tab = open_tab("/")
  expect notes(tab) == ["yo C4 in chest", "lo E4 in chest", "ho C5 in head"]
  expect tab.count(css(".sign")) == 1 and not is_sounding(tab)
  tab.click("Listen")
  var heard = List<Text>()
  for _ in 0..3 {
    wait(300ms)
    heard.push(readout(tab))
    wait(280ms)
  }

  expect heard == ["C4 in chest", "E4 in chest", "C5 in head"] and tab.count(css(".teacher")) == 1
  expect heights(tab, ".teacher") == [1000]
  wait(1s)
  expect not is_sounding(tab) and tab.count(css(".teacher")) == 0
}

test "each note of the call is drawn where the pointer sings it" {
  tab = open_tab("/")
  stage = tab.bounding_box(css("#stage"))
  var sung = List<Text>()
  for box in tab.bounding_boxes(css(".note")) {
    tab.point_at(
      css("#stage"),
      500.0,
      (box.y + box.height / 2.0 - stage.y) * drawing_height / stage.height,
    )
    sung.push(readout(tab))
  }

  expect sung == ["C4 in chest", "E4 in chest", "C5 in head"]
  expect heights(tab, ".sign") == [750]
}

test "a new call is never the one before" {
  set_time_limit(120s)
  tab = open_tab("/")
  for _ in 0..30 {
    before = notes(tab)
    tab.click("New call")
    expect notes(tab) != before
  }
}

test "a lesson shows which keys to press, and starts the player on its first one" {
  tab = open_tab("/")
  tab.click("ee")
  switch_to(tab, "Belt and hush")
  expect tab.texts(css(".hint")) == ["3 belt", "1 soft"]
  wait(6s)
  expect chosen_keys(tab) == "oh belt"
}

test "singing interrupts the teacher" {
  tab = open_tab("/")
  tab.click("Listen")
  wait(200ms)
  point(tab, 1200)
  expect readout(tab) == "C4 in chest"
  tab.pointer_down()
  expect readout(tab) == "E5 in head" and tab.count(css(".teacher")) == 0
  tab.pointer_up()
  expect not is_sounding(tab)
}

test "hiding the tab stops the singing" {
  tab = open_tab("/")
  tab.click("Listen")
  expect is_sounding(tab)
  tab.hide()
  expect not is_sounding(tab)
}

fn in_valley() -> BrowserTab {
  tab = open_tab("/")
  switch_to(tab, "Echo valley")
  tab
}

test "the valley has no call and no score, and leaves the vowel as the player chose it" {
  tab = in_valley()
  expect notes(tab).is_empty() and tab.is_disabled("Hear mine, fast")
  tab.press("a")
  sing(tab, [300, 500, 1000])
  expect tab.count(css(".crack")) == 1 and tab.count(css(".report, .earned")) == 0
  expect tab.attribute("ah", "aria-pressed") == "true"
}

test "drumming on two vowels yodels a single note, as the valley's tip says" {
  tab = in_valley()
  trace(tab, [600])
  for key in ["g", "a", "g", "a"] { tab.press(key) }
  expect tab.count(css(".crack")) == 4
}

test "a slow reply is played back faster, with the same cracks and the same score" {
  tab = open_tab("/")
  sing(tab, [300, 300, 300, 500, 500, 500, 1000, 1000, 1000])
  tab.click("Hear mine, fast")
  var heard = List<Text>()
  for _ in 0..3 {
    wait(150ms)
    heard.push(readout(tab))
    wait(130ms)
  }

  expect heard == ["C4 in chest", "E4 in chest", "C5 in head"]
  wait(200ms)
  expect not is_sounding(tab) and total(tab) == ["100 / 100"]
}

test "a yodel that's fast already is played back at its own pace" {
  set_time_limit(120s)
  tab = in_valley()
  for swing in 0..12 {
    point(tab, if swing % 2 == 0 { 500 } else { 1000 })
    if swing == 0 { tab.pointer_down() }
    wait(150ms)
  }

  tab.pointer_up()
  tab.click("Hear mine, fast")
  wait(1700ms)
  expect is_sounding(tab)
}

type Yodel = swinging | drumming | ending_on_a_long_note

// Sings four syllables with a crack between each two, and returns how long that took.
fn sing_yodel(tab: BrowserTab, yodel: Yodel, syllable_ms: Int) -> Int {
  tab.press("s")
  point(tab, if yodel == :drumming { 600 } else { 500 })
  tab.pointer_down()
  for is_high in [false, true, false, true] {
    if yodel == :drumming {
      tab.press(if is_high { "g" } else { "a" })
    } else {
      point(tab, if is_high { 1000 } else { 500 })
    }

    wait(Duration.from_ms(syllable_ms))
  }

  extra_ms = if yodel == :ending_on_a_long_note { 500 } else { 0 }
  wait(Duration.from_ms(extra_ms))
  tab.pointer_up()
  4 * syllable_ms + extra_ms
}

// A yodeler's pace is 280 ms a syllable, and nothing is played over four times as fast as it was.
test "a playback comes as near to a yodeler's pace as it may, and is never slowed down" {
  set_time_limit(120s)
  yodel = each(Yodel.all)
  tab = in_valley()
  tab.set_frame_rate(20)
  for syllable_ms in [100, 250, 600, 1500] {
    sung_ms = sing_yodel(tab, yodel, syllable_ms)
    played_ms = min(sung_ms, max(4 * 280, sung_ms / 4))
    tab.click("Hear mine, fast")

    // A breath and a playback each start on the frame after the press.
    wait(Duration.from_ms(played_ms - 100))
    expect is_sounding(tab)
    wait(200ms)
    expect not is_sounding(tab)
  }
}

test "cracks that were made with the keys are played back, whatever is chosen by then" {
  set_time_limit(120s)
  tab = in_valley()
  trace(tab, [600, 600])
  for key in ["g", "s", "3"] {
    tab.press(key)
    wait(600ms)
  }

  tab.pointer_up()
  tab.press("g")
  tab.click("Hear mine, fast")
  var heard = List<(Text, Text, Int)>()
  while is_sounding(tab) {
    now = (readout(tab), chosen_keys(tab), tab.count(css(".crack")))
    if heard.last() != now { heard.push(now) }
    wait(100ms)
  }

  expect heard == [
    ("F4 in chest", "oh easy", 0),
    ("F4 in head", "ee easy", 1),
    ("F4 in head", "oh easy", 1),
    ("F4 in chest", "oh belt", 2),
  ]
}

test "the band goes home when the player goes back to a lesson" {
  tab = in_valley()
  tab.click("Oom-pah band")
  expect tab.is_checked("Oom-pah band")
  switch_to(tab, "The ledge")
  switch_to(tab, "Echo valley")
  expect not tab.is_checked("Oom-pah band")
}

test "the valley's swing cracks after a lesson that belts, and later choices stay" {
  tab = open_tab("/")
  switch_to(tab, "Belt and hush")
  switch_to(tab, "Echo valley")
  sing(tab, [500, 1000, 500])
  expect tab.count(css(".crack")) == 2 and chosen_keys(tab) == "oh easy"

  tab.click("belt")
  for _ in 0..2 {
    sing(tab, [500, 1000])
    expect chosen_keys(tab) == "oh belt"
  }
}

type Arrival = by_its_tab | by_an_arrow | by_the_end_key | from_the_fair | during_a_breath

// Tries the summit's calls on a plain oh, until one of them earns a star.
fn earn_the_last_star(tab: BrowserTab) {
  switch_to(tab, "The summit")
  while not tab.is_visible("To the fair") {
    tab.click("New call")
    tab.press("s")
    sing(tab, call_pitches(tab))
  }
}

test "however the player comes to the valley, and on whatever keys, it starts on an easy oh" {
  set_time_limit(120s)
  arrival = each(Arrival.all)
  tab = open_tab("/")
  tab.set_frame_rate(10)
  if arrival == :from_the_fair {
    earn_the_last_star(tab)
    tab.click("To the fair")
    expect tab.texts(css("h2")) == ["Village fair"]
  }

  if arrival == :during_a_breath { trace(tab, [300]) }
  tab.press("g")
  tab.press("1")
  expect chosen_keys(tab) == "ee soft"

  first_tab = css("[role=tab]", showing: "First crack")
  match arrival {
    :by_its_tab | :from_the_fair => switch_to(tab, "Echo valley")
    :by_an_arrow | :during_a_breath => tab.press_in(first_tab, "left")
    :by_the_end_key => tab.press_in(first_tab, "end")
  }

  wait(1s)
  expect tab.texts(css("h2")) == ["Echo valley"] and chosen_keys(tab) == "oh easy"
}

test "pressing the valley's tab from within it isn't arriving" {
  tab = in_valley()
  tab.click("belt")
  switch_to(tab, "Echo valley")
  expect chosen_keys(tab) == "oh belt"
}
