import test_tabs { BrowserTab, css, open_tab, wait }
import ./helpers { first_line }
import ./player {
  Soloist, call_pitches, chosen_keys, is_resi_singing, is_sounding, notes, open_fair, pick, readout,
  sing, speech, stars_on_choices, start_song,
}

with test_tabs

fn picked(tab: BrowserTab) -> List<Text> { tab.texts(css(".choices [aria-pressed=true]")) }

test "the fair comes after the summit, and shows the first line with its longer notes wider" {
  set_time_limit(120s)
  tab = open_fair()
  expect tab.texts(css("[role=tab] > span:first-child"))[5..]
    == ["The summit", "Village fair", "Echo valley"]
  expect picked(tab) == ["Cowbells", "Walk"]
  expect notes(tab)
    == ["yo C4 in chest", "lo E4 in chest", "ho C5 in head", "lo E4 in chest", "lo C4 in chest"]

  widths = tab.bounding_boxes(css(".note")).map(box => box.width)
  expect widths[1] < widths[0] < widths[4] and (widths[0] - widths[2]).abs() < 1.0
}

test "with no song running, singing is free and unscored" {
  set_time_limit(120s)
  tab = open_fair()
  sing(tab, [300, 500, 1000, 500, 300])
  expect tab.count(css(".crack")) == 2 and tab.count(css(".hit, .mark, .report, .earned")) == 0
  expect tab.stored(:local, "progress") is none
  tab.press("m")
  expect is_sounding(tab)
}

test "picking a song shows its first line, on its first vowel and effort" {
  set_time_limit(120s)
  tab = open_fair()
  pick(tab, "Chamois")
  pick(tab, "Dance")
  expect picked(tab) == ["Chamois", "Dance"] and chosen_keys(tab) == "ah belt"
  expect tab.texts(css(".note b")) == ["ya", "la", "la", "hee", "la"]
}

test "each song shows its stars at the picked pace, and each pace the picked song's" {
  set_time_limit(120s)
  tab = open_fair()
  saved = `{"bests":{"cowbells walk":68,"cowbells dance":80,"chamois dance":95}}`
  tab.store(:local, "progress", saved)
  expect stars_on_choices(tab) == [1, 0, 0, 0, 1, 2]
  pick(tab, "Dance")
  pick(tab, "Chamois")
  expect stars_on_choices(tab) == [2, 0, 3, 0, 0, 3]
}

fn marker_is_at_note(tab: BrowserTab, index: Size) -> Bool {
  marker = tab.bounding_box(css(".marker"))
  (marker.x + marker.width / 2.0 - tab.bounding_boxes(css(".note"))[index].x).abs() < 1.0
}

test "Resi sings a line, the mountain counts, and the marker crosses the notes for both singers" {
  set_time_limit(120s)
  tab = open_fair()
  var player = start_song(tab)
  expect tab.is_focused(css("#stage"))
  player.jump(1799, 0)
  expect not is_sounding(tab)

  var heard = List<Text>()
  for index, (_, ms) in first_line(from: 1800) {
    player.jump(ms, 0)
    expect is_resi_singing(tab) and marker_is_at_note(tab, index)
    heard.push(readout(tab))
  }

  expect heard == ["C4 in chest", "E4 in chest", "C5 in head", "E4 in chest", "C4 in chest"]
  counts = [7199, 7200, 7799, 7800, 8399, 8400, 8999].map(ms => {
    player.jump(ms, 0)
    expect is_sounding(tab) == (ms < 7200)
    tab.texts(css(".count")).join("")
  })

  expect counts == ["", "3", "3", "2", "2", "1", "1"]
  for index, (_, ms) in first_line(from: 9000) {
    player.jump(ms, 0)
    expect marker_is_at_note(tab, index) and tab.count(css(".count")) == 0
  }
}

test "a reply is marked on the mountain when it ends, and says which notes were early or late" {
  set_time_limit(120s)
  (late_ms, earned, word) =
    each((0, 100, ""), (-120, 100, ""), (120, 100, ""), (210, 75, "late"), (-210, 75, "early"))
  tab = open_fair()
  var player = start_song(tab)
  player.trace_line(0, late_ms: late_ms)
  expect tab.count(css(".note.hit")) == 4 and tab.count(css(".mark, .slip")) == 0
  player.let_go(14_400)
  expect speech(tab) == "Line one: that scores {earned}." and tab.count(css(".mark.hit")) == 7
  expect tab.texts(css(".slip")).join("") == word.repeat(5)
}

test "a press before the turn is silent however long it's held, and Resi sings on" {
  set_time_limit(120s)
  tab = open_fair()
  var player = start_song(tab)
  player.press(5000)
  for key in ["l", "n", "m", "space"] { tab.press(key) }
  expect is_resi_singing(tab) and readout(tab) == "E4 in chest"
  for (pitch, ms) in first_line(from: 9000) {
    player.jump(ms, pitch)
    expect not is_sounding(tab)
  }

  player.let_go(14_400)
  expect tab.count(css(".hit, .mark")) == 0
}

test "a tap doesn't use up the turn, and nothing after the reply sounds or changes it" {
  set_time_limit(120s)
  tab = open_fair()
  var player = start_song(tab)
  player.press(8000)
  expect is_sounding(tab)
  player.let_go(8100)
  player.sing_line(0)
  player.press(15_000)
  for key in ["l", "n", "m", "space"] { tab.press(key) }
  expect not is_sounding(tab)
  player.let_go(15_500)
  expect speech(tab) == "Line one: that scores 100."
}

test "a line can be sung with the keyboard alone, and its time goes by each key" {
  set_time_limit(120s)
  tab = open_fair()
  var player = start_song(tab)
  player.wait_until(9210)
  tab.key_down("space")
  for (ms, keys) in [
    (10_200, "up up"), (10_800, "shift+up"), (12_000, "shift+down"), (12_600, "down down"),
  ] {
    player.wait_until(ms)
    for key in keys.words() { tab.press(key) }
  }

  player.wait_until(12_800)
  tab.key_up("space")
  expect speech(tab) == "Line one: that scores 95." and tab.texts(css(".slip")) == ["late"]
}

test "a button that was pressed while Resi sang doesn't change how the turn opens" {
  set_time_limit(120s)
  tab = open_fair()
  var player = start_song(tab)
  player.wait_until(7000)
  tab.point_at("ee", 10.0, 10.0)
  tab.pointer_down()
  player.let_go(7600)
  expect chosen_keys(tab) == "oh easy"
  tab.press_in("ah", "enter")
  tab.click("belt")
  expect chosen_keys(tab) == "ah belt"
}

test "a stall during Resi's line loses no time" {
  set_time_limit(120s)
  tab = open_fair()
  var player = start_song(tab)
  player.wait_until(17_000)
  tab.set_frame_rate(1)
  player.wait_until(20_000)
  tab.set_frame_rate(4)
  player.sing_line(1)
  expect speech(tab) == "Line two: that scores 100."
}

// At Dance, the player's first beat is at 6750.
fn try_two_notes(edit player: Soloist) {
  for (ms, pitch) in [(5550, 300), (6050, 500)] {
    player.press(ms, pitch: pitch)
    player.wait_until(ms + 300)
    expect is_sounding(player.tab) and not is_resi_singing(player.tab)
    player.let_go(ms + 300)
    expect speech(player.tab).starts_with("Line one: your turn!")
    expect player.tab.count(css(".hit, .mark, .slip, .ribbon")) == 0
  }
}

test "notes that are tried during the count sound, get no marks, and leave the turn open" {
  set_time_limit(120s)
  tab = open_fair()
  var player = start_song(tab, pace: :dance)
  try_two_notes(edit player)
  player.sing_line(0)
  expect speech(tab) == "Line one: that scores 100."
}

test "a turn with only tries has no reply, and they leave the vowel and the effort as they are" {
  set_time_limit(120s)
  tab = open_fair()
  var player = start_song(tab, pace: :dance)
  player.wait_until(5500)
  for key in ["a", "3"] { tab.press(key) }
  try_two_notes(edit player)
  expect chosen_keys(tab) == "ah belt"
  tab.set_frame_rate(1)
  player.jump(44_550, 0)
  expect tab.texts(css(".results tr"))[1] == "1 0 0 0 0"
}

test "a breath that's held over the first beat is the reply, from its press" {
  set_time_limit(120s)
  tab = open_fair()
  var player = start_song(tab)
  player.press(8600)
  player.let_go(9100)
  player.press(9200)
  expect speech(tab) == "Line one: that scores 5." and not is_sounding(tab)
}

test "opening the help ends a song's breath, whatever is holding it" {
  set_time_limit(120s)
  tab = open_fair()
  var player = start_song(tab)
  player.jump(9000, 300)
  tab.key_down("space")
  player.wait_until(9500)
  expect is_sounding(tab)
  tab.click("How it works")
  tab.press("escape")
  expect not is_sounding(tab) and speech(tab) == "Line one: that scores 6."
}

test "only the hand that began a song's breath can end it" {
  set_time_limit(120s)
  tab = open_fair()
  var player = start_song(tab)
  player.press(9000)
  player.jump_through(first_line(from: 9000)[..2])
  player.wait_until(10_500)
  tab.press("space")
  expect is_sounding(tab)
  player.jump_through(first_line(from: 9000)[2..])
  player.let_go(14_400)
  expect speech(tab) == "Line one: that scores 100."

  player.jump(23_400, 400)
  tab.key_down("space")
  player.jump(24_600, 600)
  player.press(24_900, pitch: 600)
  player.let_go(24_900)
  expect is_sounding(tab)
  player.jump_through([(900, 25_200), (600, 26_400), (400, 27_000)])
  player.wait_until(28_800)
  tab.key_up("space")
  expect speech(tab) == "Line two: that scores 100."
}

test "Stop shows the first line again, and only another song resets the vowel and the effort" {
  set_time_limit(120s)
  tab = open_fair()
  tab.set_frame_rate(1)
  var player = start_song(tab, song: :chamois, pace: :dance)
  player.jump(13_000, 0)
  expect is_resi_singing(tab) and speech(tab) == "Line two: listen, and watch the marker."
  player.jump(38_300, 0)
  expect tab.texts(css(".count")) == ["2"]

  tab.click("Stop")
  expect call_pitches(tab) == [700, 1000, 500, 1000, 700] and chosen_keys(tab) == "oh soft"
  expect speech(tab).starts_with("Belt, hush and leap like a chamois!")
  wait(10s)
  expect tab.stored(:local, "progress") is none

  pick(tab, "Walk")
  expect chosen_keys(tab) == "oh soft"
  pick(tab, "Cowbells")
  expect chosen_keys(tab) == "oh easy"
}
