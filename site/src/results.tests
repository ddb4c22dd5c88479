import test_tabs { BrowserTab, css, wait }
import ./helpers { first_line }
import ./player {
  call_pitches, is_sounding, open_fair, pick, readout, sing, speech, stars_on_choices, start_song,
  switch_to, total,
}

with test_tabs

fn rows(tab: BrowserTab) -> List<Text> { tab.texts(css(".results tr")) }

test "a song's end shows each line and Resi's advice, and its best is saved for that pace" {
  set_time_limit(5m)
  tab = open_fair()
  tab.store(:local, "progress", `{"bests":{"crack":80}}`)
  var player = start_song(tab)
  player.sing_line(0)
  player.sing_line(1, late_ms: 210)
  player.sing_line(2)
  player.jump(59_399, 0)
  expect total(tab).is_empty()
  player.jump(59_400, 0)
  expect total(tab) == ["68 / 100"] and tab.name_of(css(".total .stars")) == "1 of 3 stars"
  expect rows(tab) == [
    "Line Notes Cracks Time Score",
    "1 100 100 100 100",
    "2 100 100 50 75",
    "3 100 100 100 100",
    "4 0 0 0 0",
  ]

  expect speech(tab).starts_with("Line four: I didn't hear “yo” on F4.")

  // Singing afterward is free, and leaves the score as it is.
  sing(tab, [600, 1100])
  expect total(tab) == ["68 / 100"] and tab.count(css(".hit, .mark, .stray")) == 0

  tab.reload()
  tab.set_frame_rate(1)
  switch_to(tab, "Village fair")
  expect stars_on_choices(tab) == [1, 0, 0, 0, 1, 0] and tab.count(css("[role=tab] .earned")) == 2

  player = start_song(tab)
  player.sing_line(0)
  player.sing_line(1)
  player.jump(59_400, 0)
  expect total(tab) == ["50 / 100"]
  expect tab.stored(:local, "progress") == `{"bests":{"crack":80,"cowbells walk":68}}`
}

test "a note that's held past its turn stops as Resi begins, and still counts" {
  set_time_limit(5m)
  tab = open_fair()
  tab.set_frame_rate(1)
  var player = start_song(tab)
  player.trace_line(0)
  player.jump(16_199, 300)
  expect is_sounding(tab) and tab.count(css(".teacher")) == 0
  player.jump(16_200, 300)
  expect tab.count(css(".teacher")) == 1 and tab.texts(css(".readout")) == ["D4 in chest"]
  player.let_go(18_000)
  expect tab.count(css(".teacher")) == 1

  // The last line ends with the song, and its marks stay on the mountain.
  player.trace_line(3, late_ms: 210)
  player.jump(60_000, 300)
  expect not is_sounding(tab) and tab.count(css(".slip")) == 5
  expect rows(tab)[1..] == ["1 100 100 100 100", "2 0 0 0 0", "3 0 0 0 0", "4 100 100 50 75"]
  tab.pointer_up()

  pick(tab, "Dance")
  expect total(tab).is_empty() and tab.count(css(".mark")) == 0
}

type Leaving = by_stop | by_a_pace | by_a_song | by_a_tab | by_hiding

test "a song that's abandoned saves nothing, and the next one starts afresh" {
  set_time_limit(5m)
  leaving = each(Leaving.all)
  tab = open_fair()
  tab.set_frame_rate(1)
  var player = start_song(tab)
  for index in 0..4 { player.sing_line(index) }
  player.wait_until(58_500)
  expect speech(tab) == "Line four: that scores 100."
  match leaving {
    :by_stop => tab.click("Stop")
    :by_a_pace => pick(tab, "Dance")
    :by_a_song => pick(tab, "Edelweiss")
    :by_a_tab => switch_to(tab, "The ledge")
    :by_hiding => tab.hide()
  }

  wait(3s)
  if leaving == :by_hiding { tab.show() }
  switch_to(tab, "Village fair")
  wait(2s)
  expect tab.stored(:local, "progress") is none and total(tab).is_empty()

  player = start_song(tab)
  player.jump(1799, 0)
  expect not is_sounding(tab) and tab.count(css(".hit, .mark, .ribbon")) == 0
  player.jump(7200, 0)
  expect tab.texts(css(".count")) == ["3"] and speech(tab).starts_with("Line one: your turn!")
}

test "picking what's picked already, or opening the help, leaves a song running" {
  set_time_limit(120s)
  tab = open_fair()
  var player = start_song(tab)
  player.wait_until(2500)
  pick(tab, "Cowbells")
  pick(tab, "Walk")
  tab.click("How it works")
  tab.press("escape")
  expect tab.is_visible("Stop") and tab.count(css(".teacher")) == 1
}

test "Resi speaks of a wrong note before timing, and of timing once the notes are right" {
  set_time_limit(5m)
  (third, row, words) = each(
    (900, "1 80 100 76 79", "I sang “ho” on C5, and you sang B4."),
    (
      1000,
      "1 100 100 96 98",
      "Mind your timing! Your “lo” on C4 came late. Start each note just as the marker reaches it.",
    ),
  )

  tab = open_fair()
  tab.set_frame_rate(1)
  var player = start_song(tab)
  player.press(9000)
  player.jump_through(first_line(from: 9000, late: [0, 0, 0, 0, 150], third: third))
  player.let_go(14_400)
  for index in 1..4 { player.sing_line(index) }
  player.jump(59_400, 0)
  expect rows(tab)[1] == row
  expect speech(tab) == "Line one: {words}"
}

test "a song's last line stays until the player sings, and its results until the next start" {
  set_time_limit(5m)
  tab = open_fair()
  tab.set_frame_rate(1)
  var player = start_song(tab, pace: :dance)
  player.sing_line(0)
  player.jump(44_550, 0)
  expect total(tab) == ["25 / 100"] and call_pitches(tab) == [600, 1100, 900, 400, 300]
  tab.press("m")
  expect not is_sounding(tab)

  tab.set_frame_rate(20)
  wait(1s)
  sing(tab, [300, 1000], holds: [500ms])
  expect total(tab) == ["25 / 100"] and call_pitches(tab) == [300, 500, 1000, 500, 300]
  tab.press("m")
  expect is_sounding(tab) and readout(tab) == "C4 in chest"
  wait(450ms)
  expect is_sounding(tab) and readout(tab) == "C5 in head"

  for button in ["Start", "Stop"] {
    tab.click(button)
    wait(1s)
    expect total(tab).is_empty() and rows(tab).is_empty()
  }

  expect tab.stored(:local, "progress") == `{"bests":{"cowbells dance":25}}`
}
