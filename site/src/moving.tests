import test_tabs { BrowserTab, css, wait }
import ./player {
  chosen_keys, down_to, find_call, heights, is_resi_singing, is_sounding, open_fair, open_page,
  point, readout, report, sing, speech, start_song, switch_to, written_call,
}

with test_tabs

const first_call = "yo C4, lo E4, ho C5"
const no_crack = "Moved here, the call stays in chest and has no crack."
const practice = "Practice: not saved"

fn caption(tab: BrowserTab) -> Text { tab.texts(css(".moves p")).join("") }

fn stars_on_tabs(tab: BrowserTab) -> Int { tab.count(css("[role=tab] .earned")) }

// What Resi sings from now on, and how often she has cracked by the middle of each note.
fn hear_resi(tab: BrowserTab) -> List<(Text, Int)> {
  var heard = List<(Text, Int)>()
  for _ in 0..tab.count(css(".note")) {
    wait(300ms)
    expect is_resi_singing(tab)
    heard.push((readout(tab), tab.count(css(".crack"))))
    wait(280ms)
  }

  wait(1s)
  expect not is_sounding(tab)
  heard
}

test "Resi sings a moved call at once, and replies are judged against it" {
  set_time_limit(120s)
  tab = open_page()
  expect written_call(tab) == first_call and caption(tab) == ""
  tab.click("Higher")
  expect written_call(tab) == "yo D4, lo F4, ho D5" and caption(tab) == "1 step higher"
  heard = hear_resi(tab)
  expect heard == [("D4 in chest", 0), ("F4 in chest", 0), ("D5 in head", 1)]

  sing(tab, [400, 600, 1100])
  expect report(tab)[0] == "100 / 100"
  sing(tab, [300, 500, 1000])
  expect report(tab)
    == ["50 / 100", practice, "Notes 0 of 3 in tune 0%", "Cracks 1 of 1 landed 100%"]
  expect speech(tab) == "I sang “yo” on D4, and you sang C4."

  tab.click("Listen")
  expect hear_resi(tab) == heard and caption(tab) == "1 step higher"
}

test "a moved call's syllables, colors and signs follow where the voice now cracks" {
  set_time_limit(120s)
  tab = open_page()
  find_call(tab, "There and back", "yo C4, ho C5, lo E4, lo C4")
  tab.click("Lower")
  expect written_call(tab) == "yo B3, ho B4, lo D4, lo B3" and caption(tab) == "1 step lower"
  expect heights(tab, ".note.head") == [900] and heights(tab, ".sign") == [550, 650]

  for _ in 0..2 { tab.click("Higher") }
  expect written_call(tab) == "yo D4, ho D5, ho F4, lo D4"
  expect heights(tab, ".note.head") == [1100, 600] and heights(tab, ".sign") == [750, 500]
  sing(tab, [400, 1100, 600, 400])
  expect report(tab)[0] == "100 / 100"
  sing(tab, [400, 1100, 600, 400], vowel_keys: "ssas")
  expect report(tab)
    == ["66 / 100", practice, "Notes 4 of 4 in tune 100%", "Cracks 1 of 2 landed, 1 stray 33%"]
}

test "a moved call keeps its vowels, and puts the player back on its first" {
  set_time_limit(120s)
  tab = open_page()
  find_call(tab, "Yo-hee", "yo C4, hee G4, lo E4, hee G4")
  wait(3s)
  tab.click("ah")
  tab.click("belt")
  expect chosen_keys(tab) == "ah belt"
  tab.click("Lower")
  expect written_call(tab) == "yo B3, hee F4, lo D4, hee F4" and tab.count(css(".sign")) == 3
  wait(3s)
  expect not is_sounding(tab) and chosen_keys(tab) == "oh easy"

  sing(tab, [200, 600, 400, 600], vowel_keys: "sgsg")
  expect report(tab)[0] == "100 / 100" and chosen_keys(tab) == "oh easy"
  sing(tab, [200, 600, 400, 600])
  expect report(tab)[0] == "50 / 100"
}

test "a reply to a moved call isn't saved, and one counts again once it's been moved back" {
  set_time_limit(120s)
  tab = open_page()
  tab.click("Higher")
  sing(tab, [400, 600, 1100])
  expect tab.name_of(css(".report .stars")) == "3 of 3 stars" and tab.is_visible(practice)
  expect stars_on_tabs(tab) == 0

  tab.click("Lower")
  wait(3s)
  expect report(tab).is_empty() and tab.count(css(".ribbon, .mark")) == 0
  expect stars_on_tabs(tab) == 0 and tab.stored(:local, "progress") is none

  sing(tab, [300, 500, 900])
  expect report(tab)[0] == "83 / 100" and not tab.is_visible(practice) and stars_on_tabs(tab) == 2

  // Nor does practice beat a best that's there, and a reload forgets the move.
  tab.click("Lower")
  sing(tab, [200, 400, 900])
  expect report(tab)[..2] == ["100 / 100", practice]
  tab.reload()
  expect stars_on_tabs(tab) == 2 and tab.stored(:local, "progress") == `{"bests":{"crack":83}}`
  expect written_call(tab) == first_call and caption(tab) == ""
}

test "a call that's moved clear of its crack is answered without one, and Resi says so" {
  set_time_limit(120s)
  tab = open_page()
  teaching = speech(tab)
  for _ in 0..2 { tab.click("Lower") }
  expect written_call(tab) == "yo A3, lo C4, lo A4" and tab.count(css(".sign")) == 0
  expect caption(tab) == "2 steps lower" and tab.is_disabled("Lower")
  expect speech(tab) == no_crack
  sing(tab, [100, 300, 800])
  expect report(tab)
    == ["100 / 100", practice, "Notes 3 of 3 in tune 100%", "Cracks none to land 100%"]
  expect speech(tab) == "Juchhu! Every note true. {no_crack}"

  tab.press("k")
  expect written_call(tab) == "yo B3, lo D4, ho B4" and speech(tab) == teaching
  sing(tab, [200, 400, 900])
  expect report(tab)[3] == "Cracks 1 of 1 landed 100%"
  expect speech(tab)
    == "Juchhu! Every note true, and every crack in its place. The goats are jealous."
}

test "Resi's other advice on a call with no crack has no praise for cracks" {
  set_time_limit(120s)
  tab = open_page()
  for _ in 0..2 { tab.press("j") }
  sing(tab, [100, 300, 500, 800])
  expect report(tab)[0] == "97 / 100"
  expect speech(tab)
    == "You also held 1 note that I didn't. Leap briskly, and rest only when you land."

  // The pointer leans toward a tone, so this height sings two fifths of a step flat.
  sing(tab, [100, 255, 800])
  expect report(tab)[0] == "95 / 100"
  expect speech(tab) == "Your “lo” on C4 was a little flat. Aim for the middle of the note."

  sing(tab, [100, 300, 1000, 800], holds: [300ms, 300ms, 60ms, 500ms])
  expect report(tab)[0] == "50 / 100" and report(tab)[3] == "Cracks none to land, 1 stray 0%"
  expect speech(tab).starts_with("You cracked into head after your C4, which is one crack more")
}

test "a call with a note at an end of the singer's range can't be moved past it" {
  set_time_limit(120s)
  tab = open_page()
  find_call(tab, "First crack", "yo G3, lo E4, ho C5")
  tab.press("j")
  expect tab.is_disabled("Lower") and tab.is_enabled("Higher") and caption(tab) == ""
  tab.click("Higher")
  expect tab.is_enabled("Lower")

  find_call(tab, "Belt and hush", "yo E4, lo C5, ho G5, lo C4, ho G4")
  tab.press("k")
  expect tab.is_enabled("Lower") and tab.is_disabled("Higher") and caption(tab) == ""
}

test "a new call, or another tab, forgets the move" {
  set_time_limit(120s)
  tab = open_page()
  for by_a_tab in [false, true] {
    tab.click("Higher")
    expect caption(tab) == "1 step higher"
    if by_a_tab {
      switch_to(tab, "Echo valley")
      switch_to(tab, "First crack")
    } else {
      tab.click("New call")
    }

    // As they're given, this lesson's calls only have the tones of a C major chord.
    expect caption(tab) == ""
    expect heights(tab, ".note").all(pitch => [0, 300, 500, 1000, 1200].has(pitch))
  }
}

test "J and K move the call, and do nothing once it can go no further" {
  set_time_limit(120s)
  tab = open_page()
  tab.click("Higher")
  tab.press("k")
  expect written_call(tab) == "yo E4, lo G4, ho E5" and caption(tab) == "2 steps higher"
  expect tab.is_disabled("Higher")

  sing(tab, [500, 700, 1200])
  tab.press("a")
  tab.press("k")
  expect written_call(tab) == "yo E4, lo G4, ho E5" and report(tab)[0] == "100 / 100"
  expect not is_sounding(tab) and chosen_keys(tab) == "ah easy"

  for _ in 0..2 { tab.press("j") }
  expect written_call(tab) == first_call and caption(tab) == "" and is_resi_singing(tab)
}

type Slip = of_a_key | of_a_second_finger | of_the_mouse

test "neither a key nor a button moves the call during a breath" {
  set_time_limit(120s)
  slip = each(Slip.all)
  tab = open_page()
  tab.click("Higher")

  // A finger holds the breath if another is to slip, and Space leaves the mouse free.
  if slip == :of_a_second_finger {
    tab.finger_down(css("#stage"), 500.0, down_to(400))
  } else {
    point(tab, 400)
    tab.key_down("space")
  }

  wait(500ms)
  match slip {
    :of_a_key => tab.press("j")
    :of_the_mouse => tab.click("Lower")
    :of_a_second_finger => {
      tab.finger_down("Lower", 10.0, 10.0, finger: 2)
      tab.finger_up(finger: 2)
    }
  }

  expect is_sounding(tab) and not is_resi_singing(tab) and caption(tab) == "1 step higher"
  for pitch in [600, 1100] {
    if slip == :of_a_second_finger {
      tab.finger_move(css("#stage"), 500.0, down_to(pitch))
    } else {
      point(tab, pitch)
    }

    wait(500ms)
  }

  if slip == :of_a_second_finger { tab.finger_up() } else { tab.key_up("space") }
  expect report(tab)[..2] == ["100 / 100", practice] and caption(tab) == "1 step higher"
}

fn expect_no_moves(tab: BrowserTab) {
  before = tab.screen()
  expect not tab.is_visible("Lower") and not tab.is_visible("Higher")
  for key in ["j", "k"] {
    tab.press(key)
    expect tab.screen() == before
  }
}

test "the fair and the valley have no such buttons, and J and K change nothing there" {
  set_time_limit(120s)
  tab = open_fair()
  tab.press("a")
  expect_no_moves(tab)

  var player = start_song(tab)
  player.jump(2100, 0)
  expect is_resi_singing(tab)
  expect_no_moves(tab)

  switch_to(tab, "Echo valley")
  sing(tab, [500, 1000], vowel_keys: "sg")
  expect_no_moves(tab)
  expect tab.count(css(".crack")) == 1
}

test "the hint for a short breath comes before the word that a call has no crack" {
  tab = open_page()
  for _ in 0..2 { tab.press("j") }
  tab.click(css("#stage"))
  expect speech(tab)
    == "Keep holding! The voice only sounds while you press, and each note needs a moment."
  tab.click("Listen")
  expect speech(tab) == no_crack
}
