import test_tabs { BrowserTab, css, open_tab, role, wait }
import ./player {
  call_pitches, find_call, open_page, point, report, sing, speech, switch_to, total, trace,
}

with test_tabs

fn stars(tab: BrowserTab) -> Text { tab.name_of(css(".report .stars")) }

test "a true reply gets three stars" {
  tab = open_tab("/")
  sing(tab, [300, 500, 1000])
  expect report(tab) == ["100 / 100", "Notes 3 of 3 in tune 100%", "Cracks 1 of 1 landed 100%"]
  expect stars(tab) == "3 of 3 stars" and speech(tab).starts_with("Juchhu!")
  expect tab.texts(css(".mark")) == ["✓", "✓", "✓", "✓"]
}

test "notes light up as they're sung, and nothing is judged until the breath ends" {
  tab = open_tab("/")
  trace(tab, [300, 500])
  expect tab.texts(css(".note.hit b")) == ["yo", "lo"] and tab.count(css(".sign.hit")) == 0
  expect report(tab).is_empty() and tab.count(css(".mark")) == 0
  tab.pointer_up()
  expect report(tab) == ["33 / 100", "Notes 2 of 3 in tune 66%", "Cracks 0 of 1 landed 0%"]
  expect tab.texts(css(".mark")) == ["✓", "✓", "✕", "✕"] and stars(tab) == "0 of 3 stars"
}

test "stray cracks and extra notes are counted, and the strays are shown" {
  tab = open_tab("/")
  sing(tab, [300, 1200, 500, 1000])
  expect report(tab)
    == ["63 / 100", "Notes 3 of 3 in tune, 1 extra 94%", "Cracks 1 of 1 landed, 2 stray 33%"]
  expect tab.count(css(".crack")) == 3 and tab.count(css(".crack.stray")) == 2
  expect stars(tab) == "1 of 3 stars"
  expect tab.attribute(css(".half:last-child .bar"), "style") == "--filled: 33%;"
}

test "belting the right tune without its crack earns no star" {
  tab = open_tab("/")
  tab.press("3")
  sing(tab, [300, 500, 1000])
  expect report(tab) == ["50 / 100", "Notes 3 of 3 in tune 100%", "Cracks 0 of 1 landed 0%"]
  expect tab.attribute("easy", "aria-pressed") == "true"
}

test "a click that's too short to be a note gets a hint and no score" {
  tab = open_tab("/")
  tab.click(css("#stage"))
  expect speech(tab).starts_with("Keep holding!") and report(tab).is_empty()
}

test "a small leap cracks if the vowel changes with it" {
  tab = open_tab("/")
  switch_to(tab, "Yo-hee")
  words = tab.texts(css(".note b"))
  for index, pitch in call_pitches(tab) {
    point(tab, pitch)
    tab.press(match words[index] {
      "hee" => "g"
      "hoo" => "f"
      else => "s"
    })

    if index == 0 { tab.pointer_down() }
    wait(300ms)
  }

  tab.pointer_up()
  expect report(tab)[0] == "100 / 100" and earned(tab, 4) == 3 and earned(tab, 1) == 0
}

test "a new call doesn't inherit the last reply, and a star leads on to the next lesson" {
  tab = open_tab("/")
  sing(tab, [300, 500, 1000])
  tab.click("New call")
  wait(3s)
  expect report(tab).is_empty()
    and tab.count(css(".ribbon")) == 0
    and not tab.is_visible("Next lesson")
  sing(tab, call_pitches(tab))
  tab.click("Next lesson")
  expect tab.texts(css("h2")) == ["There and back"] and report(tab).is_empty()
}

fn earned(tab: BrowserTab, lesson: Int) -> Int {
  tab.count(css("[role=tab]:nth-child({lesson}) .earned"))
}

test "a lesson keeps the stars of its best reply, even after a reload" {
  tab = open_tab("/")
  expect earned(tab, 1) == 0
  sing(tab, [300, 1200, 500, 1000])
  expect earned(tab, 1) == 1
  sing(tab, [300, 500, 1000])
  sing(tab, [300])
  tab.reload()
  expect earned(tab, 1) == 3 and earned(tab, 2) == 0
}

test "a reply that's cut short by another lesson scores in neither" {
  tab = open_tab("/")
  trace(tab, [300, 500, 1000])
  tab.press_in(css("[role=tab]", showing: "First crack"), "right")
  tab.pointer_up()
  expect tab.texts(css("h2")) == ["There and back"] and report(tab).is_empty()
  expect earned(tab, 1) == 0 and earned(tab, 2) == 0
}

test "saved progress that makes no sense is set aside" {
  tab = open_tab("/")
  tab.store(:local, "progress", `{"bests":{"crack":80}}`)
  tab.reload()
  expect earned(tab, 1) == 2
  tab.store(:local, "progress", `{"bests":{"crack":9000}}`)
  tab.reload()
  expect earned(tab, 1) == 0
}

const held = 400ms
const hurried = 100ms

test "cracks that were right land, though the notes before them were hurried" {
  set_time_limit(120s)
  tab = open_page()
  find_call(tab, "There and back", "yo E4, ho C5, lo E4, lo C4")
  sing(tab, [500, 1000, 500, 300], holds: [hurried, hurried, held, held])
  expect report(tab) == ["75 / 100", "Notes 2 of 4 in tune 50%", "Cracks 2 of 2 landed 100%"]
  expect stars(tab) == "1 of 3 stars" and speech(tab).starts_with("I didn't hear “yo” on E4.")
  expect tab.texts(css(".note .mark")) == ["✕", "✕", "✓", "✓"]
  expect tab.texts(css(".sign .mark")) == ["✓", "✓"] and tab.count(css(".crack.stray")) == 0

  sing(tab, [500, 1000, 500, 300], holds: [held, hurried, hurried, held])
  expect report(tab) == ["75 / 100", "Notes 2 of 4 in tune 50%", "Cracks 2 of 2 landed 100%"]
  expect tab.texts(css(".note .mark")) == ["✓", "✕", "✕", "✓"]
}

test "of two notes that were swapped, the one that lands the crack counts" {
  tab = open_tab("/")
  sing(tab, [300, 1000, 500], holds: [held])
  expect report(tab)
    == ["55 / 100", "Notes 2 of 3 in tune, 1 extra 60%", "Cracks 1 of 1 landed, 1 stray 50%"]
}

const half_of_the_notes = "A star takes at least half of the notes."

test "one note and a blind flick earn no star, and the report says why" {
  tab = open_tab("/")
  for (pitches, holds) in [
    ([300, 900].list(), [held, hurried].list()),
    ([300, 400, 900].list(), [held].list()),
  ] {
    sing(tab, pitches, holds: holds)
    expect report(tab)
      == ["59 / 100", "Notes 1 of 3 in tune 33%", "Cracks 1 of 1 landed 100%", half_of_the_notes]
    expect stars(tab) == "0 of 3 stars" and not tab.is_visible("Next lesson")
    expect earned(tab, 1) == 0 and tab.stored(:local, "progress") == `{"bests":{"crack":59}}`
  }

  sing(tab, [300, 1000], holds: [held])
  expect report(tab) == ["83 / 100", "Notes 2 of 3 in tune 66%", "Cracks 1 of 1 landed 100%"]
  expect stars(tab) == "2 of 3 stars" and tab.is_visible("Next lesson")

  // Too few notes are only mentioned if they've lowered the score.
  sing(tab, [300], holds: [held])
  expect report(tab) == ["16 / 100", "Notes 1 of 3 in tune 33%", "Cracks 0 of 1 landed 0%"]
}

test "two notes of four are enough for a star, even out of tune, and one isn't" {
  set_time_limit(120s)
  tab = open_page()
  find_call(tab, "There and back", "yo E4, ho C5, lo E4, lo C4")

  // The pointer leans toward the tones, so this sings the C4 0.3 of a step sharp.
  sing(tab, [500, 1000, 500, 340], holds: [hurried, hurried, held, held])
  expect report(tab) == ["73 / 100", "Notes 1 of 4 in tune 46%", "Cracks 2 of 2 landed 100%"]
  expect stars(tab) == "1 of 3 stars"

  sing(tab, [500, 1000, 500, 300], holds: [hurried, hurried, held, hurried])
  expect report(tab)
    == ["59 / 100", "Notes 1 of 4 in tune 25%", "Cracks 2 of 2 landed 100%", half_of_the_notes]
  expect stars(tab) == "0 of 3 stars" and not tab.is_visible("Next lesson")
}

test "a star that an earlier flick earned stays" {
  tab = open_tab("/")
  tab.store(:local, "progress", `{"bests":{"crack":66}}`)
  tab.reload()
  sing(tab, [300, 900], holds: [held, hurried])
  expect earned(tab, 1) == 1 and tab.stored(:local, "progress") == `{"bests":{"crack":66}}`
}

test "Resi says which edge of the cliff a missed crack is at, and counts the extra notes" {
  set_time_limit(120s)
  tab = open_page()
  tab.press("3")
  sing(tab, [300, 500, 1000], holds: [500ms])
  expect total(tab) == ["50 / 100"]
  expect speech(tab)
    == "I missed the crack on the way to “ho” on C5. With “oh” and easy, that leap is the one that takes you over the top of the cliff."

  sing(tab, [300, 400, 500, 700, 1000], holds: [500ms])
  expect total(tab) == ["94 / 100"]
  expect speech(tab)
    == "Good cracks! You also held 2 notes that I didn't. Leap briskly, and rest only when you land."

  find_call(tab, "There and back", "yo C4, ho C5, lo E4, lo C4")
  sing(
    tab,
    [300, 1000, 1000, 500, 300],
    holds: [500ms, 250ms, 250ms, 500ms, 500ms],
    vowel_keys: "ssd",
  )
  expect total(tab) == ["66 / 100"]
  expect speech(tab)
    == "I missed the crack on the way to “lo” on E4. With “oh” and easy, that leap is the one that takes you past the foot of the cliff."
}
