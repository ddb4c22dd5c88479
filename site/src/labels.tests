import test_tabs { BrowserTab, css, open_tab, wait }
import ./helpers { sheets_of_calls, sheets_of_lines, sheets_of_moved_calls }
import ./player { pick, switch_to }
import ./voice { Effort, Pose, Vowel }

test "in a laptop's window, both labels have room whatever the call, the vowel and the effort" {
  set_time_limit(120s)
  (vowel, effort) = (each(Vowel.all), each(Effort.all))
  cliff = Pose { pitch: 0, vowel, effort }.cliff()
  room = Room { width: 5600, height: 3500 }
  for sheet in sheets_of_calls() + sheets_of_moved_calls() + sheets_of_lines() {
    expect place_label(sheet, room, cliff.top, :head) is not none
    expect place_label(sheet, room, cliff.foot, :chest) is not none
  }
}

test "where there's room, a label also keeps off the marks above a note" {
  // The first song starts on C4, just under the foot of the cliff on oo.
  (sheet, room) = (sheets_of_lines()[0], Room { width: 5600, height: 4000 })
  expect place_label(sheet, room, 750, :chest) == Spot { left: 240, is_above: true }
  expect (place_label(sheet, room, 350, :chest)?.left else 0) > 240
}

// Returns how many labels there are.
fn expect_clear(tab: BrowserTab) -> Int {
  if tab.count(css(".label")) == 0 { return 0 }
  stage = tab.bounding_box(css("#stage"))
  (labels, notes) = (tab.bounding_boxes(css(".label")), tab.bounding_boxes(css(".note")))
  for label in labels {
    expect stage.x < label.x and label.x + label.width <= stage.x + stage.width + 0.5
    expect not notes.any(note => note.overlaps(label))
  }

  labels.size
}

test "on ee, the lower label makes way for a first C4, and still touches its edge" with test_tabs {
  tab = open_tab("/")
  before = tab.bounding_box(css(".label.chest"))
  expect (before.y + before.height - tab.bounding_box(css(".edge.chest")).y).abs() <= 2.0
  tab.press("g")
  expect expect_clear(tab) == 2
  wait(1s)
  after = tab.bounding_box(css(".label.chest"))
  expect after.x == before.x and (after.y - tab.bounding_box(css(".edge.chest")).y).abs() <= 2.0
}

test "no label overlaps a note as drawn, on any vowel and effort, down to the smallest stage"
    with test_tabs {
  set_time_limit(5m)
  (width, height) = each((1280, 800), (821, 544), (961, 340), (561, 600))
  tab = open_tab("/")
  tab.set_frame_rate(1)
  tab.resize(width, height)
  for place in ["The summit", "Village fair"] {
    switch_to(tab, place)

    // A click hushes Resi, whose singing would hide a label.
    if place == "Village fair" { pick(tab, "Edelweiss") } else { tab.click(css("#stage")) }
    var seen = 0
    for vowel in ["a", "s", "d", "f", "g"] {
      tab.press(vowel)
      for effort in ["1", "2", "3"] {
        tab.press(effort)
        seen += expect_clear(tab)
      }
    }

    expect seen > 15
  }
}
