import test_tabs { BrowserTab, css, open_tab, role, wait }
import ./player { is_sounding, point, readout, total, trace }

with test_tabs

test "a call can be answered with the keyboard alone" {
  tab = open_tab("/")
  tab.focus(css("#stage"))
  tab.key_down("space")
  for key in ["up", "up", "shift+up"] {
    if readout(tab) != "D4 in chest" { wait(300ms) }
    tab.press(key)
  }

  wait(300ms)
  tab.key_up("space")
  expect total(tab) == ["100 / 100"]
}

test "the vowel can change with a leap, while Shift is still down" {
  tab = open_tab("/")
  tab.focus(css("#stage"))
  tab.key_down("space")
  tab.press("shift+up")
  tab.press("shift+g")
  expect readout(tab) == "A4 in head"
}

test "the arrows stop at the ends of the range" {
  tab = open_tab("/")
  for _ in 0..4 { tab.press_in(css("#stage"), "shift+up") }
  expect readout(tab) == "G5 in head"
  for _ in 0..4 { tab.press("shift+down") }
  expect readout(tab) == "G3 in chest"
}

test "Space sings over the stage, and presses a button elsewhere" {
  tab = open_tab("/")
  tab.press_in("Listen", "space")
  expect tab.count(css(".teacher")) == 1
  point(tab, 1000)
  tab.key_down("space")
  expect is_sounding(tab) and readout(tab) == "C5 in head"
  tab.key_up("space")
  expect not is_sounding(tab)
}

test "only what began a breath can end it" {
  tab = open_tab("/")
  trace(tab, [300])
  for key in ["space", "l", "n", "m"] { tab.press(key) }
  expect is_sounding(tab) and tab.texts(css(".note.hit b")) == ["yo"]
  tab.pointer_up()
  tab.press("l")
  expect tab.count(css(".teacher")) == 1
}

test "opening the help in the middle of a breath doesn't leave the voice stuck on" {
  tab = open_tab("/")
  tab.focus(css("#stage"))
  tab.key_down("space")
  tab.click("How it works")
  tab.key_up("space")
  expect not is_sounding(tab)
}

test "the help lists the keys, and closes" {
  tab = open_tab("/")
  tab.click("How it works")
  expect tab.has_text(role(:dialog), "Sing “ee”")
  rows = tab.texts(css("dialog dl > *"))
  expect rows.has("Move the call lower J") and rows.has("Move the call higher K")
  tab.press("escape")
  expect tab.count(role(:dialog)) == 0
}

fn stands_at(tab: BrowserTab, across: Str) -> Bool {
  tab.attribute(css(".singer"), "style")?.contains("left: {across};") == true
}

test "the arrows walk the singer as far as the edge, and do nothing with Ctrl" {
  tab = open_tab("/")
  tab.focus(css("#stage"))
  expect stands_at(tab, "7.5%")
  for (key, across) in [("right", "12.5%"), ("left", "7.5%"), ("left", "2.5%"), ("left", "0%")] {
    tab.press(key)
    expect stands_at(tab, across)
  }

  tab.press("ctrl+up")
  expect readout(tab) == "C4 in chest"
}
