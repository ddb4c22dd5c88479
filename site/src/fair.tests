import test_tabs { BrowserTab, css, open_tab, wait }
import ./player { chosen_keys, is_sounding, open_fair, pick, sing }

with test_tabs

fn notes(tab: BrowserTab) -> List<Text> { tab.texts(css(".note")) }

fn picked(tab: BrowserTab) -> List<Text> { tab.texts(css(".choices [aria-pressed=true]")) }

// The stars on each song and then on each pace.
fn stars_on_choices(tab: BrowserTab) -> List<Int> {
  ["Song", "Pace"].flat_map(
    group => [1, 2, 3].list()
      .map(nth => tab.count(css("[aria-label={group}] button:nth-child({nth}) .earned")))
  )
}

test "the fair comes after the summit, and shows the first line with its longer notes wider" {
  tab = open_fair()
  expect tab.texts(css("[role=tab] > span:first-child"))[5..]
    == ["The summit", "Village fair", "Echo valley"]
  expect picked(tab) == ["Cowbells", "Walk"]
  expect notes(tab)
    == ["yo C4 in chest", "lo E4 in chest", "ho C5 in head", "lo E4 in chest", "lo C4 in chest"]

  widths = tab.bounding_boxes(css(".note")).map(box => box.width)
  expect widths[1] < widths[0] < widths[4] and (widths[0] - widths[2]).abs() < 1.0
}

test "with no song running, singing is free and unscored" {
  tab = open_fair()
  sing(tab, [300, 500, 1000, 500, 300])
  expect tab.count(css(".crack")) == 2 and tab.count(css(".hit, .mark, .report, .earned")) == 0
  expect tab.stored(:local, "progress") is none
  tab.press("m")
  expect is_sounding(tab)
}

test "picking a song shows its first line, on its first vowel and effort" {
  tab = open_fair()
  pick(tab, "Chamois")
  pick(tab, "Dance")
  expect picked(tab) == ["Chamois", "Dance"] and chosen_keys(tab) == "ah belt"
  expect tab.texts(css(".note b")) == ["ya", "la", "la", "hee", "la"]
}

test "each song shows its stars at the picked pace, and each pace the picked song's" {
  tab = open_fair()
  saved = `{"bests":{"cowbells walk":68,"cowbells dance":80,"chamois dance":95}}`
  tab.store(:local, "progress", saved)
  expect stars_on_choices(tab) == [1, 0, 0, 0, 1, 2]
  pick(tab, "Dance")
  pick(tab, "Chamois")
  expect stars_on_choices(tab) == [2, 0, 3, 0, 0, 3]
}
