// What a player does, for the page tests to share.
import test_tabs { BrowserTab, css, wait }

// Points at a height of the stage, given as a pitch.
pub fn point(tab: BrowserTab, pitch: Int, across: Int = 500) {
  tab.point_at(css("#stage"), F64(across), F64(1520 - pitch))
}

pub fn readout(tab: BrowserTab) -> Text { tab.texts(css(".readout")).join("") }

pub fn is_sounding(tab: BrowserTab) -> Bool { tab.count(css(".singer .halo")) == 1 }
