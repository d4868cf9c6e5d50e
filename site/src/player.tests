// What the page tests share: a tab, and ways to read its picture.
import test_tabs { BrowserTab, TestColor, css, open_blank_tab }

pub fn scene() -> Text { css("#scene") }

// At this size the canvas is 780 by 900, so its pixels are the scene's own.
pub fn open_page() -> BrowserTab {
  tab = open_blank_tab()
  tab.resize(1140, 900)
  tab.set_frame_rate(20)
  tab.visit("/")
  tab
}

pub fn reading(tab: BrowserTab, id: Str) -> Text { tab.texts(css("#{id}")).join("|") }

// This reads the middle of the pixel, since its corner can round to the one before.
pub fn color(tab: BrowserTab, x: Int, y: Int) -> TestColor {
  tab.color_at(scene(), F64(x) + 0.5, F64(y) + 0.5)
}

pub fn is_water_at(tab: BrowserTab, x: Int, y: Int) -> Bool {
  seen = color(tab, x, y)
  seen.a > 150 and seen.b > 110 and seen.b >= seen.r
}

// How many pixels wide the stream is, just below the spout.
pub fn stream_width(tab: BrowserTab) -> Int {
  var width = 0
  for x in 490..510 {
    if is_water_at(tab, x, 165) { width += 1 }
  }

  width
}
