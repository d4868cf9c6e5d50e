// What the page tests share: a tab, and ways to work it and to read it.
import test_tabs { BrowserTab, TestColor, css, open_blank_tab, wait }

pub fn scene() -> Text { css("#scene") }

// At this size the canvas is 780 by 900, so its pixels are the scene's own.
pub fn open_page() -> BrowserTab {
  tab = open_blank_tab()
  tab.resize(1140, 900)
  tab.set_frame_rate(20)
  tab.visit("/")
  tab
}

// A new page whose faucet has just been opened to 60%.
pub fn open_flowing_page() -> BrowserTab {
  tab = open_page()
  tab.type("Faucet", "60")
  tab
}

pub fn reading(tab: BrowserTab, id: Str) -> Text { tab.texts(css("#{id}")).join("|") }

// The figure that begins a reading such as "45% charged".
pub fn percent_in(tab: BrowserTab, id: Str) -> Int {
  reading(tab, id).cut('%').0.to_int() else panic("it isn't a percentage")
}

pub fn coach_title(tab: BrowserTab) -> Text { tab.texts(css(".coach h2")).join("|") }

// This reads the middle of the pixel, since its corner can round to the one before.
pub fn color(tab: BrowserTab, x: Int, y: Int) -> TestColor {
  tab.color_at(scene(), F64(x) + 0.5, F64(y) + 0.5)
}

pub fn is_water_at(tab: BrowserTab, x: Int, y: Int) -> Bool {
  seen = color(tab, x, y)
  seen.a > 150 and seen.b > 110 and seen.b >= seen.r
}

// How many pixels wide the stream is, just below the spout.
pub fn stream_width(tab: BrowserTab) -> Int {
  var width = 0
  for x in 490..510 {
    if is_water_at(tab, x, 165) { width += 1 }
  }

  width
}

pub fn is_comb_at(tab: BrowserTab, x: Int, y: Int) -> Bool {
  // This is on the comb's spine, between two of the marks that show its charge.
  seen = color(tab, x + 74, y - 11)
  seen.a == 255 and seen.r > 200 and seen.g < 150 and seen.b < 130
}

pub fn press_at(tab: BrowserTab, x: F64, y: F64) {
  tab.point_at(scene(), x, y)
  tab.pointer_down()
}

pub fn click_at(tab: BrowserTab, x: F64, y: F64) {
  press_at(tab, x, y)
  tab.pointer_up()
}

// Clicking on the wall brings the comb there.
pub fn hold_comb_at(tab: BrowserTab, x: F64, y: F64) {
  click_at(tab, x, y)
  wait(500ms)
}

pub fn charge_comb(tab: BrowserTab) {
  tab.click("Rub on sleeve")
  wait(3s)
}

// The middle of the water that crosses this level, between two distances from the left.
pub fn water_across(tab: BrowserTab, y: Int, from: Int, to: Int) -> Int? {
  var found = List<Int>()
  for x in from..to by 3 {
    if is_water_at(tab, x, y) { found.push(x) }
  }

  (try found.first() + try found.last()) / 2
}

// Which points on the line below the spout show water, from the break down to the sink.
pub fn beads(tab: BrowserTab) -> List<Bool> {
  List.filled_by(40, i => is_water_at(tab, 500, 480 + 7 * i))
}

pub fn drag(tab: BrowserTab, y: F64, from: F64, to: F64) {
  press_at(tab, from, y)
  tab.point_at(scene(), to, y)
  tab.pointer_up()
}

pub fn glass_places(tab: BrowserTab) -> (Text, Text) {
  (tab.value("Blue glass"), tab.value("Amber glass"))
}

// Picks the comb up from where it starts out, and drags it to each of these places in turn.
pub fn drag_comb_by(tab: BrowserTab, stops: [(Int, Int)]) {
  press_at(tab, 210.0, 425.0)
  for (x, y) in stops {
    tab.point_at(scene(), F64(x), F64(y))
    wait(400ms)
  }

  tab.pointer_up()
}

// A tapped stream in slow motion, which a full comb has been bending for eight seconds.
pub fn open_teased_stream() -> BrowserTab {
  tab = open_flowing_page()
  tab.click("Keep the beat")
  charge_comb(tab)
  hold_comb_at(tab, 325.0, 220.0)
  wait(8s)
  tab
}

// Under the strobe, its little drops pass the rims near x = 344, and its large ones near 452.
pub fn open_sorting_stream() -> BrowserTab {
  tab = open_flowing_page()
  tab.type("Spacing", "18")
  charge_comb(tab)
  hold_comb_at(tab, 325.0, 220.0)
  tab.click("Strobe")
  wait(1600ms)
  tab
}
