import test_tabs { BoundingBox, BrowserTab, becomes_true, css, wait }
import ./player { drag, glass_places, hold_comb_at, open_page, open_sorting_stream, reading }

with test_tabs

// The tenths of a second in a reading such as "Won in 5.7 s".
fn tenths(words: Str) -> Int {
  figure = words.split(' ').list().first_where(word => word.has('.')) else panic("it has no time")
  figure.replace(".", "").to_int() else panic("it isn't a number")
}

fn wait_for_win(tab: BrowserTab, limit: Duration) -> Int {
  expect becomes_true(limit, () => reading(tab, "clock").starts_with("Won in "))
  tenths(reading(tab, "clock"))
}

test "a win is celebrated once, a pause adds nothing, and the best time stays until a reload" {
  set_time_limit(240s)
  tab = open_sorting_stream()
  expect tab.is_disabled("Give up") and reading(tab, "best-little_only") == "Not won yet"
  tab.click("Slow motion")
  tab.click("Little ones only")
  wait(2s)
  tab.click("Pause")
  expect reading(tab, "clock") == "2.0 s"
  wait(3s)
  expect reading(tab, "clock") == "2.0 s"
  tab.click("Play")
  time = wait_for_win(tab, 6s)
  expect 50 <= time <= 70 and reading(tab, "holds-blue") == "3% full, 20 little, 0 large"
  shown = "{time / 10}.{time % 10}"
  expect reading(tab, "best-little_only") == "Best {shown} s" and tab.is_disabled("Give up")
  wait(500ms)
  expect tab.count(css(".toast")) == 1
  expect tab.has_text(css(".toast"), "You won “Little ones only” in {shown} seconds!")

  tab.click("Naked eye")
  tab.click("Little ones only")
  expect reading(tab, "holds-blue") == "0% full, 0 little, 0 large"
  expect reading(tab, "clock") == "0.0 s" and tab.attribute("Naked eye", "aria-pressed") == "true"
  wait(500ms)
  tab.click("Empty it: blue glass")
  expect wait_for_win(tab, 2s) >= time + 25
  expect reading(tab, "best-little_only") == "Best {shown} s"
  expect reading(tab, "best-sort") == "Not won yet"
  tab.reload()
  expect reading(tab, "best-little_only") == "Not won yet"
}

test "\"Sort them\" is won on the page, and giving up leaves no time" {
  set_time_limit(240s)
  tab = open_sorting_stream()
  tab.type("Blue glass", "340")
  tab.type("Amber glass", "450")
  tab.click("Sort them")
  wait(500ms)
  tab.click("Give up")
  wait(1s)
  expect reading(tab, "clock") == "" and reading(tab, "best-sort") == "Not won yet"
  expect tab.count(css(".toast")) == 0
  tab.click("Sort them")
  expect 50 <= wait_for_win(tab, 2s) <= 70
}

test "\"Both sides\" locks the glasses against a drag and their sliders, until it's won" {
  set_time_limit(240s)
  tab = open_page()
  tab.type("Faucet", "60")
  player.charge_comb(tab)
  hold_comb_at(tab, 357.0, 466.0)
  tab.click("Both sides")
  expect glass_places(tab) == ("440", "560")
  expect tab.is_disabled("Blue glass") and tab.is_disabled("Amber glass")
  drag(tab, 790.0, 440.0, 300.0)
  drag(tab, 790.0, 560.0, 700.0)
  expect glass_places(tab) == ("440", "560")
  tab.click("Naked eye")
  expect wait_for_win(tab, 5s) <= 300
  drag(tab, 790.0, 440.0, 300.0)
  tab.type("Amber glass", "600")
  expect glass_places(tab) == ("300", "600")
}

// Where some things are, from the top of the coach, in a window of this size.
fn places(tab: BrowserTab, size: (Int, Int), targets: [Text]) -> List<BoundingBox> {
  tab.resize(size.0, size.1)
  top = tab.bounding_box(css(".coach")).y
  boxes = targets.flat_map(target => tab.bounding_boxes(target))
  tab.resize(1140, 900)
  boxes.map(box => BoundingBox { ..box, y: box.y - top })
}

// A test's scroll bars take no room. One that takes 15 pixels from the first four of these leaves
// the panel as wide as it is in the last four.
const windows: List<(Int, Int)> = [
  (320, 700), (330, 700), (390, 800), (1366, 650), (305, 700), (315, 700), (375, 800), (333, 700),
]

test "the controls stay put as the comb gets wet, dries by itself and is charged" {
  set_time_limit(240s)
  tab = open_page()
  tab.type("Faucet", "60")
  named: List<Text> = [
    "Damp day",
    "Spacing",
    "Tap the faucet",
    "Pause",
    "Empty it: blue glass",
    "Empty it: amber glass",
  ]

  first = windows.map(size => places(tab, size, named))
  hold_comb_at(tab, 450.0, 300.0)
  hold_comb_at(tab, 210.0, 425.0)
  expect reading(tab, "comb-words") == "Wet, with no pull"
  for i, size in windows { expect places(tab, size, named) == first[i] }
  wait(15s)
  expect reading(tab, "comb-words") == "No charge"
  for i, size in windows { expect places(tab, size, named) == first[i] }
  player.charge_comb(tab)
  expect reading(tab, "comb-words") == "100% charged"
  for i, size in windows { expect places(tab, size, named) == first[i] }
}
