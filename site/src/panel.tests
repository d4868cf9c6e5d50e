import test_tabs { BoundingBox, BrowserTab, becomes_true, css, wait }
import ./advice { Snag }
import ./challenges { Challenge }
import ./lessons { Lesson }
import ./player {
  drag, glass_places, hold_comb_at, open_flowing_page, open_page, open_sorting_stream, reading,
}

with test_tabs

// The tenths of a second in a reading such as "Won in 5.7 s".
fn tenths(words: Str) -> Int {
  figure = words.split(' ').list().first_where(word => word.has('.')) else panic("it has no time")
  figure.replace(".", "").to_int() else panic("it isn't a number")
}

fn wait_for_win(tab: BrowserTab, limit: Duration) -> Int {
  expect becomes_true(limit, () => reading(tab, "clock").starts_with("Won in "))
  tenths(reading(tab, "clock"))
}

test "a win is celebrated once, a pause adds nothing, and the best time stays until a reload" {
  set_time_limit(240s)
  tab = open_sorting_stream()
  expect tab.is_disabled("Give up") and reading(tab, "best-little_only") == "Not won yet"
  tab.click("Slow motion")
  tab.click("Little ones only")
  wait(2s)
  tab.click("Pause")
  expect reading(tab, "clock") == "2.0 s"
  wait(3s)
  expect reading(tab, "clock") == "2.0 s"
  tab.click("Play")
  time = wait_for_win(tab, 6s)
  expect 50 <= time <= 70 and reading(tab, "holds-blue") == "3% full, 20 little, 0 large"
  shown = "{time / 10}.{time % 10}"
  expect reading(tab, "best-little_only") == "Best {shown} s" and tab.is_disabled("Give up")
  wait(500ms)
  expect tab.count(css(".toast")) == 1
  expect tab.has_text(css(".toast"), "You won “Little ones only” in {shown} seconds!")

  tab.click("Naked eye")
  tab.click("Little ones only")
  expect reading(tab, "holds-blue") == "0% full, 0 little, 0 large"
  expect reading(tab, "clock") == "0.0 s" and tab.attribute("Naked eye", "aria-pressed") == "true"
  wait(500ms)
  tab.click("Empty it: blue glass")
  expect wait_for_win(tab, 2s) >= time + 25
  expect reading(tab, "best-little_only") == "Best {shown} s"
  expect reading(tab, "best-sort") == "Not won yet"
  tab.reload()
  expect reading(tab, "best-little_only") == "Not won yet"
}

// Waits for "Little ones only" to be won, and returns its time and the words that announce it.
fn wait_for_cheer(tab: BrowserTab) -> (Int, Text) {
  time = wait_for_win(tab, 8s)
  wait(500ms)
  shown = tab.texts(css(".toast")).join("|")
  (time, shown.strip_suffix(" ×") else panic("it has no button to close it"))
}

test "a first win is announced as the best time, and a slower one isn't" {
  set_time_limit(300s)
  tab = player.open_teased_stream()
  tab.click("Little ones only")
  (best, first_cheer) = wait_for_cheer(tab)
  expect first_cheer.ends_with("{best / 10}.{best % 10} seconds! That's your best time.")
  expect becomes_true(10s, () => tab.count(css(".toast")) == 0)
  tab.click("Little ones only")
  wait(3s)
  tab.click("Empty it: blue glass")
  (slower, second_cheer) = wait_for_cheer(tab)
  expect slower > best and second_cheer.ends_with("{slower / 10}.{slower % 10} seconds!")
}

test "\"Sort them\" is won on the page, and giving up leaves no time" {
  set_time_limit(240s)
  tab = open_sorting_stream()
  tab.type("Blue glass", "340")
  tab.type("Amber glass", "450")
  tab.click("Sort them")
  wait(500ms)
  tab.click("Give up")
  wait(1s)
  expect reading(tab, "clock") == "" and reading(tab, "best-sort") == "Not won yet"
  expect tab.count(css(".toast")) == 0
  tab.click("Sort them")
  expect 50 <= wait_for_win(tab, 2s) <= 70
}

test "\"Both sides\" locks the glasses against a drag and their sliders, until it's won" {
  set_time_limit(240s)
  tab = open_flowing_page()
  player.charge_comb(tab)
  hold_comb_at(tab, 357.0, 466.0)
  tab.click("Both sides")
  expect glass_places(tab) == ("440", "560")
  expect tab.is_disabled("Blue glass") and tab.is_disabled("Amber glass")
  drag(tab, 790.0, 440.0, 300.0)
  drag(tab, 790.0, 560.0, 700.0)
  expect glass_places(tab) == ("440", "560")
  tab.click("Naked eye")
  expect wait_for_win(tab, 5s) <= 300
  drag(tab, 790.0, 440.0, 300.0)
  tab.type("Amber glass", "600")
  expect glass_places(tab) == ("300", "600")
}

test "on the page, a stream on the walls of both glasses all goes into blue, and wins nothing" {
  set_time_limit(120s)
  tab = open_flowing_page()
  tab.type("Blue glass", "450")
  tab.type("Amber glass", "550")
  tab.type("Spacing", "19")
  tab.click("Naked eye")
  wait(1s)
  tab.click("Sort them")
  wait(1700ms)
  expect reading(tab, "clock") == "10.2 s"
  expect reading(tab, "holds-amber") == "0% full, 0 little, 0 large"
  blue = reading(tab, "holds-blue")
  expect any little in 31..=34 {
    any large in 31..=34 { blue.ends_with("% full, {little} little, {large} large") }
  }
}

// Where the controls are, from the top of the coach. The books count too, since a panel that's
// scrolled to its end would move if they got shorter.
fn controls(tab: BrowserTab) -> List<BoundingBox> {
  top = tab.bounding_box(css(".coach")).y
  tab.bounding_boxes(css(".panel button, .panel input, .books"))
    .map(box => BoundingBox { ..box, y: box.y - top })
}

fn has_room_for_its_words(tab: BrowserTab) -> Bool {
  box = tab.bounding_box(css(".coach"))
  lines = tab.bounding_boxes(css(".coach p, .coach li"))
  lines.all(line => line.y + line.height <= box.y + box.height - 8.0)
}

fn in_each_window(tab: BrowserTab, windows: [(Int, Int)], look: fn(Int)) {
  for i, size in windows {
    tab.resize(size.0, size.1)
    look(i)
  }

  tab.resize(1140, 900)
}

// Someone who checks, in windows of several sizes, that all the controls are where they were at
// first.
data Surveyor {
  tab: BrowserTab,
  windows: List<(Int, Int)>,
  first: List<List<BoundingBox>>,
  titles: Set<Text> = Set(),
}

fn Surveyor.new(tab: BrowserTab, windows: [(Int, Int)]) -> Surveyor {
  var first = List<List<BoundingBox>>()
  in_each_window(tab, windows, _ => first.push(controls(tab)))
  Surveyor { tab, windows, first }
}

// Waits for the coach to show this title, and then looks in each window.
fn Surveyor.check(edit self, title: Str) {
  expect becomes_true(3s, () => player.coach_title(@tab) == title)
  _ = @titles.add(title)
  in_each_window(@tab, @windows, i => {
    expect controls(@tab) == @first[i]
    expect has_room_for_its_words(@tab)
  })
}

// A test's scroll bars take no room. One that takes 15 pixels from the first four of these leaves
// the panel as wide as it is in the last four.
const scrolling_windows: List<(Int, Int)> = [
  (320, 700), (330, 700), (390, 800), (1366, 650), (305, 700), (315, 700), (375, 800), (333, 700),
]

const all_widths: List<(Int, Int)> =
  [305, 320, 327, 333, 340, 348, 360, 375, 390, 430, 820, 1366].map(width => (width, 900))

test "the controls stay put as the comb gets wet, dries by itself and is charged" {
  set_time_limit(240s)
  tab = open_flowing_page()
  var surveyor = Surveyor(tab, scrolling_windows)
  hold_comb_at(tab, 450.0, 300.0)
  hold_comb_at(tab, 210.0, 425.0)
  expect reading(tab, "comb-words") == "Wet, with no pull"
  surveyor.check("The comb got wet")
  wait(15s)
  expect reading(tab, "comb-words") == "No charge"
  surveyor.check("Charge the comb")
  player.charge_comb(tab)
  expect reading(tab, "comb-words") == "100% charged"
  surveyor.check("Bend the stream")
}

test "at any width, no lesson, warning or reading moves a control" {
  set_time_limit(400s)
  tab = open_page()
  tab.click("Naked eye")
  var surveyor = Surveyor(tab, all_widths)
  surveyor.check("Open the faucet")
  tab.click("Pause")
  surveyor.check("The water is paused")
  tab.click("Play")
  tab.type("Faucet", "0")
  surveyor.check("The faucet is shut")
  tab.type("Faucet", "60")
  hold_comb_at(tab, 450.0, 300.0)
  surveyor.check("The comb got wet")
  tab.click("Dry on towel")
  surveyor.check("Charge the comb")
  player.charge_comb(tab)
  surveyor.check("Bend the stream")
  tab.click("Damp day")
  wait(500ms)
  surveyor.check("It's a damp day")
  tab.click("Dry day")
  surveyor.check("Charge the comb again")
  player.charge_comb(tab)
  hold_comb_at(tab, 325.0, 220.0)
  surveyor.check("Scatter the drops")
  hold_comb_at(tab, 200.0, 260.0)
  hold_comb_at(tab, 357.0, 466.0)
  surveyor.check("Tap out a beat")
  hold_comb_at(tab, 210.0, 425.0)
  tab.click("Keep the beat")
  surveyor.check("Stop time")
  for (drift, title) in [("0", "Make water climb"), ("-1", "Fill the glass")] {
    tab.click("Strobe")
    tab.type("Flash timing", drift)
    wait(100ms)
    tab.click("Naked eye")
    surveyor.check(title)
  }

  // Two minutes of the water's time make long readings, and sums that need two lines.
  tab.type("Blue glass", "250")
  tab.type("Amber glass", "500")
  wait(20s)
  expect reading(tab, "holds-amber").size >= "100% full, 100 little, 100 large".size
  surveyor.check("Too close to the spout")
  tab.click("Count afresh")
  tab.type("Amber glass", "650")
  tab.click("Empty it: amber glass")
  tab.type("Blue glass", "368")
  hold_comb_at(tab, 372.0, 215.0)
  wait(3s)
  surveyor.check("The kitchen is yours")
  expect Lesson.all.all(lesson => surveyor.titles.has(lesson.title))
  expect Snag.all.all(snag => snag == :too_slow or surveyor.titles.has(snag.title))
}

test "at any width, nothing that the coach says during a challenge moves a control" {
  set_time_limit(400s)
  challenge = each(Challenge.little_only, Challenge.sort, Challenge.both_sides)
  tab = open_flowing_page()
  tab.click("Naked eye")
  tab.click(challenge.title)
  var surveyor = Surveyor(tab, all_widths)
  surveyor.check("Charge the comb again")
  player.charge_comb(tab)
  surveyor.check(challenge.title)
  tab.click("Damp day")
  surveyor.check("It's a damp day")
  tab.click("Dry day")
  if challenge == :both_sides { return }
  tab.type("Blue glass", "250")
  tab.type("Amber glass", "500")
  wait(1s)
  expect tab.texts(css(".coach p b")) == ["A wrong drop! Empty the amber glass."]
  surveyor.check(challenge.title)
  tab.type("Spacing", "30")
  surveyor.check("Tap a little faster")
}
