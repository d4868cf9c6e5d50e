import test_tabs { css, wait }
import ./player { click_at, open_flowing_page, open_page, reading, stream_width }

with test_tabs

test "the faucet starts at a trickle, and its slider thickens the stream or stops it" {
  tab = open_page()
  wait(200ms)
  expect reading(tab, "opening-words") == "10% open" and stream_width(tab) == 8
  tab.type("Faucet", "100")
  wait(1s)
  expect reading(tab, "opening-words") == "100% open" and 12 <= stream_width(tab) <= 14
  tab.type("Faucet", "0")
  wait(1s)
  expect reading(tab, "opening-words") == "Shut" and stream_width(tab) == 0
}

test "the sleeve and the towel are painted where the comb finds them, at any size" {
  tab = open_page()
  wait(200ms)
  wool = tab.color_at(css("#room"), 100.0, 572.0)
  expect wool.r > 120 and wool.b < 80
  expect tab.color_at(css("#room"), 100.0, 200.0).r > 160

  // A window that's 200 pixels wider moves the scene 100 to the right.
  tab.resize(1340, 900)
  wait(200ms)
  expect tab.color_at(css("#room"), 100.0, 200.0).r < 60
  expect tab.color_at(css("#room"), 200.0, 200.0).r > 160
}

test "tapping the spout in rhythm sets the spoon going at that beat, and leaves the comb alone" {
  tab = open_page()
  click_at(tab, 540.0, 80.0)
  expect reading(tab, "beat-words") == "Left to chance"
  for _ in 0..3 {
    wait(400ms)
    click_at(tab, 540.0, 80.0)
  }

  expect reading(tab, "beat-words") == "2.5 taps a second" and tab.is_checked("Keep the beat")
  expect tab.value("Spacing") == "25" and player.is_comb_at(tab, 210, 425)
}

test "the spoon follows its slider and its switch, and remembers its beat" {
  tab = open_page()
  tab.type("Spacing", "20")
  wait(100ms)
  expect reading(tab, "beat-words") == "3.1 taps a second"
  expect player.color(tab, 372, 92).a == 255
  tab.click("Keep the beat")
  wait(100ms)
  expect reading(tab, "beat-words") == "Left to chance" and player.color(tab, 372, 92).a == 0
  tab.click("Keep the beat")
  expect reading(tab, "beat-words") == "3.1 taps a second"
}

test "the strobe starts the spoon and holds the beads still, until the beat is stopped" {
  tab = open_flowing_page()
  tab.click("Strobe")
  wait(3s)
  expect tab.is_checked("Keep the beat") and reading(tab, "drift-words") == "On the beat"
  held = player.beads(tab)
  expect 8 <= held.count(is_water => is_water) <= 24
  wait(730ms)
  expect player.beads(tab) == held

  tab.type("Flash timing", "-6")
  wait(400ms)
  expect reading(tab, "drift-words") == "Early: beads climb" and player.beads(tab) != held
  tab.click("Keep the beat")
  expect reading(tab, "drift-words") == "No beat to follow"
}

test "late flashes are said to make the beads sink, and don't finish the lesson on climbing" {
  tab = open_flowing_page()
  tab.click("Strobe")
  tab.type("Flash timing", "3")
  expect reading(tab, "drift-words") == "Late: beads sink"
  wait(1s)
  expect tab.name_of(css(".beads")) == "3 of 8 done"
}

test "the slider for the flash timing goes 8 ticks either way" {
  tab = open_page()
  tab.click("Strobe")
  for (key, drift) in [("home", "-8"), ("end", "8")] {
    tab.press_in("Flash timing", key)
    expect tab.value("Flash timing") == drift
  }
}

test "the water stands still while it's paused, and choosing a view starts it again" {
  tab = open_page()
  tab.click("Pause")
  wait(100ms)
  held = player.beads(tab)
  wait(500ms)
  expect held.has(true) and player.beads(tab) == held and tab.is_visible("Play")
  tab.click("Slow motion")
  wait(500ms)
  expect player.beads(tab) != held and tab.is_visible("Pause")
}

test "a drop that the comb picks up while the water is paused leaves the picture and the books" {
  tab = open_page()
  tab.click("Pause")
  wait(100ms)
  totals = tab.texts(css("#totals dd"))
  y = 480 + 7 * (player.beads(tab).find(true) else panic("there are no drops"))
  player.hold_comb_at(tab, 300.0, F64(y))
  player.hold_comb_at(tab, 480.0, F64(y))
  player.hold_comb_at(tab, 300.0, F64(y))
  expect reading(tab, "comb-words") == "Wet, with no pull"
  expect not player.is_water_at(tab, 500, y) and tab.texts(css("#totals dd")) != totals
}

test "while it's paused in any view, the picture shows just the water that the comb can touch" {
  set_time_limit(120s)
  tab = open_page()
  tab.click(each("Naked eye", "Slow motion", "Strobe"))
  wait(700ms)
  tab.click("Pause")
  wait(100ms)
  shown = player.beads(tab)
  expect shown.has(true)

  // This sweeps up the drops down to 599, which is the first 18 of those points.
  for (x, y) in [(300.0, 440.0), (480.0, 440.0), (480.0, 600.0), (300.0, 600.0)] {
    player.hold_comb_at(tab, x, y)
  }

  left = player.beads(tab)
  expect shown[..18].has(true) and not left[..18].has(true)
  expect left[23..].has(true) and left[23..] == shown[23..]
}

test "to the naked eye, the beads blur into a streak with no gaps" {
  tab = open_flowing_page()
  tab.type("Spacing", "18")
  tab.click("Naked eye")
  wait(2s)
  for y in 480..760 by 14 { expect 20 < player.color(tab, 500, y).a < 200 }
}

test "bending the stream fills the glass, which is painted as full as it says" {
  set_time_limit(120s)
  tab = open_flowing_page()
  player.charge_comb(tab)
  expect reading(tab, "holds-blue") == "0% full, 0 little, 0 large"
    and not player.is_water_at(tab, 368, 836)
  player.hold_comb_at(tab, 365.0, 220.0)
  tab.click("Naked eye")
  wait(1500ms)
  tab.click("Pause")
  wait(100ms)

  // The glass is 105 pixels deep, and its bottom is at 842. The surface is 10 pixels across.
  percent = player.percent_in(tab, "holds-blue")
  surface = 842 - percent * 105 / 100
  expect 20 < percent < 80
  expect player.is_water_at(tab, 410, surface + 7) and not player.is_water_at(tab, 410, surface - 8)
  tab.click("Empty it: blue glass")
  wait(100ms)
  expect reading(tab, "holds-blue") == "0% full, 0 little, 0 large"
    and not player.is_water_at(tab, 410, 836)
}
