import test_tabs { BrowserTab, becomes_true, css, wait }
import ./player { charge_comb, hold_comb_at, open_page }

with test_tabs

// The numbers in each of a list's sums.
fn sums(tab: BrowserTab, list: Str) -> List<List<Int>> {
  tab.texts(css("#{list} dd"))
    .map(line => line.replace(",", "").split(' ').list().filter_map(word => word.to_int()))
}

test "every sum on the page adds up, whenever it's read" {
  set_time_limit(120s)
  tab = open_page()
  expect sums(tab, "pinch")[1] == [0, 0, 0]
  charge_comb(tab)
  hold_comb_at(tab, 320.0, 220.0)
  wait(1s)
  for _ in 0..8 {
    wait(170ms)
    lines = sums(tab, "pinch") + sums(tab, "totals")
    expect lines.size == 4
    for line in lines {
      expect line[0] == line[1] + line[2] and line[1] > 0 and line[2] > 0
    }
  }
}

test "the books count what the faucet pours, and it has all landed after it's shut" {
  tab = open_page()
  tab.type("Faucet", "100")
  wait(1s)
  before = sums(tab, "totals")[0][0]
  wait(2s)

  // A radius of 6.6 at 200 pixels a second is 547,000 units in two seconds.
  expect 535_000 < sums(tab, "totals")[0][0] - before < 560_000
  tab.type("Faucet", "0")
  tab.click("Naked eye")
  wait(1s)
  water = sums(tab, "totals")[0]
  expect water[1] == water[0] and water[2] == 0
}

test "the upper piece of a pinch is listed first" {
  tab = open_page()
  tab.type("Faucet", "60")
  tab.type("Spacing", "18")
  wait(3s)

  // The thread that hangs from the faucet holds 150,000 units or more, and a bead holds about
  // 54,000.
  var seen_whole_thread = false
  for _ in 0..12 {
    wait(50ms)
    water = sums(tab, "pinch")[0]
    expect water[2] < 60_000
    if water[1] > 150_000 { seen_whole_thread = true }
  }

  expect seen_whole_thread
}

test "what's emptied out of a full glass has drained, and just as much has landed" {
  set_time_limit(120s)
  tab = open_page()
  tab.type("Faucet", "60")
  charge_comb(tab)
  hold_comb_at(tab, 372.0, 215.0)
  tab.click("Strobe")
  wait(4s)

  // It's running down the outside.
  expect player.is_water_at(tab, 313, 790) and player.is_water_at(tab, 422, 790)
  tab.type("Faucet", "0")
  wait(1500ms)
  tab.click("Empty it: amber glass")
  wait(100ms)
  [landed, falling] = sums(tab, "totals")[0][1..] else panic("it has three figures")
  expect falling == 0 and sums(tab, "landed") == [[landed, 2_500_000, 0, landed - 2_500_000]]
  expect tab.texts(css("#landed dd"))[0].contains(" = 2,500,000 + 0 + ")

  for place in ["550", "250", "368"] {
    tab.type("Blue glass", place)
    wait(100ms)
    expect sums(tab, "landed") == [[landed, 2_500_000, 0, landed - 2_500_000]]
  }

  expect not player.is_water_at(tab, 313, 790) and not player.is_water_at(tab, 422, 790)
  tab.click("Empty it: blue glass")
  wait(100ms)
  expect sums(tab, "landed") == [[landed, 0, 0, landed]]
  expect not player.is_water_at(tab, 313, 790) and not player.is_water_at(tab, 422, 790)
}

test "a drop that's tipped out during a pause leaves the picture, and has drained" {
  set_time_limit(240s)
  tab = player.open_sorting_stream()
  tab.type("Blue glass", "450")
  tab.click("Slow motion")

  // The glass is still nearly empty, so this is well above its water.
  wait(1s)
  expect becomes_true(2s, () => player.is_water_at(tab, 448, 765))
  tab.click("Pause")
  tab.type("Blue glass", "340")
  wait(100ms)
  expect player.is_water_at(tab, 338, 765)
  [landed, blue, _, drained] = sums(tab, "landed")[0][..] else panic("it has four figures")
  tab.click("Empty it: blue glass")
  wait(100ms)
  expect not player.is_water_at(tab, 338, 765)
  tipped = sums(tab, "landed")[0][0] - landed
  expect blue > 0 and tipped > 40_000
  expect sums(tab, "landed") == [[landed + tipped, 0, 0, drained + blue + tipped]]
  tab.click("Strobe")
  wait(1s)
  expect player.reading(tab, "holds-blue").ends_with(" little, 0 large")
}

test "with water running into both glasses, the landed line adds up in every frame of every view" {
  set_time_limit(240s)
  tab = player.open_sorting_stream()
  tab.type("Amber glass", "470")
  wait(500ms)
  for button in ["Naked eye", "Slow motion", "Strobe", "Pause"] {
    tab.click(button)
    for frame in 0..16 {
      if frame == 8 {
        tab.type("Blue glass", if button == "Strobe" { "340" } else { "360" })
      }

      [landed, blue, amber, drained] = sums(tab, "landed")[0][..] else panic("it has four figures")
      expect landed == blue + amber + drained and landed == sums(tab, "totals")[0][1]
      expect blue > 0 and drained > 0 and (amber == 0) == (button == "Pause" and frame > 12)
      if frame == 12 and button == "Pause" { tab.click("Empty it: amber glass") }
      wait(50ms)
    }
  }
}
