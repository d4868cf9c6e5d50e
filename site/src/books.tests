import test_tabs { BrowserTab, becomes_true, css, wait }
import ./player { charge_comb, hold_comb_at, open_flowing_page, open_page, reading }

with test_tabs

// The numbers in each of a list's sums.
fn sums(tab: BrowserTab, list: Str) -> List<List<Int>> {
  tab.texts(css("#{list} dd"))
    .map(line => line.replace(",", "").split(' ').list().filter_map(word => word.to_int()))
}

test "every sum on the page adds up, whenever it's read" {
  set_time_limit(120s)
  tab = open_page()
  expect sums(tab, "pinch")[1] == [0, 0, 0]
  charge_comb(tab)
  hold_comb_at(tab, 320.0, 220.0)
  wait(1s)
  for _ in 0..8 {
    wait(170ms)
    lines = sums(tab, "pinch") + sums(tab, "totals")
    expect lines.size == 4
    for line in lines {
      expect line[0] == line[1] + line[2] and line[1] > 0 and line[2] > 0
    }
  }
}

test "the books count what the faucet pours, and it has all landed after it's shut" {
  tab = open_page()
  tab.type("Faucet", "100")
  wait(1s)
  before = sums(tab, "totals")[0][0]
  wait(2s)

  // A radius of 6.6 at 200 pixels a second is 547,000 units in two seconds.
  expect 535_000 < sums(tab, "totals")[0][0] - before < 560_000
  tab.type("Faucet", "0")
  tab.click("Naked eye")
  wait(1s)
  water = sums(tab, "totals")[0]
  expect water[1] == water[0] and water[2] == 0
}

test "the upper piece of a pinch is listed first" {
  tab = open_flowing_page()
  tab.type("Spacing", "18")
  wait(3s)

  // The thread that hangs from the faucet holds 150,000 units or more, and a bead holds about
  // 54,000.
  var seen_whole_thread = false
  for _ in 0..12 {
    wait(50ms)
    water = sums(tab, "pinch")[0]
    expect water[2] < 60_000
    if water[1] > 150_000 { seen_whole_thread = true }
  }

  expect seen_whole_thread
}

test "what's emptied out of a full glass has drained, and just as much has landed" {
  set_time_limit(120s)
  tab = open_flowing_page()
  charge_comb(tab)
  hold_comb_at(tab, 372.0, 215.0)
  tab.click("Strobe")
  wait(4s)

  // It's running down the outside.
  expect player.is_water_at(tab, 313, 790) and player.is_water_at(tab, 422, 790)
  tab.type("Faucet", "0")
  wait(1500ms)
  tab.click("Empty it: amber glass")
  wait(100ms)
  [landed, falling] = sums(tab, "totals")[0][1..] else panic("it has three figures")
  expect falling == 0 and sums(tab, "landed") == [[landed, 2_500_000, 0, landed - 2_500_000]]
  expect tab.texts(css("#landed dd"))[0].contains(" = 2,500,000 + 0 + ")

  for place in ["550", "250", "368"] {
    tab.type("Blue glass", place)
    wait(100ms)
    expect sums(tab, "landed") == [[landed, 2_500_000, 0, landed - 2_500_000]]
  }

  expect not player.is_water_at(tab, 313, 790) and not player.is_water_at(tab, 422, 790)
  tab.click("Empty it: blue glass")
  wait(100ms)
  expect sums(tab, "landed") == [[landed, 0, 0, landed]]
  expect not player.is_water_at(tab, 313, 790) and not player.is_water_at(tab, 422, 790)
}

test "a drop that's tipped out during a pause leaves the picture, and has drained" {
  set_time_limit(240s)
  tab = player.open_sorting_stream()
  tab.type("Blue glass", "450")
  tab.click("Slow motion")

  // The glass is still nearly empty, so this is well above its water.
  wait(1s)
  expect becomes_true(2s, () => player.is_water_at(tab, 448, 765))
  tab.click("Pause")
  tab.type("Blue glass", "340")
  wait(100ms)
  expect player.is_water_at(tab, 338, 765)
  [landed, blue, _, drained] = sums(tab, "landed")[0][..] else panic("it has four figures")
  tab.click("Empty it: blue glass")
  wait(100ms)
  expect not player.is_water_at(tab, 338, 765)
  tipped = sums(tab, "landed")[0][0] - landed
  expect blue > 0 and tipped > 40_000
  expect sums(tab, "landed") == [[landed + tipped, 0, 0, drained + blue + tipped]]
  tab.click("Strobe")
  wait(1s)
  expect reading(tab, "holds-blue").ends_with(" little, 0 large")
}

test "with water running into both glasses, the landed line adds up in every frame of every view" {
  set_time_limit(240s)
  tab = player.open_sorting_stream()
  tab.type("Amber glass", "470")
  wait(500ms)
  for button in ["Naked eye", "Slow motion", "Strobe", "Pause"] {
    tab.click(button)
    for frame in 0..16 {
      if frame == 8 {
        tab.type("Blue glass", if button == "Strobe" { "340" } else { "360" })
      }

      [landed, blue, amber, drained] = sums(tab, "landed")[0][..] else panic("it has four figures")
      expect landed == blue + amber + drained and landed == sums(tab, "totals")[0][1]
      expect blue > 0 and drained > 0 and (amber == 0) == (button == "Pause" and frame > 12)
      if frame == 12 and button == "Pause" { tab.click("Empty it: amber glass") }
      wait(50ms)
    }
  }
}

fn counted(tab: BrowserTab) -> List<List<Int>> { sums(tab, "totals") + sums(tab, "landed") }

const zeros: List<List<Int>> = [[0, 0, 0], [0, 0, 0], [0, 0, 0, 0]]

fn shut_and_wait(tab: BrowserTab) {
  tab.type("Faucet", "0")
  expect becomes_true(5s, () => sums(tab, "totals")[0][2] == 0)
}

fn come_to_rest(tab: BrowserTab) {
  shut_and_wait(tab)
  tab.click("Empty it: blue glass")
  tab.click("Empty it: amber glass")
  wait(200ms)
}

test "at rest, counting afresh makes every figure 0, and leaves the last pinch and the comb" {
  set_time_limit(240s)
  tab = player.open_sorting_stream()
  come_to_rest(tab)
  expect counted(tab)[0][0] > 2_000_000 and counted(tab)[1][0] > 2000
  expect tab.texts(css(".books h2")) == ["Last pinch", "Since the start", "Landed"]
  last_pinch = sums(tab, "pinch")
  for _ in 0..2 {
    tab.click("Count afresh")
    expect tab.texts(css(".books h2")) == ["Last pinch", "Since the fresh count", "Landed"]
    expect counted(tab) == zeros and sums(tab, "pinch") == last_pinch
    wait(300ms)
    expect counted(tab) == zeros and reading(tab, "comb-words") == "100% charged"
  }
}

test "the key C counts afresh, and the books then show just what one try took" {
  set_time_limit(240s)
  tab = open_page()
  come_to_rest(tab)
  tab.type("Blue glass", "500")
  tab.press("c")
  tab.type("Faucet", "60")
  wait(5s)
  shut_and_wait(tab)
  poured = counted(tab)[0][0]
  expect 950_000 < poured < 970_000
  expect counted(tab) == [[poured, poured, 0], [0, 0, 0], [poured, poured, 0, 0]]
  tab.click("Empty it: blue glass")
  wait(100ms)

  // Copying a figure doesn't wipe it.
  tab.press("ctrl+c")
  expect sums(tab, "landed") == [[poured, 0, 0, poured]]
  tab.press("c")
  expect counted(tab) == zeros
  tab.click("How it works")
  expect tab.texts(css("dialog dl > *")).any(row => row.starts_with("Count afresh"))
  expect tab.texts(css("dialog kbd")).has("C")
}

test "counting afresh in a paused challenge leaves it, its clock, the best time and the lessons" {
  set_time_limit(240s)
  tab = player.open_sorting_stream()
  tab.click("Little ones only")
  expect becomes_true(2s, () => reading(tab, "clock").starts_with("Won in "))
  come_to_rest(tab)
  (best, done) = (reading(tab, "best-little_only"), tab.name_of(css(".beads")))
  tab.click("Slow motion")
  tab.click("Sort them")
  wait(3s)
  tab.click("Pause")
  expect counted(tab) != zeros
  tab.click("Count afresh")
  expect counted(tab) == zeros
  wait(200ms)
  expect reading(tab, "clock") == "3.0 s" and tab.attribute("Sort them", "aria-current") == "true"
  expect best.starts_with("Best ") and reading(tab, "best-little_only") == best
  tab.click("Give up")
  expect done != "0 of 8 done" and tab.name_of(css(".beads")) == done
}

test "in any view, the figures go to 0 before the next frame" {
  set_time_limit(120s)
  tab = open_page()
  tab.click(each("Naked eye", "Strobe"))
  come_to_rest(tab)
  expect counted(tab) != zeros
  tab.click("Count afresh")
  expect counted(tab) == zeros
}

// All that the panel says above the sums that are cleared, and some of the picture.
fn all_but_the_count(tab: BrowserTab) -> (List<Text>, List<Bool>) {
  across = List.filled_by(30, i => player.is_water_at(tab, 340 + 5 * i, 700))
  (tab.texts(css(".panel section:not(.books), #pinch")), across)
}

// Plays part of a challenge in every view, and returns what the page showed along the way.
fn play_in_every_view(is_counting: Bool) -> List<(List<Text>, List<Bool>)> {
  tab = player.open_sorting_stream()
  tab.type("Amber glass", "470")
  tab.click("Sort them")
  var shown = List<(List<Text>, List<Bool>)>()
  for button in ["Strobe", "Naked eye", "Slow motion", "Pause"] {
    tab.click(button)
    for frame in 0..6 {
      if is_counting and frame % 3 == 1 {
        [water, charge, _] = counted(tab)[..] else panic("there are three sums")
        tab.press("c")
        expect counted(tab) == [[water[2], 0, water[2]], [charge[2], 0, charge[2]], [0, 0, 0, 0]]
      }

      if frame == 2 { tab.click("Empty it: amber glass") }
      wait(50ms)
      for line in counted(tab) {
        expect line[0] == line[1..].sum() and line.all(figure => figure >= 0)
      }
    }

    shown.push(all_but_the_count(tab))
  }

  tab.close()
  shown
}

test "with the water running, a fresh count keeps what's falling and changes nothing else" {
  set_time_limit(300s)
  expect play_in_every_view(true) == play_in_every_view(false)
}
