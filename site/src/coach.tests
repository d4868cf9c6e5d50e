import test_tabs { BrowserTab, becomes_true, css, wait }
import ./challenges { Challenge }
import ./kitchen { Kitchen }
import ./layout
import ./player {
  charge_comb, click_at, coach_title, color, hold_comb_at, open_flowing_page, open_page, percent_in,
  press_at, reading, scene,
}
import ./signs
import ./vector { Vector }

with test_tabs

fn has_sign_dot(tab: BrowserTab, x: Int, y: Int) -> Bool {
  seen = color(tab, x, y)
  (seen.r, seen.g, seen.b) == (255, 226, 163)
}

test "the coach moves on as things are done, and its sign moves with it" {
  tab = open_page()
  wait(100ms)
  expect coach_title(tab) == "Open the faucet" and tab.name_of(css(".beads")) == "0 of 8 done"
  expect has_sign_dot(tab, 704, 152)
  click_at(tab, 704.0, 152.0)
  wait(100ms)
  expect coach_title(tab) == "Charge the comb" and has_sign_dot(tab, 130, 625)
  expect not has_sign_dot(tab, 704, 152)
  charge_comb(tab)
  expect coach_title(tab) == "Bend the stream" and tab.name_of(css(".beads")) == "2 of 8 done"
}

test "the example in README.md works just as it's shown" {
  set_time_limit(120s)
  tab = open_page()
  wait(each(0s, 2s))
  click_at(tab, 704.0, 152.0)
  expect reading(tab, "opening-words") == "60% open"
  tab.click("Rub on sleeve")
  wait(3s)
  expect reading(tab, "comb-words") == "100% charged" and has_sign_dot(tab, 325, 220)
  click_at(tab, 325.0, 220.0)
  expect becomes_true(5s, () => coach_title(tab) == "Scatter the drops")
  expect tab.name_of(scene()) == "A stream that bends to the left, and breaks into drops"
}

test "the coach breaks off to explain a snag, and then goes back to its lesson" {
  tab = open_page()
  tab.click("Damp day")
  expect coach_title(tab) == "It's a damp day"
  tab.click("Dry day")
  hold_comb_at(tab, 470.0, 220.0)
  expect coach_title(tab) == "The comb got wet" and has_sign_dot(tab, 108, 315)
  tab.click("Dry on towel")
  wait(3s)
  expect coach_title(tab) == "Open the faucet"
  tab.type("Faucet", "0")
  expect coach_title(tab) == "The faucet is shut"
  tab.click("Pause")
  expect coach_title(tab) == "The water is paused"
}

fn wet_and_dry(tab: BrowserTab) {
  hold_comb_at(tab, 480.0, 425.0)
  expect coach_title(tab) == "The comb got wet"
  hold_comb_at(tab, 250.0, 425.0)
  tab.click("Dry on towel")
  wait(3s)
  expect reading(tab, "comb-words") == "No charge"
}

test "after a wetting, the coach asks for a full charge before it goes back to bending" {
  set_time_limit(120s)
  tab = open_flowing_page()
  charge_comb(tab)
  wet_and_dry(tab)
  expect coach_title(tab) == "Charge the comb again" and has_sign_dot(tab, 130, 625)
  expect tab.name_of(css(".beads")) == "2 of 8 done"
  expect tab.count(css(`.beads .done[title="Charge the comb"]`)) == 1

  // The errand is called off about halfway.
  tab.click("Rub on sleeve")
  wait(600ms)
  hold_comb_at(tab, 250.0, 400.0)
  expect 30 < percent_in(tab, "comb-words") < 70
  expect coach_title(tab) == "Charge the comb again" and has_sign_dot(tab, 130, 625)
  charge_comb(tab)
  expect reading(tab, "comb-words") == "100% charged" and coach_title(tab) == "Bend the stream"
}

test "after a damp spell the coach asks for a charge, but any other snag comes first" {
  set_time_limit(180s)
  tab = open_flowing_page()
  charge_comb(tab)
  tab.click("Damp day")
  wait(45s)
  expect coach_title(tab) == "It's a damp day"
  tab.click("Dry day")
  expect coach_title(tab) == "Charge the comb again"
  tab.type("Faucet", "0")
  expect coach_title(tab) == "The faucet is shut"
  tab.type("Faucet", "60")
  tab.click("Pause")
  expect coach_title(tab) == "The water is paused"
}

fn drag_for_a_second(tab: BrowserTab, from: Vector, to: Vector) {
  press_at(tab, from.x, from.y)
  for frame in 1..=20 {
    at = from.toward(to, F64(frame) / 20.0)
    tab.point_at(scene(), at.x, at.y)
    wait(50ms)
  }

  tab.pointer_up()
}

// Waits for a sign's dot to show at a place, and then takes the comb there.
fn go_to_sign(tab: BrowserTab, from: Vector, x: Int, y: Int, is_dragging: Bool) -> Vector {
  expect becomes_true(5s, () => has_sign_dot(tab, x, y))
  to = Vector { x: F64(x), y: F64(y) }
  if is_dragging { drag_for_a_second(tab, from, to) } else { hold_comb_at(tab, to.x, to.y) }
  to
}

test "going from sign to sign, by clicks or at an ordinary pace, keeps the comb dry" {
  set_time_limit(240s)
  is_dragging = each(false, true)
  tab = open_flowing_page()
  charge_comb(tab)
  high = go_to_sign(tab, layout.comb_rest, 325, 220, is_dragging)
  wait(6s)
  expect coach_title(tab) == "Scatter the drops"
  away = go_to_sign(tab, high, 200, 260, is_dragging)
  _ = go_to_sign(tab, away, 357, 466, is_dragging)
  wait(3s)
  expect reading(tab, "comb-words") == "100% charged" and coach_title(tab) == "Tap out a beat"

  // That lesson needs no charge.
  wet_and_dry(tab)
  expect coach_title(tab) == "Tap out a beat"
}

// Leaves a full comb beside the break, under the strobe.
fn open_at_last_lesson() -> BrowserTab {
  tab = open_page()
  tab.type("Faucet", "0")
  tab.click("Strobe")
  tab.type("Flash timing", "-1")
  charge_comb(tab)
  hold_comb_at(tab, 305.0, 220.0)
  tab.type("Faucet", "60")
  wait(2s)
  expect coach_title(tab) == "Bend the stream" and has_sign_dot(tab, 365, 170)
  hold_comb_at(tab, 365.0, 170.0)
  wait(500ms)
  expect coach_title(tab) == "Scatter the drops" and has_sign_dot(tab, 200, 260)
  hold_comb_at(tab, 200.0, 260.0)
  wait(500ms)

  // This sign goes by where the stream is breaking.
  levels = List.filled_by(15, row => 340 + 6 * row)
  level = levels.first_where(y => has_sign_dot(tab, 357, y)) else panic("there is no sign")
  hold_comb_at(tab, 357.0, F64(level))
  wait(500ms)
  expect coach_title(tab) == "Fill the glass"
  tab
}

test "someone who starts with the strobe can click through every lesson, and is then left alone" {
  set_time_limit(240s)
  tab = open_at_last_lesson()
  hold_comb_at(tab, 372.0, 215.0)
  wait(5s)
  expect coach_title(tab) == "The kitchen is yours" and reading(tab, "comb-words") == "100% charged"
  expect tab.has_text(css(".coach"), "challenges")
  wet_and_dry(tab)
  expect coach_title(tab) == "The kitchen is yours"
}

test "a glass that's filled under the spout doesn't count until it's emptied, wherever it goes" {
  set_time_limit(240s)
  tab = open_at_last_lesson()
  hold_comb_at(tab, 210.0, 425.0)
  expect has_sign_dot(tab, 314, 765)
  tab.type("Blue glass", "250")
  wait(100ms)
  expect has_sign_dot(tab, 196, 765) and not has_sign_dot(tab, 314, 765)
  tab.type("Amber glass", "500")

  // Under the strobe, this is 20 seconds of the water's time.
  wait(4s)
  expect reading(tab, "holds-amber").starts_with("100% full") and player.is_water_at(tab, 554, 790)
  expect coach_title(tab) == "Too close to the spout"
  expect tab.texts(css(".coach b")) == ["Empty the amber glass."]
  tab.type("Amber glass", "650")
  wait(300ms)
  expect coach_title(tab) == "Too close to the spout"
    and tab.name_of(css(".beads")) == "7 of 8 done"
  tab.click("Empty it: amber glass")
  expect coach_title(tab) == "Fill the glass"
  tab.type("Blue glass", "368")
  hold_comb_at(tab, 372.0, 215.0)
  wait(5s)
  expect coach_title(tab) == "The kitchen is yours"
}

test "the sign for tapping points at something that can be tapped" {
  tab = open_page()
  spout = (signs.for_lesson(:tap, Kitchen(10), 0.0) else panic("it has no sign")).target
  click_at(tab, spout.x, spout.y)
  wait(400ms)
  click_at(tab, spout.x, spout.y)
  expect tab.is_checked("Keep the beat")
}

test "clicking the words of the first sign leaves the comb dry" {
  tab = open_page()
  words = (signs.for_lesson(:open, Kitchen(10), 0.0) else panic("it has no sign")).at
  hold_comb_at(tab, words.x, words.y)
  expect reading(tab, "comb-words") == "No charge"
}

test "at 20% open, the click that the coach asks for opens the faucet" {
  tab = open_page()
  tab.type("Faucet", "20")
  wait(100ms)
  expect coach_title(tab) == "Open the faucet"
  click_at(tab, 704.0, 152.0)
  expect reading(tab, "opening-words") == "60% open"
}

test "a click on the lever opens the faucet for just as long as the coach is asking for that" {
  opening = 5 * each(1..=20)
  tab = open_page()
  tab.type("Faucet", "{opening}")
  wait(100ms)
  is_asking = coach_title(tab) == "Open the faucet"
  expect is_asking == (opening < 25)
  click_at(tab, 704.0, 152.0)
  expect reading(tab, "opening-words") == if is_asking { "60% open" } else { "Shut" }
}

fn counts(tab: BrowserTab) -> List<Text> { tab.texts(css(".coach .counts li")) }

test "a challenge takes the place of the lesson and its sign, until it's given up" {
  set_time_limit(240s)
  tab = player.open_sorting_stream()
  expect coach_title(tab) == "Scatter the drops" and has_sign_dot(tab, 200, 260)
  tab.type("Blue glass", "450")
  wait(200ms)
  tab.click("Sort them")

  // That's 7.5 seconds of the water's time, or 26 beats. The rising surface meets one more drop,
  // and the two that were inside at the start have been tipped out.
  wait(1500ms)
  expect coach_title(tab) == "Sort them" and not has_sign_dot(tab, 200, 260)
  expect tab.texts(css(".coach p")) == [Challenge.sort.goal, Challenge.sort.hint]
  expect counts(tab) == ["Blue: 0 little, 25 large", "Amber: 0 little, 0 large"]
  tab.click("Give up")
  wait(100ms)
  expect coach_title(tab) == "Scatter the drops" and has_sign_dot(tab, 200, 260)
  expect counts(tab).is_empty()
}

test "the coach says which glass a wrong drop has spoiled, and keeps its height" {
  set_time_limit(240s)
  tab = player.open_sorting_stream()
  tab.click("Little ones only")
  height = tab.bounding_box(css(".coach")).height
  tab.type("Blue glass", "450")
  wait(400ms)
  tab.type("Blue glass", "340")
  wait(2s)
  expect tab.texts(css(".coach p b")) == ["A wrong drop! Empty the blue glass."]
  expect tab.bounding_box(css(".coach")).height == height
  tab.click("Empty it: blue glass")
  expect coach_title(tab) == "Little ones only" and tab.texts(css(".coach p b")).is_empty()
  wait(1500ms)
  expect coach_title(tab) == "Scatter the drops"
}

test "the coach names one spoiled glass, then both, and then the one that's left" {
  set_time_limit(240s)
  tab = open_flowing_page()
  tab.click("Keep the beat")
  charge_comb(tab)
  tab.type("Blue glass", "500")
  wait(6s)
  tab.click("Sort them")
  wait(2s)
  expect tab.texts(css(".coach p b")) == ["A wrong drop! Empty the blue glass."]
  tab.type("Blue glass", "250")
  tab.type("Amber glass", "500")
  wait(2s)
  expect tab.texts(css(".coach p b")) == ["A wrong drop! Empty both glasses."]
  tab.click("Empty it: blue glass")
  expect tab.texts(css(".coach p b")) == ["A wrong drop! Empty the amber glass."]
}

test "during a challenge the snags come first, and lessons that are met still count" {
  set_time_limit(240s)
  tab = open_page()
  tab.type("Blue glass", "500")
  tab.click("Little ones only")
  tab.type("Faucet", "60")
  tab.click("Strobe")
  wait(2s)
  expect coach_title(tab) == "Charge the comb again" and has_sign_dot(tab, 130, 625)
  expect tab.name_of(css(".beads")) == "3 of 8 done" and counts(tab).size == 2
  tab.click("Damp day")
  expect coach_title(tab) == "It's a damp day"
  tab.type("Faucet", "0")
  expect coach_title(tab) == "The faucet is shut"
  tab.click("Pause")
  expect coach_title(tab) == "The water is paused"
}

fn is_giving_hint(tab: BrowserTab, challenge: Challenge) -> Bool {
  coach_title(tab) == challenge.title
    and tab.texts(css(".coach p"))[..2] == [challenge.goal, challenge.hint]
}

test "at a slow beat the coach asks for a faster one, and that wins \"Little ones only\"" {
  set_time_limit(240s)
  tab = open_flowing_page()
  tab.type("Blue glass", "340")
  tab.type("Amber glass", "450")
  charge_comb(tab)
  for _ in 0..5 {
    click_at(tab, 540.0, 80.0)
    wait(500ms)
  }

  expect reading(tab, "beat-words") == "2.1 taps a second"
  hold_comb_at(tab, 325.0, 220.0)

  // From here on, each second is six of the water's.
  tab.click("Naked eye")
  wait(1350ms)
  tab.click("Little ones only")
  wait(500ms)
  expect coach_title(tab) == "Tap a little faster" and tab.has_text(css(".coach p"), "Spacing")
  expect reading(tab, "clock") == "3.0 s"
  tab.type("Spacing", "20")
  expect reading(tab, "beat-words") == "3.1 taps a second"
    and coach_title(tab) == "Tap a little faster"
  tab.type("Spacing", "19")
  expect reading(tab, "beat-words") == "3.3 taps a second" and is_giving_hint(tab, :little_only)
  wait(1350ms)
  tab.click("Little ones only")
  wait(1200ms)
  clock = reading(tab, "clock")
  expect any tenths in 50..=70 { clock == "Won in {tenths / 10}.{tenths % 10} s" }
}

test "a faster beat is asked for after the other warnings, and only where little drops are needed" {
  set_time_limit(120s)
  tab = open_flowing_page()
  tab.type("Spacing", "30")
  tab.click("Sort them")
  expect coach_title(tab) == "Charge the comb again"
  charge_comb(tab)
  expect coach_title(tab) == "Tap a little faster"
  tab.click("Pause")
  expect coach_title(tab) == "The water is paused"
  tab.click("Play")
  tab.click("Keep the beat")
  expect is_giving_hint(tab, :sort)
  tab.click("Keep the beat")
  tab.click("Both sides")
  expect reading(tab, "beat-words") == "2.1 taps a second" and is_giving_hint(tab, :both_sides)
  tab.click("Give up")
  expect coach_title(tab) == "Bend the stream"
}

test "sliding a glass doesn't finish the bend lesson, and the comb at its sign then does" {
  set_time_limit(240s)
  (glass, to, is_paused, is_charged_first) = each(
    ("Blue glass", "380", false, true),
    ("Blue glass", "380", true, true),
    ("Blue glass", "250", false, true),
    ("Amber glass", "700", false, true),
    ("Blue glass", "380", false, false),
  )

  tab = open_flowing_page()
  if is_charged_first { charge_comb(tab) }
  tab.type(glass, "500")
  wait(5s)
  if is_paused { tab.click("Pause") }
  tab.type(glass, to)
  wait(100ms)
  if is_paused { tab.click("Play") }
  if is_charged_first { wait(1s) } else { charge_comb(tab) }
  expect coach_title(tab) == "Bend the stream"
  hold_comb_at(tab, 325.0, 220.0)
  expect becomes_true(5s, () => coach_title(tab) == "Scatter the drops")
}
