import test_tabs { BrowserTab, becomes_true, css, wait }
import ./player {
  charge_comb, click_at, drag, glass_places, hold_comb_at, is_comb_at, open_flowing_page, open_page,
  press_at, reading, scene, water_across,
}

with test_tabs

test "dragging the comb to and fro on the sleeve charges it, and it stays where it's left" {
  tab = open_page()
  press_at(tab, 210.0, 425.0)
  expect reading(tab, "comb-words") == "No charge"
  for stroke in 0..12 {
    tab.point_at(scene(), 90.0 + 110.0 * F64(stroke % 2), 575.0)
    wait(150ms)
  }

  tab.pointer_up()
  tab.point_at(scene(), 300.0, 300.0)
  wait(300ms)
  expect reading(tab, "comb-words") == "100% charged"
  expect is_comb_at(tab, 200, 575) and not is_comb_at(tab, 300, 300)
}

test "a comb that's picked up by its end doesn't jump to the pointer" {
  tab = open_page()
  press_at(tab, 270.0, 425.0)
  tab.point_at(scene(), 370.0, 300.0)
  wait(500ms)
  expect is_comb_at(tab, 310, 300)
}

const style_sheet: Str = embed "../style.css"

// A tab can't be asked for its cursor, so this goes by the style sheet's last rule that applies.
fn cursor(tab: BrowserTab) -> Text {
  var shape: Text = "auto"
  for line in style_sheet.lines() {
    (selector, some(rest)) = line.cut_text(" \{ cursor: ") else continue
    if tab.count(css(selector)) > 0 { shape = rest.cut(' ').0 }
  }

  shape
}

test "the cursor shows what can be picked up or tapped, and closes on the comb" {
  tab = open_page()
  for (x, y, shape) in [
    (210.0, 425.0, "grab"),
    (540.0, 80.0, "pointer"),
    (710.0, 125.0, "grab"),
    (300.0, 250.0, "auto"),
    (368.0, 790.0, "grab"),
  ] {
    tab.point_at(scene(), x, y)
    expect cursor(tab) == shape
  }

  press_at(tab, 210.0, 425.0)
  expect cursor(tab) == "grabbing"
  tab.pointer_up()
  expect cursor(tab) == "grab"
}

test "a right click on the picture leaves the comb where it is" {
  tab = open_page()
  tab.right_click(scene())
  wait(500ms)
  expect is_comb_at(tab, 210, 425)

  // An ordinary click there does bring it.
  tab.click(scene())
  wait(500ms)
  expect is_comb_at(tab, 390, 450)
}

test "the comb can't be dragged out of the picture" {
  tab = open_page()
  press_at(tab, 210.0, 425.0)
  tab.point_at(scene(), 1000.0, 20.0)
  wait(500ms)
  expect is_comb_at(tab, 700, 60)
}

test "a charged comb bends the stream until it gets wet, and then needs the towel" {
  set_time_limit(120s)
  tab = open_page()
  tab.type("Faucet", "100")
  charge_comb(tab)
  hold_comb_at(tab, 365.0, 220.0)
  wait(2s)
  expect (water_across(tab, 340, 420, 520) else 999) < 485

  hold_comb_at(tab, 490.0, 220.0)
  wait(2s)
  expect reading(tab, "comb-words") == "Wet, with no pull"
  expect 497 <= (water_across(tab, 340, 420, 520) else 999) <= 502

  tab.click("Dry on towel")
  wait(3s)
  expect reading(tab, "comb-words") == "No charge" and tab.is_visible("Rub on sleeve")
}

test "\"Rub on sleeve\" works as soon as it's offered, while the comb is still at the towel" {
  tab = open_page()
  hold_comb_at(tab, 470.0, 220.0)
  tab.click("Dry on towel")
  expect becomes_true(3s, () => tab.is_visible("Rub on sleeve"))
  charge_comb(tab)
  expect reading(tab, "comb-words") == "100% charged" and is_comb_at(tab, 210, 425)
}

test "\"Rub on sleeve\" doesn't bring a full comb back to where it would be soaked" {
  set_time_limit(120s)
  tab = open_flowing_page()
  hold_comb_at(tab, each(395.0, 380.0), 425.0)
  expect reading(tab, "comb-words") == "No charge"
  charge_comb(tab)
  expect reading(tab, "comb-words") == "100% charged" and is_comb_at(tab, 210, 425)

  // A wetting would have taken its charge for good.
  wait(15s)
  expect reading(tab, "comb-words") == "100% charged"
}

test "\"Rub on sleeve\" brings the comb back to x = 350, whichever side it was put there from" {
  set_time_limit(120s)
  tab = open_flowing_page()
  hold_comb_at(tab, each(300.0, 395.0), 425.0)
  hold_comb_at(tab, 350.0, 220.0)
  charge_comb(tab)
  expect reading(tab, "comb-words") == "100% charged" and is_comb_at(tab, 350, 220)
}

test "on a damp day the charge is gone in seconds" {
  tab = open_page()
  charge_comb(tab)
  tab.click("Damp day")
  wait(9s)
  expect reading(tab, "comb-words") == "5% charged"
}

test "grabbing the comb calls off its errand" {
  tab = open_page()
  tab.click("Rub on sleeve")
  wait(50ms)
  hold_comb_at(tab, 300.0, 200.0)
  wait(2s)
  expect is_comb_at(tab, 300, 200) and reading(tab, "comb-words") == "No charge"
}

test "the lever opens and shuts at a click, and follows a drag" {
  tab = open_page()
  click_at(tab, 710.0, 125.0)
  expect reading(tab, "opening-words") == "60% open"
  click_at(tab, 725.0, 75.0)
  expect reading(tab, "opening-words") == "Shut"
  press_at(tab, 705.0, 135.0)
  tab.point_at(scene(), 700.0, 5.0)
  tab.pointer_up()
  expect reading(tab, "opening-words") == "100% open" and tab.value("Faucet") == "100"
}

test "an interrupted touch isn't a click, and frees the comb for the next finger" {
  tab = open_page()
  tab.finger_down(scene(), 210.0, 425.0)
  tab.finger_down(scene(), 710.0, 125.0, finger: 2)
  tab.cancel_touch()
  expect reading(tab, "opening-words") == "10% open"
  tab.finger_down(scene(), 300.0, 200.0, finger: 3)
  wait(500ms)
  expect is_comb_at(tab, 300, 200)
}

test "a second finger doesn't take the comb from the first" {
  tab = open_page()
  tab.finger_down(scene(), 210.0, 425.0)
  tab.finger_down(scene(), 300.0, 700.0, finger: 2)
  tab.finger_up(finger: 2)
  tab.finger_move(scene(), 300.0, 200.0)
  wait(500ms)
  expect is_comb_at(tab, 300, 200)
}

test "no click on the far side of the stream takes a dry comb through it" {
  set_time_limit(120s)
  tab = open_page()
  (home, first_column) = each((210, 510), (650, 10))

  // It's dragged there over the top of the faucet.
  player.drag_comb_by(tab, [(210, 60), (home, 60), (home, 430)])
  for x in [first_column, first_column + 110, first_column + 260] {
    for y in [20, 170, 220, 400, 600, 850] {
      click_at(tab, F64(x), F64(y))
      wait(150ms)
      expect is_comb_at(tab, home, 430) and reading(tab, "comb-words") == "No charge"
    }
  }
}

test "a click on the wall fetches a wet comb from either side" {
  tab = open_page()
  press_at(tab, 210.0, 425.0)
  tab.point_at(scene(), 650.0, 230.0)
  wait(500ms)
  tab.pointer_up()
  expect reading(tab, "comb-words") == "Wet, with no pull"
  hold_comb_at(tab, 300.0, 200.0)
  expect is_comb_at(tab, 300, 200)
}

test "a click on the loupe doesn't drag the comb through the stream" {
  tab = open_page()
  hold_comb_at(tab, 660.0, 385.0)
  expect is_comb_at(tab, 210, 425) and reading(tab, "comb-words") == "No charge"
}

// A glass's base is painted in its own color, from one wall to the other.
fn is_base_at(tab: BrowserTab, x: Int, is_blue: Bool) -> Bool {
  ends = [x - 48, x + 47].map(end => player.color(tab, end, 845))
  ends.all(seen => seen.a > 200 and (seen.b > seen.r) == is_blue)
    and [x - 53, x + 52].any(beyond => player.color(tab, beyond, 845).a == 0)
}

test "a glass is dragged as far as the other one or the end of the sink, and the comb stays put" {
  tab = open_page()
  expect glass_places(tab) == ("368", "650")
  drag(tab, 790.0, 368.0, 775.0)
  wait(100ms)
  expect glass_places(tab) == ("550", "650")
  expect is_base_at(tab, 550, true) and is_base_at(tab, 650, false)
  drag(tab, 790.0, 550.0, 5.0)
  expect glass_places(tab) == ("250", "650")
  drag(tab, 790.0, 650.0, 5.0)
  expect glass_places(tab) == ("250", "350")
  drag(tab, 790.0, 350.0, 775.0)
  wait(500ms)
  expect glass_places(tab) == ("250", "700") and is_comb_at(tab, 210, 425)
  expect is_base_at(tab, 250, true) and is_base_at(tab, 700, false)
}

test "a glass that's picked up by its edge doesn't jump, and stays where it's let go" {
  tab = open_page()
  drag(tab, 740.0, 410.0, 430.0)
  tab.point_at(scene(), 300.0, 740.0)
  expect glass_places(tab) == ("388", "650")
}

test "a press on a glass takes the comb only where the comb covers it" {
  tab = open_page()
  hold_comb_at(tab, 300.0, 650.0)
  press_at(tab, 300.0, 650.0)
  tab.point_at(scene(), 300.0, 780.0)
  tab.pointer_up()
  wait(500ms)

  // This is just below the comb's teeth, where it could otherwise be picked up.
  drag(tab, 805.0, 360.0, 350.0)
  wait(500ms)
  expect glass_places(tab) == ("358", "650") and is_comb_at(tab, 300, 780)
  drag(tab, 780.0, 360.0, 340.0)
  wait(500ms)
  expect glass_places(tab) == ("358", "650") and is_comb_at(tab, 280, 780)
}

test "two fingers slide both glasses at once, and a third takes neither" {
  tab = open_page()
  tab.finger_down(scene(), 368.0, 790.0)
  tab.finger_down(scene(), 650.0, 790.0, finger: 2)
  tab.finger_down(scene(), 380.0, 760.0, finger: 3)
  tab.finger_move(scene(), 450.0, 790.0)
  tab.finger_move(scene(), 400.0, 790.0, finger: 2)
  tab.finger_move(scene(), 260.0, 760.0, finger: 3)
  expect glass_places(tab) == ("450", "550")
}

test "on a phone, a finger slides the glasses while the water is paused" {
  tab = test_tabs.open_blank_tab()
  tab.add_touch_screen()
  tab.resize(390, 800)
  tab.set_frame_rate(10)
  tab.visit("/")
  tab.tap("Pause")

  // The scene is at half its size here.
  for (from, to, blue, amber) in [
    (184.0, 385.0, "550", "650"),
    (275.0, 5.0, "250", "650"),
    (325.0, 5.0, "250", "350"),
    (175.0, 385.0, "250", "700"),
  ] {
    tab.finger_down(scene(), from, 395.0)
    tab.finger_move(scene(), to, 395.0)
    tab.finger_up()
    expect glass_places(tab) == (blue, amber)
  }

  wait(500ms)
  expect tab.is_visible("Play") and player.color(tab, 142, 207).r > 200
}

test "\"Rub on sleeve\" brings the comb out dry from in front of a glass that's under the spout" {
  set_time_limit(240s)
  (glass, x, is_glass_full, is_comb_full, is_by_key) = each(
    ("Blue glass", 500.0, false, false, false),
    ("Blue glass", 450.0, true, false, false),
    ("Blue glass", 550.0, false, true, false),
    ("Amber glass", 500.0, false, false, true),
  )

  tab = open_flowing_page()
  if is_comb_full { charge_comb(tab) }
  tab.type(glass, "500")
  if is_glass_full { tab.click("Naked eye") }
  wait(4s)
  tab.click("Slow motion")
  press_at(tab, 210.0, 425.0)
  for column in [210.0, x] {
    tab.point_at(scene(), column, 790.0)
    wait(500ms)
  }

  tab.pointer_up()
  expect is_comb_at(tab, x.to_int_clamped(), 790) and tab.is_visible("Rub on sleeve")
  expect reading(tab, "holds-blue").starts_with("100% full") == is_glass_full
  if is_by_key { tab.press("r") } else { tab.click("Rub on sleeve") }
  expect not becomes_true(5s, () => reading(tab, "comb-words") == "Wet, with no pull")
  expect reading(tab, "comb-words") == "100% charged" and is_comb_at(tab, 210, 425)
}
